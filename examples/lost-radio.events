# A call interrupts a spoken direction, and the radio never comes back in the front.
# The navigation app gives up on the direction, but never says that it has ended.

0:00  both   start radio music
0:05  front  volume music 40
0:10  front  start keep-right direction
0:13  front  end keep-right
0:13  front  expect radio playing 40

0:30  front  start turn-left direction
0:31  both   start mum call
0:50  front  start low-fuel chime for 1.5s
1:45  both   end mum
1:45  front  expect radio playing 40
1:45  rear   expect radio playing 50
