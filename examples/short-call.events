# A five-second call interrupts a direction that never ends, and the radio is lost for good.
# The call is over before `expires 10s` could help. It takes no expectation to see the fault.

0:00  front  start radio music
0:30  front  start turn-left direction
0:31  front  start mum call
0:36  front  end mum
