# The turn has gone by before the call ends, so its direction mustn't be played.

0:00  front  start radio music
0:05  front  start office call
0:20  front  start turn-right direction for 3s within 15s
0:34  front  expect radio paused
1:00  front  end office
1:00  front  expect turn-right expired
1:00  front  expect radio playing
