# Two directions and a chime come close together. Both directions have to be heard.

0:00  both   start radio music
0:10  front  start roundabout direction for 6s
0:11  front  start second-exit direction for 3s
0:12  front  start speed-limit chime for 1s
0:12  front  expect second-exit waiting
0:15  front  expect speed-limit expired
0:16  front  expect second-exit playing
0:16  front  expect radio paused
0:19  front  expect radio playing
