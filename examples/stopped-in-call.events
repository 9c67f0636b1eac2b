# The driver turns the radio off during a call. The children keep listening.

0:00  both   start radio music
0:10  both   start dentist call
0:15  front  stop radio
0:40  both   end dentist
0:40  front  expect radio stopped
0:40  rear   expect radio playing 50
