# A passenger turns the story up while it's lowered, and it has to come back at the new setting.

0:00  rear   start story music
0:10  both   start motorway direction for 5s
0:10  rear   expect story lowered 20
0:12  rear   volume music 73
0:12  rear   expect story lowered 30
0:15  rear   expect story playing 73
