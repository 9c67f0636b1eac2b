# How the kind in each row treats the kind in each column.
# This is the test car's table, with its fault: try it on lost-radio.events.

seats  kind       call   direction  chime  music  expires
front  call       queue  pause      50%    pause  never
front  direction  mix    queue      queue  pause  never
front  chime      mix    mix        queue  60%    3s
front  music      mix    mix        mix    pause  never

rear   call       queue  pause      50%    30%    never
rear   direction  mix    queue      queue  40%    10s
rear   chime      mix    mix        queue  mix    3s
rear   music      mix    mix        mix    pause  never
