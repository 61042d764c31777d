// A wall falls, and only those who can reach its gap in time get through.
field 24 10
frames 14
joystick 1
start 2,9 to 21,9

player
  #@#

sprite wall
  ############.....#######
  @###########.....#######

swarm wall
  from 0,0  angle 90  speed 1
