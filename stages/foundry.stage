// Forty seconds on an upright arcade screen, at 60 frames a second.
field 224 288
frames 2400
joystick 1
joystick 2 diagonal 1
start 16,248 to 207,271

player
  ..#..
  .###.
  ##@##
  .###.
  #.#.#

sprite ember
  .#.
  #@#
  .#.

sprite orb
  ..###..
  .#####.
  #######
  ###@###
  #######
  .#####.
  ..###..

sprite ingot
  @###############
  ################
  ################
  ################
  ################
  ################
  ################
  ################

// The opening burst comes out of the floor, too soon for those who start on top of it.
swarm ingot
  from 24,290  angle 270  speed 7  count 2  gap 16,0

// A five-armed spiral.
swarm orb
  from 112,60  at 30  speed 1.4  count 5  fan 72  volleys 110  every 5  spin 11

// Two fountains, whose embers fall back down.
swarm ember
  from 0,200  at 600  angle 282  speed 2.6  pull 0,0.022
  count 7  fan 6  volleys 60  every 8  spin 0.15
swarm ember
  from 223,200  at 604  angle 258  speed 2.6  pull 0,0.022
  count 7  fan -6  volleys 60  every 8  spin -0.15

// A winding chute between two stacks of ingots.
swarm ingot
  from 24,-8  at 1260  angle 90  speed 2  count 14  gap -16,0  volleys 36  every 4  drift 4,0
swarm ingot
  from 54,-8  at 1260  angle 90  speed 2  count 14  gap 16,0  volleys 36  every 4  drift 4,0
swarm ingot
  from 168,-8  at 1404  angle 90  speed 2  count 14  gap -16,0  volleys 36  every 4  drift -3,0
swarm ingot
  from 196,-8  at 1404  angle 90  speed 2  count 14  gap 16,0  volleys 36  every 4  drift -3,0

// The finale: rings from both top corners.
swarm orb
  from 30,30  at 1720  speed 1.6  count 60  fan 6  volleys 24  every 20  spin 2.5
swarm orb
  from 193,30  at 1730  speed 1.9  count 60  fan 6  volleys 24  every 20  spin -2.5
