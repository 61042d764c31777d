# Prints a whole game's stage, in which a new ring, fan or spiral begins every 20 to 40 frames.
# Every size and speed is multiplied by `scale`, and the same seed gives the same stage.
#
#   awk -v width=224 -v height=288 -v frames=216000 -v scale=1 -v seed=1 -f test/game.awk

# Each awk has its own rand(), so this has a generator of its own.
function uniform(low, high) {
  seed = seed * 16807 % 2147483647
  return low + (high - low) * seed / 2147483647
}

function between(low, high) { return int(uniform(low, high + 1)) }

function disc(size,    middle, x, y, row) {
  middle = (size - 1) / 2
  for (y = 0; y < size; y++) {
    row = "  "
    for (x = 0; x < size; x++) {
      if (x == int(middle) && y == int(middle)) row = row "@"
      else row = row ((x - middle) ^ 2 + (y - middle) ^ 2 <= size * size / 4 ? "#" : ".")
    }
    print row
  }
}

function swarm(at,    kind, count, x, y, fan, angle, spin, every) {
  kind = between(1, 3)
  count = between(3, 24)
  if (kind == 1) {  # a ring
    fan = 360 / count; angle = uniform(0, 360); spin = uniform(-8, 8); every = between(15, 35)
  } else if (kind == 2) {  # a fan
    count = between(3, 12)
    fan = uniform(8, 16); angle = uniform(60, 120) - fan * (count - 1) / 2
    spin = 0; every = between(15, 35)
  } else {  # a spiral
    count = between(3, 8)
    fan = 360 / count; angle = uniform(0, 360); spin = uniform(5, 25); every = between(4, 10)
  }

  x = between(0, width - 1)
  y = between(0, int(height / 3))
  printf "swarm orb%d\n", 2 * between(1, 7) + 1
  printf "  from %d,%d  at %d  angle %.2f", x, y, at, angle
  printf "  speed %.2f\n", uniform(0.8, 2.5) * scale
  printf "  count %d  fan %.4f  volleys %d  every %d  spin %.2f\n", count, fan, between(4, 20), every, spin
  if (between(1, 5) == 1) printf "  pull 0,%.4f\n", uniform(0.005, 0.03) * scale
}

BEGIN {
  print "field", width, height
  print "frames", frames
  print "joystick", scale
  print "joystick", 3 * scale, "diagonal", 2 * scale
  printf "start %d,%d to %d,%d\n", 16 * scale, height - 40 * scale, width - 16 * scale, height - 16 * scale
  print "player"
  disc(5 * scale)
  for (size = 3; size <= 15; size += 2) {
    print "sprite orb" size
    disc(size * scale)
  }

  for (at = 0; at < frames; at += between(20, 40)) swarm(at)
}
