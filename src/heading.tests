import random

test "a velocity that ends in a half, or nearly one, is rounded as it is without the tables" {
  speed = each(1, -1, 15_001, -15_001, 99_999_999)
  for angle in 0..full_turn by 300_000 {
    expect velocity(speed, angle) == plain_velocity(speed, angle)
  }
}

test "any velocity is rounded as it is without the tables" (seed: u32) {
  var rng = random.new(seed)
  for _ in 0..200 {
    most = if rng.chance(0.5) { 30_000 } else { 100_000_000 }
    (speed, angle) = (rng.between(-most, most), rng.below(full_turn))
    expect velocity(speed, angle) == plain_velocity(speed, angle)
  }
}

// This is all that the proof of `velocity` takes as given.
test "the tables are close for every angle that there is" {
  set_time_limit(120s)
  for angle in 0..full_turn { expect tables_are_close(angle) }
}
