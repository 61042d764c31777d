// Turns a speed and an angle into a velocity. A stage can have millions of sparks, and each is made
// several times, so this looks up its sines and cosines.

// An angle is in ten-thousandths of a degree.
pub const full_turn = 3_600_000

pub type Angle = Int where 0 <= it < full_turn

// A speed, or one part of a velocity, in any unit.
pub type Rate = Int where -100_000_000 <= it <= 100_000_000

// Any angle is the sum of a coarse one and a fine one.
const fine_count = 2048
const fine_turns = List.filled_by(fine_count, angle => cos_and_sin(angle))

const coarse_turns =
  List.filled_by(full_turn.ceil_div(fine_count), step => cos_and_sin(step * fine_count))

fn cos_and_sin(angle: Int) -> (F64, F64) {
  radians = (F64(angle) / 10_000.0).to_radians()
  (radians.cos(), radians.sin())
}

// Returns the velocity's x and y, each rounded to a whole number.
pub inline fn velocity(speed: Rate, angle: Angle) -> (Rate, Rate) {
  // A proof can't work out a sine, so heading.tests tries this condition on every angle.
  claim if tables_are_close(angle) and plain_velocity(speed, angle) returns plain {
    result == plain
  }

  (cos, sin) = looked_up(angle)
  if rounded_estimate(F64(speed) * cos) is some(x)
      and rounded_estimate(F64(speed) * sin) is some(y) {
    // Each part is rounded as it would be without the tables.
    proof if tables_are_close(angle) {
      rounds_alike(speed, cos, cos_and_sin(angle).0)
      rounds_alike(speed, sin, cos_and_sin(angle).1)
    }

    return (x, y)
  }

  plain_velocity(speed, angle)
}

// Returns an estimate of the cosine and the sine.
inline fn looked_up(angle: Angle) -> (F64, F64) {
  (coarse_cos, coarse_sin) = coarse_turns[angle / fine_count]
  (fine_cos, fine_sin) = fine_turns[angle % fine_count]
  (coarse_cos * fine_cos - coarse_sin * fine_sin, coarse_sin * fine_cos + coarse_cos * fine_sin)
}

fn tables_are_close(angle: Angle) -> Bool {
  (estimate, exact) = (looked_up(angle), cos_and_sin(angle))
  is_close(estimate.0, exact.0) and is_close(estimate.1, exact.1)
}

fn is_close(estimate: F64, exact: F64) -> Bool {
  exact.abs() <= 1.0 and estimate.abs() <= 2.0 and (estimate - exact).abs() <= 1e-14
}

// A close estimate is rounded as the exact number is, or not at all.
proof fn rounds_alike(speed: Rate, estimate: F64, exact: F64) {
  require is_close(estimate, exact)
  claim if rounded_estimate(F64(speed) * estimate) is some(rate) { rate == times(speed, exact) }

  if (F64(speed) * estimate * 1024.0).to_int(-(1 << 40), 1 << 40) is some(scaled) {
    prove (F64(scaled) - F64(speed) * estimate * 1024.0).abs() <= 1.001
    prove (F64(speed) * exact).round().to_int() is not none
    if (F64(speed) * exact).round().to_int() is some(rounded) {
      prove (F64(rounded) - (F64(speed) * exact).round()).abs() <= 1e-6
      prove (F64(rounded) - F64(speed) * exact).abs() <= 0.50001
      prove (F64(scaled) - 1024.0 * F64(rounded)).abs() <= 513.5
      prove -513 <= scaled - 1024 * rounded <= 513
    }
  }
}

// Returns none if the estimate is within about a thousandth of a half, where its error could change
// the result. That error is under a millionth, even at the highest speed.
inline fn rounded_estimate(estimate: F64) -> Rate? {
  scaled = try (estimate * 1024.0).to_int(-(1 << 40), 1 << 40)
  nearest = (scaled + 510) >> 10
  if nearest == (scaled + 514) >> 10 { Rate.of(nearest) } else { none }
}

fn plain_velocity(speed: Rate, angle: Angle) -> (Rate, Rate) {
  (cos, sin) = cos_and_sin(angle)
  (times(speed, cos), times(speed, sin))
}

fn times(speed: Rate, factor: F64) -> Rate {
  (F64(speed) * factor).round().to_int() else panic("a sine or cosine is between -1 and 1")
}
