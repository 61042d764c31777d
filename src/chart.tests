import random
import ./plain
import ./plain_hold
import ./samples { points_in, points_of, random_held_stage, random_stage }
import ./swarm { Swarm }

test "the text and the picture both show what the plain model finds" (seed: u32) {
  var rng = random.new(seed)
  stage = random_stage(edit rng)
  frame = rng.below(stage.frames)
  (safe, hit) = (plain.safe_positions(stage), plain.hit_positions(stage))
  lit = plain.lit_pixels(stage)

  chart = Chart.new(stage, frame)
  (text, picture) = (chart.to_text(), chart.to_bmp())
  rows = text.lines()
  pixels_at = Int(picture.le32(10) else panic("it has a header"))
  for at in points_in(stage.field()) {
    (symbol, color) = if safe[frame].has(at) {
      (".", 0x10_2a_43)
    } else if not hit[frame].has(at) {
      ("x", 0xd6_33_6c)
    } else if lit[frame].has(at) {
      ("#", 0xff_f3_bf)
    } else {
      ("+", 0x9c_6b_1f)
    }

    expect rows[at.y][at.x..at.x + 1] == symbol
    entry = Int(picture[pixels_at + (stage.height - 1 - at.y) * stage.width.round_up(4) + at.x])
    expect picture.le32(54 + 4 * entry) == u32(color)
  }
}

// Solving the earlier frames would take far more steps than a test is allowed.
test "a map is the same, and as quick, with most of a million frames before it" (seed: u32) {
  var rng = random.new(seed)
  finale = if rng.chance(0.8) { random_held_stage(edit rng) } else { random_stage(edit rng) }
  (frame, delay) = (rng.below(finale.frames), rng.between(900_000, 999_000))
  stage = Stage {
    ..finale,
    frames: delay + finale.frames,
    swarms: finale.swarms.map(each => Swarm { ..each, at: delay + each.at }),
  }

  expect Set.of(points_of(Chart.new(stage, delay + frame).safe))
    == plain_hold.safe_positions(finale)[frame]
}
