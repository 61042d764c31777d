import random
import ./geometry { Point }
import ./plain
import ./samples { points_in, points_of, random_drawing, random_stage }
import ./shape { Shape }

fn all_frames(stage: Stage, interval: Count) -> List<Set<Point>> {
  var frames = List<Set<Point>>()
  Solution.new(stage, interval).each_frame((frame, safe) => {
    expect frame == frames.size
    frames.push(Set.of(points_of(safe)))
  })

  frames
}

test "every frame matches the plain model, however far apart the checkpoints are" (seed: u32) {
  var rng = random.new(seed)
  stage = random_stage(edit rng)
  expected = plain.safe_positions(stage)
  for interval in [1, best_interval(stage), rng.between(1, 16), stage.frames] {
    expect all_frames(stage, interval) == expected
  }
}

// This one searches forward, so it doesn't share the solver's way of reasoning.
test "a position is safe exactly if some inputs survive from it" (seed: u32) {
  var rng = random.new(seed)
  stage = random_stage(edit rng)
  frame = rng.below(stage.frames)
  hit = plain.hit_positions(stage)
  safe = Solution.new(stage, best_interval(stage)).safe_at(frame)
  for from in rng.sample(points_in(stage.field()), 8) {
    history = plain.survivors(stage, hit, frame, [from])
    expect safe.has(from) == not history[history.size - 1].is_empty()
  }
}

test "making the player larger never adds a safe position" (seed: u32) {
  var rng = random.new(seed)
  stage = random_stage(edit rng)
  rows = random_drawing(edit rng)
  (left, right) = ("#".repeat(rng.below(2)), "#".repeat(rng.below(2)))
  var grown = rows.map(row => left + row.replace("+", "@") + right)
  if rng.chance(0.5) {
    grown.insert(rng.below(2) * grown.size, "#".repeat(grown[0].size))
  }

  small = all_frames(Stage { ..stage, player: Shape.parse(rows.map(row => row[..])) }, 3)
  large = all_frames(Stage { ..stage, player: Shape.parse(grown.map(row => row[..])) }, 3)
  for frame in 0..stage.frames { expect small[frame].has_all(large[frame]) }
}

test "the random stages often have a position that's doomed before it's hit" {
  var trapping = 0
  for seed in 0..100 {
    var rng = random.new(seed)
    stage = random_stage(edit rng)
    unhit = plain.hit_positions(stage).sum(hit => stage.width * stage.height - hit.size)
    if all_frames(stage, 3).sum(safe => safe.size) < unhit { trapping += 1 }
  }

  expect trapping >= 30
}

test "safety narrows toward the one gap in a wall" {
  stage = Stage.parse(
    "field 7 1\nframes 4\njoystick 1\nstart 0,0\nplayer\n @\nsprite wall\n @#.####\nswarm wall\n at 3"
  )

  expect all_frames(stage, 2).map(safe => safe.keys().map(point => point.x))
    == [[0, 1, 2, 3, 4, 5], [0, 1, 2, 3, 4], [1, 2, 3], [2]]
}

test "a player can pass through a thin wall between two frames, but not through a thick one" {
  (wall, expected) = each(("@", 2), ("#@", 0))
  stage = Stage.parse(
    "field 3 1\nframes 5\njoystick 1\nstart 0,0\nplayer\n @\nsprite wall\n {wall}\nswarm wall\n speed 1"
  )

  expect all_frames(stage, 2)[0].size == expected
}

test "an hour's stage keeps a few hundred checkpoints" {
  stage = Stage.parse("field 1 1\nframes 216000\njoystick 1\nstart 0,0\nplayer\n @")
  expect best_interval(stage) == 464 and Solution.new(stage, 464).checkpoints.size == 466
}
