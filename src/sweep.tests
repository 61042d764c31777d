import random { Rng }
import ./geometry { Point }
import ./hand { Hand }
import ./plain
import ./plain_boards
import ./plain_hold
import ./samples {
  points_in, points_of, random_drawing, random_game, random_held_stage, random_plan, random_stage,
  starts_of,
}
import ./shape { Shape }
import ./stage_text { dot_sprite, opening }

fn all_frames(stage: Stage, flow: Flow, plan: Plan) -> List<List<Point>> {
  danger = Danger.new(stage)
  sweep = Sweep.new(stage, danger, flow, plan)
  List.filled_by(stage.frames, frame => points_of(sweep.positions_at(frame)))
}

fn safe_frames(
  stage: Stage,
  plan: Plan = Plan { interval: 3, stretch_count: 2, budget: 1000 },
) -> List<Set<Point>> {
  all_frames(stage, :backward, plan).map(points => Set.of(points))
}

test "every swept frame matches the plain model, however far apart the bookmarks are" (seed: u32) {
  var rng = random.new(seed)
  stage = random_stage(edit rng)
  expected = plain.safe_positions(stage)
  for interval in [1, rng.between(1, 16), stage.frames] {
    expect safe_frames(stage, Plan { ..random_plan(edit rng), interval }) == expected
  }
}

// This one searches forward, so it doesn't share the solver's way of reasoning.
test "a position is safe exactly if some inputs survive from it" (seed: u32) {
  var rng = random.new(seed)
  stage = random_stage(edit rng)
  frame = rng.below(stage.frames)
  hit = plain.hit_positions(stage)
  safe = safe_frames(stage, random_plan(edit rng))[frame]
  for from in rng.sample(points_in(stage.field()), 8) {
    history = plain.survivors(stage, hit, frame, [from])
    expect safe.has(from) == not history[history.size - 1].is_empty()
  }
}

// Returns a shape, and a larger one with the same anchor.
fn small_and_large(edit rng: Rng, most_added: Int) -> (Shape, Shape) {
  rows = random_drawing(edit rng)
  (left, right) = ("#".repeat(rng.between(0, most_added)), "#".repeat(rng.between(0, most_added)))
  var grown = rows.map(row => left + row.replace("+", "@") + right)
  for _ in 0..rng.between(0, most_added) {
    grown.insert(rng.below(2) * grown.size, "#".repeat(grown[0].size))
  }

  (Shape.parse(rows.map(row => row[..])), Shape.parse(grown.map(row => row[..])))
}

test "making the player larger never adds a safe position" (seed: u32) {
  var rng = random.new(seed)
  stage = random_stage(edit rng)
  players = small_and_large(edit rng, 1)
  small = safe_frames(Stage { ..stage, player: players.0 })
  large = safe_frames(Stage { ..stage, player: players.1 })
  for frame in 0..stage.frames { expect small[frame].has_all(large[frame]) }
}

// Growing by 20 pixels gives a stamp more patches and strips, so the two are drawn by different
// code.
test "a larger player gains no safe position on a long, tall stage" (seed: u32) {
  var rng = random.new(seed)
  stage = random_game(edit rng)
  players = small_and_large(edit rng, [1, 4, 20][rng.below(3)])
  (small, large) = (Stage { ..stage, player: players.0 }, Stage { ..stage, player: players.1 })
  (small_danger, large_danger) = (Danger.new(small), Danger.new(large))
  small_sweep = Sweep.new(small, small_danger, :backward, random_plan(edit rng))
  large_sweep = Sweep.new(large, large_danger, :backward, random_plan(edit rng))
  for frame in 0..stage.frames by 5 {
    var gained = large_sweep.positions_at(frame)
    gained.subtract(small_sweep.positions_at(frame))
    expect gained.is_empty()
  }
}

test "the random stages often have a position that's doomed before it's hit" {
  var trapping = 0
  for seed in 0..100 {
    var rng = random.new(seed)
    stage = random_stage(edit rng)
    unhit = plain.hit_positions(stage).sum(hit => stage.width * stage.height - hit.size)
    if safe_frames(stage).sum(safe => safe.size) < unhit { trapping += 1 }
  }

  expect trapping >= 30
}

test "safety narrows toward the one gap in a wall" {
  stage = Stage.parse(opening(7, 1, frames: 4) + "sprite wall\n @#.####\nswarm wall\n at 3")

  expect safe_frames(stage).map(safe => safe.keys().map(point => point.x))
    == [[0, 1, 2, 3, 4, 5], [0, 1, 2, 3, 4], [1, 2, 3], [2]]
}

test "a player can pass through a thin wall between two frames, but not through a thick one" {
  (wall, expected) = each(("@", 2), ("#@", 0))
  stage = Stage.parse(opening(3, 1, frames: 5) + "sprite wall\n {wall}\nswarm wall\n speed 1")

  expect safe_frames(stage)[0].size == expected
}

test "a forward sweep has the plain model's survivors" (seed: u32) {
  var rng = random.new(seed)
  stage = random_stage(edit rng)
  starts = starts_of(stage)
  expect all_frames(stage, :forward, random_plan(edit rng)).map(points => Set.of(points))
    == plain.survivors(stage, plain.hit_positions(stage), 0, starts).map(points => Set.of(points))
}

test "a sweep of a long stage matches one that keeps every frame" (seed: u32) {
  var rng = random.new(seed)
  stage = random_game(edit rng)
  flow = Flow.all[rng.below(2)]
  danger = Danger.new(stage)
  sweep = Sweep.new(stage, danger, flow, random_plan(edit rng))
  hits = plain_boards.hit_boards(stage)
  expected = plain_boards.every_frame(stage, hits, flow)
  for frame, board in expected {
    if frame % 7 == 0 { expect sweep.positions_at(frame).areas() == board.areas() }
    if board.is_empty() { continue }
    doomed = stage.width * stage.height - hits[frame].count() - board.count()
    expect sweep.counts[frame] == u32(if flow is :forward { board.count() } else { doomed })
  }
}

test "a sweep that stops short has the same frames as a whole one, whatever the plan" (seed: u32) {
  var rng = random.new(seed)
  stage = if rng.chance(0.5) { random_held_stage(edit rng) } else { random_stage(edit rng) }
  (danger, earliest) = (Danger.new(stage), rng.below(stage.frames))
  sweep = Sweep.along(Route.back_to(stage, danger, earliest), random_plan(edit rng))
  expected = safe_frames(stage)
  for frame in earliest..stage.frames {
    expect Set.of(points_of(sweep.positions_at(frame))) == expected[frame]
  }
}

// No guess is ever forgotten here, so each seam has to wait for the one before.
test "a wall that lasts the whole stage keeps the player on one side" {
  stage = Stage.parse(opening(5, 1, frames: 40) + dot_sprite + "swarm dot\n from 2,0")

  plan = Plan { interval: 2, stretch_count: 8, budget: 1000 }
  expect all_frames(stage, :forward, plan)[39].map(point => point.x) == [0, 1]
}

test "bookmarks are thinned out to stay within their budget" {
  stage = Stage.parse(opening(5, 1, frames: 1000) + dot_sprite + "swarm dot\n from 2,0")

  danger = Danger.new(stage)
  sweep = Sweep.new(stage, danger, :forward, Plan { interval: 1, stretch_count: 2, budget: 200 })
  used = sweep.stretches.sum(stretch => stretch.bookmarks.sum(bookmark => bookmark.size()))
  expect 50 < used <= 200
}

// Most of the field is a lattice of one-pixel cells that can't be reached, so no two rows of a
// bookmark are alike. Each takes over 10 KB, so one for each frame would take over 30 MB.
test "main's budget holds when bookmarks don't pack" {
  set_time_limit(120s)
  lattice = " {"#".repeat(256)}\n {"#.".repeat(128)}\n".repeat(128)
  stage = Stage.parse(
    opening(256, 257, frames: 3000) + "sprite lattice\n @{lattice[2..]}swarm lattice\n from 0,1"
  )

  danger = Danger.new(stage)
  sweep = Sweep.new(stage, danger, :forward, Plan { ..Plan.new(stage), interval: 1 })
  sizes = sweep.stretches.flat_map(stretch => stretch.bookmarks.map(each => each.size()))
  expect sizes.all(size => size > 10_000) and sizes.sum() <= 16 << 20
}

// Thinning out stops at a stretch's two ends, so those have to fit too, at 5 bytes for each word.
test "main's plan keeps memory small for each stage that README.md lists" {
  (width, height, frames, megabytes) =
    each((224, 288, 216_000, 16), (1920, 1080, 36_000, 48), (4096, 4096, 50_000, 450))

  plan = Plan.new(Stage.parse(opening(width, height, frames)))

  expect plan.budget <= megabytes << 20
  expect 2 * plan.stretch_count * width * height / 32 * 5 <= plan.budget
  expect frames / plan.interval < 1500
}

test "under a hold, every swept frame matches the plain model, whatever the plan" (seed: u32) {
  var rng = random.new(seed)
  stage = random_held_stage(edit rng)
  expect safe_frames(stage, random_plan(edit rng)) == plain_hold.safe_positions(stage)

  reached = all_frames(stage, :forward, random_plan(edit rng))
  for frame, alive in plain_hold.survivors(stage) {
    expect Set.of(reached[frame])
      == Set.of(alive.filter(player => player.may_change(stage)).map(player => player.at))
  }
}

test "raising the hold or the margin never adds a safe position" (seed: u32) {
  var rng = random.new(seed)
  stage = random_stage(edit rng)
  lower = Hand { hold: rng.between(1, 4), margin: rng.between(0, 1) }
  higher = Hand { hold: lower.hold + rng.below(3), margin: lower.margin + rng.below(2) }
  (before, after) = (safe_frames(stage.for_hand(lower)), safe_frames(stage.for_hand(higher)))
  for frame in 0..stage.frames { expect before[frame].has_all(after[frame]) }
}
