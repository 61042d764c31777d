import random
import ./geometry { Point }
import ./plain
import ./plain_boards
import ./samples { points_in, points_of, random_game, random_plan, random_stage }

fn all_frames(stage: Stage, flow: Flow, plan: Plan) -> List<List<Point>> {
  danger = Danger.new(stage, stage.player)
  sweep = Sweep.new(stage, danger, flow, plan)
  List.filled_by(stage.frames, frame => points_of(sweep.positions_at(frame)))
}

test "a forward sweep has the plain model's survivors" (seed: u32) {
  var rng = random.new(seed)
  stage = random_stage(edit rng)
  starts = stage.starts.flat_map(area => points_in(area))
  expect all_frames(stage, :forward, random_plan(edit rng)).map(points => Set.of(points))
    == plain.survivors(stage, plain.hit_positions(stage), 0, starts).map(points => Set.of(points))
}

test "a sweep of a long stage matches one that keeps every frame" (seed: u32) {
  var rng = random.new(seed)
  stage = random_game(edit rng)
  flow = Flow.all[rng.below(2)]
  danger = Danger.new(stage, stage.player)
  sweep = Sweep.new(stage, danger, flow, random_plan(edit rng))
  hits = plain_boards.hit_boards(stage)
  expected = plain_boards.every_frame(stage, hits, flow)
  for frame, board in expected {
    if frame % 7 == 0 { expect sweep.positions_at(frame).areas() == board.areas() }
    if board.is_empty() { continue }
    doomed = stage.width * stage.height - hits[frame].count() - board.count()
    expect sweep.counts[frame] == u32(if flow is :forward { board.count() } else { doomed })
  }
}

// No guess is ever forgotten here, so each seam has to wait for the one before.
test "a wall that lasts the whole stage keeps the player on one side" {
  stage = Stage.parse(
    "field 5 1\nframes 40\njoystick 1\nstart 0,0\nplayer\n @\nsprite dot\n @\nswarm dot\n from 2,0"
  )

  plan = Plan { interval: 2, stretch_count: 8, budget: 1000 }
  expect all_frames(stage, :forward, plan)[39].map(point => point.x) == [0, 1]
}

test "checkpoints are thinned out to stay within their budget" {
  stage = Stage.parse(
    "field 5 1\nframes 1000\njoystick 1\nstart 0,0\nplayer\n @\nsprite dot\n @\nswarm dot\n from 2,0"
  )

  danger = Danger.new(stage, stage.player)
  sweep = Sweep.new(stage, danger, :forward, Plan { interval: 1, stretch_count: 2, budget: 200 })
  used = sweep.stretches.sum(stretch => stretch.checkpoints.sum(checkpoint => checkpoint.size()))
  expect 50 < used <= 200
}
