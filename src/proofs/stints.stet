// Why a step under a hold is as right as the scenes that it's made from.
part of stints

// Whether a player at x,y in one scene can keep an input for `least` frames or more, or until the
// last scene, and then be on that scene's positions, with no hit before it.
pub spec fn reaches(
  stage: Stage,
  input: Input,
  least: Int,
  scenes: [Scene],
  index: Int,
  x: Int,
  y: Int,
) -> Bool {
  decreases scenes.size - index

  scene = scenes.get(index) else return false
  if (least <= 0 or index + 1 == scenes.size) and scene.positions.holds(x, y) { return true }

  (next_x, next_y) = (stopped(x + input.dx(), stage.width), stopped(y + input.dy(), stage.height))
  not scene.hits.holds(x, y) and reaches(stage, input, least - 1, scenes, index + 1, next_x, next_y)
}

// The same, for a player in the frame before that scene.
pub spec fn pushes_into(
  stage: Stage,
  input: Input,
  least: Int,
  scenes: [Scene],
  index: Int,
  x: Int,
  y: Int,
) -> Bool {
  (next_x, next_y) = (stopped(x + input.dx(), stage.width), stopped(y + input.dy(), stage.height))
  reaches(stage, input, least - 1, scenes, index, next_x, next_y)
}

// Whether one of the first `count` inputs reaches a scene's positions.
spec fn reaches_by_first(
  stage: Stage,
  inputs: [Input],
  count: Int,
  least: Int,
  scenes: [Scene],
  x: Int,
  y: Int,
) -> Bool {
  any index in 0..min(count, inputs.size) {
    pushes_into(stage, inputs[index], least, scenes, 0, x, y)
  }
}

proof fn reaching_is_keeping(
  half: Half,
  stage: Stage,
  first: Int,
  scenes: [Scene],
  input: Input,
  least: Int,
  index: Int,
  x: Int,
  y: Int,
) {
  spec most = stage.longest_stint() - 1 - index

  require are_scenes(stage, first, scenes), scenes_meet(half, stage, first, scenes)
  require 0 <= index < scenes.size, least <= most, stage.field().holds(x, y)
  decreases scenes.size - index

  claim half.allows(
    reaches(stage, input, least, scenes, index, x, y),
    rules.can_keep(stage, first + index, x, y, input, least, most),
  )

  if index + 1 < scenes.size {
    (next_x, next_y) = (stopped(x + input.dx(), stage.width), stopped(y + input.dy(), stage.height))
    reaching_is_keeping(half, stage, first, scenes, input, least - 1, index + 1, next_x, next_y)
  }
}

pub proof fn spreading_keeps_half(
  half: Half,
  stage: Stage,
  frame: Int,
  scenes: [Scene],
  hits: Board,
  earlier: Board,
) {
  require 0 <= frame < stage.frames - 1, stage.hold > 1, has_hits(stage, frame, hits)
  require are_scenes(stage, frame + 1, scenes), scenes_meet(half, stage, frame + 1, scenes)
  require is_spread_back(stage, stage.hold, hits, scenes, earlier)
  claim board_meets(half, stage, frame, earlier)

  prove every x in 0..stage.width {
    every y in 0..stage.height {
      half.allows(earlier.holds(x, y), rules.is_safe(stage, frame, x, y))
    }
  } by {
    rules.safe_by_stints(stage, frame, x, y)
    prove every input: Input {
      if is_legal(stage.speeds, input) {
        half.allows(
          not hits.holds(x, y) and pushes_into(stage, input, stage.hold, scenes, 0, x, y),
          rules.has_safe_stint(stage, frame, x, y, input),
        )
      }
    } by {
      (next_x, next_y) =
        (stopped(x + input.dx(), stage.width), stopped(y + input.dy(), stage.height))
      reaching_is_keeping(half, stage, frame + 1, scenes, input, stage.hold - 1, 0, next_x, next_y)
    }
  }
}

proof fn reaching_can_rest(stage: Stage, frame: Int, scenes: [Scene], x: Int, y: Int) {
  require 0 <= frame,
    are_scenes(stage, frame, scenes),
    scenes_meet(:has_only_safe, stage, frame, scenes)
  require stage.field().holds(x, y), reaches(stage, :wait, 0, scenes, 0, x, y)
  claim rules.can_rest(stage, frame, x, y)

  reaching_is_keeping(:has_only_safe, stage, frame, scenes, :wait, 0, 0, x, y)
  rules.keeping_goes_on(stage, frame, x, y, :wait, 0, stage.longest_stint() - 1)
}
