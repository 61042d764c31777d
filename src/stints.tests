import random
import ./plain_boards
import ./plain_hold
import ./samples { points_of, random_held_stage }

// Steps through a whole stage, from the unhit ones of these positions.
fn every_frame(stage: Stage, flow: Flow, take opening: Board) -> List<Board> {
  var all_hits = plain_boards.hit_boards(stage)
  if flow is :backward { all_hits.reverse() }
  opening.subtract(all_hits[0])

  var scenes: List<Scene> = [Scene { hits: all_hits[0], positions: opening }]
  for hits in all_hits[1..] {
    positions = spread(stage, flow, stage.hold, hits, scenes.first_items(stage.longest_stint()))
    scenes.insert(0, Scene { hits, positions })
  }

  if flow is :forward { scenes.reverse() }
  scenes.map(scene => scene.positions)
}

test "going backward finds where the plain model's players can begin and survive" (seed: u32) {
  var rng = random.new(seed)
  stage = random_held_stage(edit rng)
  var field = stage.empty_board()
  field.invert()
  expect every_frame(stage, :backward, field).map(board => Set.of(points_of(board)))
    == plain_hold.safe_positions(stage)
}

test "going forward finds where the plain model's survivors may change their input" (seed: u32) {
  var rng = random.new(seed)
  stage = random_held_stage(edit rng)
  reached = every_frame(stage, :forward, stage.start_board())
  for frame, alive in plain_hold.survivors(stage) {
    expect Set.of(points_of(reached[frame]))
      == Set.of(alive.filter(player => player.may_change(stage)).map(player => player.at))
  }
}
