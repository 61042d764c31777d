import random
import ./plain
import ./samples { points_in, random_stage }

// The player can cross this field in one frame, so a frame's room is all of its safe positions.
// Each pair is a number of frames, and their room. Returns (first, last, room) for each squeeze.
fn squeezes_in(runs: [(Int, Int)], count: Int = 9) -> List<(Int, Int, Int)> {
  speeds = List.filled_by(8, step => "joystick {step + 1}\n").join("")
  stage = Stage.parse("field 9 1\nframes 999\nstart 0,0\n{speeds}player\n @")
  boards = runs.flat_map(((frames, room)) => {
    var board = stage.empty_board()
    board.add_area(Area.of_size(room, 1))
    List.filled(frames, board)
  })

  var squeezes = Squeezes.new(stage, boards[0])
  for frame in 1..boards.size { squeezes.advance(frame, boards[frame]) }
  squeezes.finish(count).map(squeeze => (squeeze.first, squeeze.last, squeeze.room))
}

test "a squeeze is the bottom of a dip, and not the way down or up" {
  expect squeezes_in([(100, 9), (100, 5), (3, 2), (100, 6), (100, 9)]) == [(200, 202, 2)]
  expect squeezes_in([(100, 9), (1, 4)]) == [(100, 100, 4)]
}

test "an open field or a small start isn't a squeeze, but being held at the start is" {
  expect squeezes_in([(100, 9)]).is_empty()
  expect squeezes_in([(1, 1), (100, 9)]).is_empty()
  expect squeezes_in([(50, 1), (100, 9)]) == [(0, 49, 1)]
}

test "the tightest come first, and a tie goes to the earliest" {
  runs = [(9, 9), (1, 3), (99, 9), (1, 2), (99, 9), (1, 3)]
  expect squeezes_in(runs) == [(109, 109, 2), (9, 9, 3), (209, 209, 3)]
  expect squeezes_in(runs, 2) == [(109, 109, 2), (9, 9, 3)]
  expect squeezes_in(runs, 0).is_empty()
}

test "a squeeze within 60 frames of a tighter one is left out" {
  expect squeezes_in([(9, 9), (1, 3), (58, 9), (1, 2)]) == [(68, 68, 2)]
  expect squeezes_in([(9, 9), (1, 3), (59, 9), (1, 2)]) == [(69, 69, 2), (9, 9, 3)]
}

test "the room is where the plain model's survivors are safe" (seed: u32) {
  var rng = random.new(seed)
  stage = random_stage(edit rng)
  starts = stage.starts.flat_map(area => points_in(area))
  alive = plain.survivors(stage, plain.hit_positions(stage), 0, starts)
  safe = plain.safe_positions(stage)
  if not starts.any(start => safe[0].has(start)) { return }

  boards = safe.map(points => {
    var board = stage.empty_board()
    for point in points { board.add(point) }
    board
  })

  var fair = stage.start_board()
  fair.intersect(boards[0])
  var squeezes = Squeezes.new(stage, fair)
  for frame in 1..stage.frames {
    squeezes.advance(frame, boards[frame])
    expect Set.of(samples.points_of(squeezes.room))
      == safe[frame].intersection(Set.of(alive[frame]))
  }
}
