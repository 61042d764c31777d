import random
import ./danger { Danger }
import ./hand { Hold }
import ./plain_boards
import ./stage { Stage }
import ./stage_text { opening }
import ./sweep { Plan, Sweep }

// Each pair is a number of frames, and their room on a field of 9. Returns (first, last, room) for
// each squeeze.
fn squeezes_in(runs: [(Int, Int)], count: Int = 9, hold: Hold = 1) -> List<(Int, Int, Int)> {
  rooms = runs.flat_map(((frames, room)) => List.filled(frames, u32(room)))
  stage = Stage { ..Stage.parse(opening(3, 3, frames: rooms.size)), hold }
  tightest(rooms, stage, count).map(dip => (Int(dip.first), Int(dip.last), Int(dip.room)))
}

test "a squeeze is the bottom of a dip, and not the way down or up" {
  expect squeezes_in([(100, 9), (100, 5), (3, 2), (100, 6), (100, 9)]) == [(200, 202, 2)]
  expect squeezes_in([(100, 9), (1, 4)]) == [(100, 100, 4)]
}

test "an open field or a small start isn't a squeeze, but being held at the start is" {
  expect squeezes_in([(100, 9)]).is_empty()
  expect squeezes_in([(1, 1), (100, 9)]).is_empty()
  expect squeezes_in([(50, 1), (100, 9)]) == [(0, 49, 1)]
}

test "the tightest come first, and a tie goes to the earliest" {
  runs = [(9, 9), (1, 3), (99, 9), (1, 2), (99, 9), (1, 3)]
  expect squeezes_in(runs) == [(109, 109, 2), (9, 9, 3), (209, 209, 3)]
  expect squeezes_in(runs, 2) == [(109, 109, 2), (9, 9, 3)]
  expect squeezes_in(runs, 0).is_empty()
}

test "a squeeze within 60 frames of a tighter one is left out" {
  expect squeezes_in([(9, 9), (1, 3), (58, 9), (1, 2)]) == [(68, 68, 2)]
  expect squeezes_in([(9, 9), (1, 3), (59, 9), (1, 2)]) == [(69, 69, 2), (9, 9, 3)]
  expect squeezes_in([(9, 9), (1, 2), (58, 9), (1, 3)]) == [(9, 9, 2)]
  expect squeezes_in([(9, 9), (1, 2), (59, 9), (1, 3)]) == [(9, 9, 2), (69, 69, 3)]
}

test "under a hold, a squeeze that ends within three holds is left out, and displaces no other" {
  expect squeezes_in([(5, 9), (2, 1), (9, 9), (1, 3)], hold: 2) == [(16, 16, 3)]
  expect squeezes_in([(5, 9), (3, 1), (9, 9), (1, 3)], hold: 2) == [(5, 7, 1)]
  expect squeezes_in([(1, 9), (1, 1), (9, 9), (1, 3)], hold: 1) == [(1, 1, 1)]
}

// Bars flash along a corridor, and doom many positions. So the first estimates of the room are
// poor, and it can take several rounds to settle the choice.
test "counting only some frames exactly gives the same squeezes as counting all" (seed: u32) {
  var rng = random.new(seed)
  var text = opening(60, 1, frames: 700, start: "0,0 to 59,0")
  for bar in 0..30 {
    length = rng.between(1, 40)
    text.add("sprite bar{bar}\n @{"#".repeat(length - 1)}\nswarm bar{bar}\n")
    text.add(" from {rng.below(60 - length)},0 at {rng.below(700)} life {rng.between(1, 30)}\n")
  }

  stage = Stage.parse(text)
  hits = plain_boards.hit_boards(stage)
  safe = plain_boards.every_frame(stage, hits, :backward)
  var reached = plain_boards.every_frame(stage, hits, :forward)
  for frame in 0..stage.frames { reached[frame].intersect(safe[frame]) }
  counts = reached.map(room => u32(room.count()))

  (danger, plan) = (Danger.new(stage), Plan.new(stage))
  backward = Sweep.new(stage, danger, :backward, plan)
  forward = Sweep.new(stage, danger, :forward, plan)
  for count in 1..8 {
    found = find(Rooms.new(backward, forward), stage, count, patience: rng.between(1, 3))
    expect found.map(squeeze => squeeze.dip) == tightest(counts, stage, count)
  }
}
