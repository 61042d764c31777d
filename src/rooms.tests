import random
import ./danger { Danger }
import ./plain
import ./samples { points_in, points_of, random_plan, random_stage }

test "the room is where the plain model's survivors are safe" (seed: u32) {
  var rng = random.new(seed)
  stage = random_stage(edit rng)
  starts = stage.starts.flat_map(area => points_in(area))
  alive = plain.survivors(stage, plain.hit_positions(stage), 0, starts)
  safe = plain.safe_positions(stage)
  if not starts.any(start => safe[0].has(start)) { return }

  danger = Danger.new(stage)
  backward = Sweep.new(stage, danger, :backward, random_plan(edit rng))
  forward = Sweep.new(stage, danger, :forward, random_plan(edit rng))
  var rooms = Rooms.new(backward, forward), frame = 0
  expected = List.filled_by(stage.frames, at => safe[at].intersection(Set.of(alive[at])))
  rooms.each_room(0, stage.frames - 1, room => {
    expect Set.of(points_of(room)) == expected[frame]
    frame += 1
  })

  limit = expected[rng.below(stage.frames)].size
  _ = rooms.settle(limit)
  expect not rooms.settle(limit)
  for at, room in expected {
    expect if room.size <= limit {
      rooms.most[at] == u32(room.size)
    } else {
      rooms.most[at] >= u32(room.size)
    }
  }
}
