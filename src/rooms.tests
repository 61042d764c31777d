import random
import ./danger { Danger }
import ./geometry { Point }
import ./plain
import ./plain_hold
import ./samples { points_of, random_held_stage, random_plan, random_stage, starts_of }

test "the room is where the plain model's survivors are safe" (seed: u32) {
  var rng = random.new(seed)
  stage = random_stage(edit rng)
  starts = starts_of(stage)
  alive = plain.survivors(stage, plain.hit_positions(stage), 0, starts)
  safe = plain.safe_positions(stage)
  if not starts.any(start => safe[0].has(start)) { return }

  danger = Danger.new(stage)
  backward = Sweep.new(stage, danger, :backward, random_plan(edit rng))
  forward = Sweep.new(stage, danger, :forward, random_plan(edit rng))
  var rooms = Rooms.new(backward, forward), frame = 0
  expected = List.filled_by(stage.frames, at => safe[at].intersection(Set.of(alive[at])))
  rooms.each_room(0, stage.frames - 1, room => {
    expect Set.of(points_of(room)) == expected[frame]
    frame += 1
  })

  limit = expected[rng.below(stage.frames)].size
  _ = rooms.settle(limit)
  expect not rooms.settle(limit)
  for at, room in expected {
    expect if room.size <= limit {
      rooms.estimates[at] == u32(room.size)
    } else {
      rooms.estimates[at] >= u32(room.size)
    }
  }
}

test "under a hold, the room is where the plain model's survivors can still win" (seed: u32) {
  var rng = random.new(seed)
  stage = random_held_stage(edit rng)
  expected = plain_hold.rooms(stage)
  if expected[0].is_empty() { return }

  danger = Danger.new(stage)
  backward = Sweep.new(stage, danger, :backward, random_plan(edit rng))
  forward = Sweep.new(stage, danger, :forward, random_plan(edit rng))
  var rooms = Rooms.new(backward, forward), found = List<Set<Point>>()
  first = rng.below(stage.frames)
  rooms.each_room(first, stage.frames - 1, room => found.push(Set.of(points_of(room))))
  expect found == expected[first..]

  limit = expected[rng.below(stage.frames)].size
  _ = rooms.settle(limit)
  for at, room in expected {
    estimate = Int(rooms.estimates[at])
    expect if room.size <= limit { estimate == room.size } else { estimate > limit }
  }
}
