import random
import ./joystick { moved }
import ./plain
import ./plain_boards
import ./samples { random_distant_stage, random_game, random_recording, random_stage }
import ./stage_text { dot_sprite, opening }

test "the referee finds the same first hit as the plain model" (seed: u32) {
  var rng = random.new(seed)
  stage = random_stage(edit rng)
  recording = random_recording(edit rng, stage)
  expect first_hit(stage, recording)?.frame == plain.frame_of_first_hit(stage, recording)
}

test "the referee finds the first hit in a stage of many runs" (seed: u32) {
  var rng = random.new(seed)
  stage = if each(true, false) { random_game(edit rng) } else { random_distant_stage(edit rng) }
  recording = random_recording(edit rng, stage)
  var path: List<Point> = [recording.start]
  for frame, input in recording.inputs { path.push(moved(stage.field(), path[frame], input)) }

  hits = plain_boards.hit_boards(stage)
  expected = List.filled_by(stage.frames, frame => hits[frame].has(path[frame])).find(true)
  expect first_hit(stage, recording)?.frame == expected
  expect first_hit(stage, recording)?.position == expected.map(frame => path[frame])
}

test "the referee blames the first of two swarms that hit together" {
  stage = Stage.parse(opening(1, 1, frames: 1) + dot_sprite + "swarm dot\nswarm dot")

  expect first_hit(stage, Recording { start: Point { x: 0, y: 0 }, inputs: [] })?.swarm == 0
}

test "the referee blames the swarm that hits first, even in the first frame or the last" {
  frame = each(0, 2)
  stage = Stage.parse(
    opening(1, 1, frames: 3)
      + dot_sprite
      + "swarm dot\n at 3\nswarm dot\n at {frame}\nswarm dot\n at 2"
  )

  start = Point { x: 0, y: 0 }
  expect first_hit(stage, Recording { start, inputs: [:wait, :wait] })
    == Hit { frame, position: start, swarm: 1 }
}

test "a recording that's hit, cut short or illegal doesn't get through" {
  stage = Stage.parse(opening(3, 1, frames: 2) + dot_sprite + "swarm dot\n at 1")

  expect gets_through(stage, "start 0,0\nright 1 for 1")
  expect not gets_through(stage, "start 0,0\n" + each("wait for 1", "", "right 2 for 1"))
}
