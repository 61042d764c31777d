import random
import ./samples { random_recording, random_stage }
import ./stage_text { opening }

const small = opening(9, 9, frames: 5, start: "1,1 to 2,2", joystick: "3 diagonal 2")

test "equal inputs share a line" {
  text = "start 1,2\nup-left 2 for 1\nwait for 2\ndown 3 for 1\n"
  recording = Recording.parse(text, Stage.parse(small))
  expect recording.inputs == [:push(:up_left, 2), :wait, :wait, :push(:down, 3)]
  expect recording.to_text() == text
}

test "a recording reads back as it was written" (seed: u32) {
  var rng = random.new(seed)
  stage = random_stage(edit rng)
  recording = random_recording(edit rng, stage)
  expect Recording.parse(recording.to_text(), stage) == recording
}

test "a recording that isn't a whole, legal game is refused" {
  (text, expected) = each(
    ("", "0: the recording is empty"),
    ("wait for 4", "1: expected start X,Y"),
    ("start 3,1\nwait for 4", "1: 3,1 isn't one of the stage's starting spots"),
    ("start 1,1\nwait for 3", "0: it has 3 inputs, but the stage needs 4"),
    ("start 1,1\nwait for 3\nup 3 for 2", "3: this goes on past the stage's end"),
    ("start 1,1\nup-left 3 for 4", "2: the stage's joystick can't make this move"),
    ("start 1,1\nnorth 3 for 4", "2: \"north\" isn't a direction"),
    ("start 1,1\nup 3", "2: expected wait for FRAMES, or DIRECTION PIXELS for FRAMES"),
  )

  stage = Stage.parse(small)
  var complaint = "accepted"
  _ = Recording.parse(text, stage) catch e { complaint = "{e.line else 0}: {e.message}" }
  expect complaint == expected
}

test "the first input that's shorter than the hold is refused, at the line where it begins" {
  (text, expected) = each(
    ("wait for 3\nup 3 for 1", "accepted"),
    ("up 3 for 1\n// and again\nup 3 for 2\nwait for 1", "accepted"),
    ("wait for 1\nwait for 1\nup 3 for 2", "2: this input lasts 2 frames, but the hold is 3"),
    ("up 3 for 1\nwait for 1\nup 3 for 2", "2: this input lasts 1 frame, but the hold is 3"),
    ("up 3 for 2\nup 1 for 2", "2: this input lasts 2 frames, but the hold is 3"),
    ("wait for 2", "0: it has 2 inputs, but the stage needs 4"),
  )

  stage = Stage { ..Stage.parse("{small}\njoystick 1"), hold: 3 }
  var complaint = "accepted"
  _ = Recording.parse("start 1,1\n{text}", stage) catch e {
    complaint = "{e.line else 0}: {e.message}"
  }

  expect complaint == expected
}

test "a recording is refused exactly if an input before its last is too short" (seed: u32) {
  var rng = random.new(seed)
  stage = Stage { ..random_stage(edit rng), hold: rng.between(1, 4) }
  recording = random_recording(edit rng, stage)
  var lengths = List<Int>()
  for run in recording.inputs.chunks_by(input => input) { lengths.push(run.size) }
  _ = lengths.pop()

  var refused_line: Int? = none
  _ = Recording.parse(recording.to_text(), stage) catch e { refused_line = e.line else 0 }
  expect refused_line == lengths.find_where(length => length < stage.hold).map(index => index + 2)
}
