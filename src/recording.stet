// An input recording, and the text that it's saved as.
import ./geometry { Point }
import ./hand { Hand }
import ./joystick { Direction, Input, is_legal, legal_inputs, stopped }
import ./lines { Line, Mistake }
import ./rules
import ./stage { Stage }
import ./swarm

// `inputs[n]` takes the player from frame n to the next.
pub data Recording { start: Point, inputs: List<Input> }

// Where the recording's player is in a frame.
pub spec fn Recording.position(self, stage: Stage, frame: Int) -> (Int, Int) {
  if not (0 < frame <= @inputs.size) { return (@start.x, @start.y) }

  (x, y) = @position(stage, frame - 1)
  input = @inputs[frame - 1]
  (stopped(x + input.dx(), stage.width), stopped(y + input.dy(), stage.height))
}

pub spec fn Recording.is_hit(self, stage: Stage, frame: Int) -> Bool {
  (x, y) = @position(stage, frame)
  rules.is_hit(stage, frame, x, y)
}

// Whether it begins on a starting spot, and survives by legal inputs that obey the hold.
pub spec fn Recording.wins(self, stage: Stage) -> Bool {
  stage.is_start(@start.x, @start.y)
    and rules.survives(stage, 0, @start.x, @start.y, @inputs)
    and rules.obeys(stage.hold, @inputs)
}

// A recording that wins also does under any lower hold and margin.
pub proof fn wins_when_lowered(
  recording: Recording,
  stage: Stage,
  lower: Hand,
  higher: Hand,
  easy: Stage,
  hard: Stage,
) {
  require lower.is_within(higher), easy.is_for(stage, lower), hard.is_for(stage, higher)
  require recording.wins(hard)
  claim recording.wins(easy)

  // A wider margin makes a larger player.
  rules.raising_is_harder(stage, lower, higher, easy, hard)
  rules.easier_survives(easy, hard, 0, recording.start.x, recording.start.y, recording.inputs)
}

// Writes a line for each run of equal inputs.
pub fn Recording.to_text(self) -> Text {
  var text = "start {@start}\n"
  for run in @inputs.chunks_by(input => input) {
    match run[0] {
      :wait => text.add("wait for {run.size}\n")
      :push(direction, step) => text.add("{direction.word} {step} for {run.size}\n")
    }
  }

  text
}

// Reads a recording, and refuses one that isn't a whole, legal game of this stage.
pub fn Recording.parse(text: Str, stage: Stage) -> Recording {
  claim if succeeds {
    stage.is_start(result.start.x, result.start.y)
      and result.inputs.size == stage.frames - 1
      and rules.obeys(stage.hold, result.inputs)
      and every input in result.inputs { is_legal(stage.speeds, input) }
  }

  var reader = lines.read(text)
  first = reader.next() else fail Mistake { line: none, message: "the recording is empty" }
  ["start", spot] = first.words else fail first.mistake("expected start X,Y")
  start = first.point(spot)
  if not stage.starts.any(area => area.has(start)) {
    fail first.mistake("{start} isn't one of the stage's starting spots")
  }

  legal = legal_inputs(stage.speeds)
  needed = stage.frames - 1
  var inputs = List<Input>()
  inputs.reserve_exact(needed)

  // Where the latest input began. It can go on for several lines.
  var begun_frame = 0, begun_line = 0
  while reader.next() is some(line) {
    invariant obeys_so_far(stage.hold, inputs, begun_frame)

    (input, count) = read_run(line)
    if inputs.last() != input {
      kept = inputs.size - begun_frame
      if 0 < kept < stage.hold { fail too_short(begun_line, kept, stage.hold) }
      (begun_frame, begun_line) = (inputs.size, line.number)
    }

    if not legal.has(input) {
      fail line.mistake("the stage's joystick can't make this move")
    }

    if count > needed - inputs.size { fail line.mistake("this goes on past the stage's end") }
    inputs.grow_by(count, input)
  }

  if inputs.size < needed {
    fail Mistake {
      line: none,
      message: "it has {inputs.size} inputs, but the stage needs {needed}",
    }
  }

  Recording { start, inputs }
}

// Whether the latest input began in this frame, and each one before it was kept for long enough.
spec fn obeys_so_far(hold: Int, inputs: [Input], latest: Int) -> Bool {
  0 <= latest < max(inputs.size, 1)
    and (every later in latest..inputs.size { inputs[later] == inputs[latest] })
    and every begun in 0..latest {
      if begun == 0 or inputs[begun - 1] != inputs[begun] {
        begun + hold <= latest
          and every later in begun..begun + hold { inputs[later] == inputs[begun] }
      }
    }
}

fn too_short(line: Int, kept: Int, hold: Int) -> Mistake {
  frames = kept.with_noun("frame", "frames")
  Mistake { line, message: "this input lasts {frames}, but the hold is {hold}" }
}

fn read_run(line: Line) -> (Input, Int) {
  match line.words {
    ["wait", "for", count] => (:wait, line.whole_number(count, 1, swarm.max_count))
    [word, step, "for", count] => {
      direction = Direction.all.first_where(each => each.word == word)
        else fail line.mistake("\"{word}\" isn't a direction")
      input = Input.push(direction, u8(line.whole_number(step, 1, joystick.max_step)))
      (input, line.whole_number(count, 1, swarm.max_count))
    }
    else => fail line.mistake("expected wait for FRAMES, or DIRECTION PIXELS for FRAMES")
  }
}
