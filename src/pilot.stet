// Steers through the safe positions, one frame at a time, and records its inputs.
import ./board { Board }
import ./geometry { Area, Point }
import ./joystick { Input, legal_inputs, moved }
import ./recording { Recording }
import ./stage { Stage }

pub type Pilot {
  field: Area,
  legal: List<Input>,
  position: Point,
  pub readonly recording: Recording,
}

// `start` has to be safe in frame 0.
pub fn Pilot.new(stage: Stage, start: Point) -> Pilot {
  Pilot {
    field: stage.field(),
    legal: legal_inputs(stage.speeds),
    position: start,
    recording: Recording { start, inputs: [] },
  }
}

// Moves to one of the next frame's safe positions. To keep the recording short, it waits if it can,
// and otherwise tries holding the stick where it is.
pub fn Pilot.advance(edit self, safe: Board) {
  held = @recording.inputs.last() else Input.wait
  input = [Input.wait, held].first_where(each => @is_safe(each, safe))
    else @legal.first_where(each => @is_safe(each, safe))
    else panic("a safe position always has a safe move")

  @position = moved(@field, @position, input)
  @recording.inputs.push(input)
}

fn Pilot.is_safe(self, input: Input, safe: Board) -> Bool {
  safe.has(moved(@field, @position, input))
}
