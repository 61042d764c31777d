// What the player can do between one frame and the next.
import ./geometry { Area, Point }

pub const max_step = 63

pub type Step = Int where 0 <= it <= max_step

// The pixels that one frame's push covers. A diagonal push covers `diagonal` along each axis, and
// a stick with no diagonals has 0 there.
pub data Speed { straight: Step, diagonal: Step }

pub table Direction | word: Str    | dx: Int | dy: Int {
  left              | "left"       | -1      | 0
  right             | "right"      | 1       | 0
  up                | "up"         | 0       | -1
  down              | "down"       | 0       | 1
  up_left           | "up-left"    | -1      | -1
  up_right          | "up-right"   | 1       | -1
  down_left         | "down-left"  | -1      | 1
  down_right        | "down-right" | 1       | 1
}

// A recording has one for each frame, so its step is kept in a byte.
pub type Input = wait | push(Direction, u8)

fn Speed.step(self, direction: Direction) -> Step {
  if direction.dx != 0 and direction.dy != 0 { @diagonal } else { @straight }
}

// Returns the most pixels that one input covers along either axis.
pub fn longest_step(speeds: [Speed]) -> Step {
  var longest: Step = 0
  for speed in speeds { longest = max(longest, max(speed.straight, speed.diagonal)) }
  longest
}

// Lists every input that a joystick with these speeds allows, with waiting first.
pub fn legal_inputs(speeds: [Speed]) -> List<Input> {
  var inputs: List<Input> = [:wait]
  for speed in speeds {
    for direction in Direction.all {
      step = speed.step(direction)
      if step > 0 { inputs.push_unique(:push(direction, u8(step))) }
    }
  }

  inputs
}

// Returns where an input takes the player. Each wall stops the movement along its own axis.
pub fn moved(field: Area, from: Point, input: Input) -> Point {
  require field.has(from)
  claim field.has(result)

  :push(direction, step) = input else return from
  Point {
    x: (from.x + direction.dx * step).clamp(field.left, field.right),
    y: (from.y + direction.dy * step).clamp(field.top, field.bottom),
  }
}
