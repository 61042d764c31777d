// What the player can do between one frame and the next.
import ./geometry { Area, Point }

pub const max_step = 63

pub type Step = Int where 0 <= it <= max_step

// The pixels that one frame's push covers. A diagonal push covers `diagonal` along each axis, and
// a stick with no diagonals has 0 there.
pub data Speed { straight: Step, diagonal: Step }

pub table Direction | word: Str    | dx: Int | dy: Int {
  left              | "left"       | -1      | 0
  right             | "right"      | 1       | 0
  up                | "up"         | 0       | -1
  down              | "down"       | 0       | 1
  up_left           | "up-left"    | -1      | -1
  up_right          | "up-right"   | 1       | -1
  down_left         | "down-left"  | -1      | 1
  down_right        | "down-right" | 1       | 1
}

// A recording has one for each frame, so its step is kept in a byte.
pub type Input = wait | push(Direction, u8)

// The pixels that an input covers along each axis, if no wall is in the way.
pub fn Input.dx(self) -> Int {
  if self is :push(direction, step) { direction.dx * step } else { 0 }
}

pub fn Input.dy(self) -> Int {
  if self is :push(direction, step) { direction.dy * step } else { 0 }
}

// The player waits, or pushes in one direction at one speed.
pub spec fn is_legal(speeds: [Speed], input: Input) -> Bool {
  :push(direction, step) = input else return true
  is_straight = direction is :left | :right | :up | :down
  step > 0 and any speed in speeds {
    step == if is_straight { speed.straight } else { speed.diagonal }
  }
}

// Where the walls leave a player who heads for `target`, along an axis of this length.
pub spec fn stopped(target: Int, length: Int) -> Int { max(min(target, length - 1), 0) }

fn Speed.step(self, direction: Direction) -> Step {
  if direction.dx != 0 and direction.dy != 0 { @diagonal } else { @straight }
}

// Returns the most pixels that one input covers along either axis.
pub fn longest_step(speeds: [Speed]) -> Step {
  var longest: Step = 0
  for speed in speeds { longest = max(longest, max(speed.straight, speed.diagonal)) }
  longest
}

// Lists every input that a joystick with these speeds allows, with waiting first.
pub fn legal_inputs(speeds: [Speed]) -> List<Input> {
  claim every input: Input { result.has(input) == is_legal(speeds, input) }

  var inputs: List<Input> = [:wait]
  for done, speed in speeds {
    for listed, direction in Direction.all {
      invariant every input: Input {
        is_new =
          input is :push(way, step) and Int(way) < listed and 0 < step and step == speed.step(way)
        inputs.has(input) == (is_legal(speeds[..done], input) or is_new)
      }

      step = speed.step(direction)
      if step > 0 { inputs.push_unique(:push(direction, u8(step))) }
    }
  }

  inputs
}

// Returns where an input takes the player. Each wall stops the movement along its own axis.
pub fn moved(field: Area, from: Point, input: Input) -> Point {
  require field.has(from)
  claim field.has(result)
  claim if field.left == 0 { result.x == stopped(from.x + input.dx(), field.right + 1) }
  claim if field.top == 0 { result.y == stopped(from.y + input.dy(), field.bottom + 1) }

  :push(direction, step) = input else return from
  Point {
    x: (from.x + direction.dx * step).clamp(field.left, field.right),
    y: (from.y + direction.dy * step).clamp(field.top, field.bottom),
  }
}
