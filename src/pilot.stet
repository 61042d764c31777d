// Steers through the safe positions, and records its inputs.
//
// It flies a leg at a time, from one checkpoint to the next. In so few frames it can't get far, so
// it works out the safe positions only in a view of the field around it. The view's edges act as
// walls, which is wrong, but that error travels no faster than the pilot, and never meets it.
import ./board { Board }
import ./checkpoint { Checkpoint }
import ./danger { Danger, Painter }
import ./geometry { Point }
import ./joystick { Input, legal_inputs, moved }
import ./motion { Motion }
import ./recording { Recording }
import ./stage { Stage }
import ./sweep { Sweep }

// Shorter legs have smaller views, but take more checkpoints.
pub const best_leg = 15

type Pilot {
  stage: read Stage,
  legal: List<Input>,
  painter: Painter,
  position: Point,
  inputs: List<Input> = [],       // Its size is the frame that the pilot is in.
  spot: Board = Board.new(1, 1),  // a view of just the pilot's position
  views: List<Board> = [],        // one for each frame of the leg
}

// `start` has to be safe in frame 0, and `safe` is the stage's backward sweep.
pub fn fly(stage: Stage, danger: Danger, safe: Sweep, start: Point) -> Recording {
  var pilot = Pilot {
    stage,
    legal: legal_inputs(stage.speeds),
    painter: Painter.new(danger),
    position: start,
  }

  pilot.inputs.reserve_exact(stage.frames - 1)
  while pilot.inputs.size < stage.frames - 1 {
    (last, doomed) = safe.checkpoint_for(pilot.inputs.size + 1)
    if pilot.can_wait(last, doomed) {
      pilot.inputs.grow_to(last, :wait)
    } else {
      pilot.dodge(last, doomed)
    }
  }

  Recording { start, inputs: take pilot.inputs }
}

// Returns whether it's safe to keep still until frame `last`, whose checkpoint is `doomed`.
fn Pilot.can_wait(edit self, last: Int, doomed: Checkpoint) -> Bool {
  for frame in @inputs.size + 1..=last {
    @painter.draw(frame, edit @spot, @position)
    if not @spot.is_empty() { return false }
  }

  @spot.invert()
  doomed.remove_lost(@stage.height, @position, edit @spot)
  not @spot.is_empty()
}

// Flies until frame `last`, whose checkpoint is `doomed`.
fn Pilot.dodge(edit self, last: Int, doomed: Checkpoint) {
  first = @inputs.size + 1
  length = last - first + 1
  if length > @views.size {
    side = 2 * length * joystick.longest_step(@stage.speeds) + 1
    @views = List.filled(length, Board.new(min(side, @stage.width), min(side, @stage.height)))
  }

  edit views = @views[..length]
  (width, height) = (views[0].width, views[0].height)
  origin = Point {
    x: (@position.x - width / 2).clamp(0, @stage.width - width),
    y: (@position.y - height / 2).clamp(0, @stage.height - height),
  }

  for offset in 0..length { @painter.draw(first + offset, edit views[offset], origin) }
  views[length - 1].invert()
  doomed.remove_lost(@stage.height, origin, edit views[length - 1])
  motion = Motion.new(@stage.speeds, height)
  for offset in reverse 0..length - 1 {
    _ = motion.advance(:backward, edit views[offset + 1], edit views[offset])
  }

  for offset in 0..length {
    input = @choose(@views[offset], origin)
    @position = moved(@stage.field(), @position, input)
    @inputs.push(input)
  }
}

// Returns an input that leads to a safe position. To keep the recording short, it waits if it can,
// and otherwise tries holding the stick where it is.
fn Pilot.choose(self, safe: Board, origin: Point) -> Input {
  held = @inputs.last() else Input.wait
  [Input.wait, held].first_where(each => @is_safe(each, safe, origin))
    else @legal.first_where(each => @is_safe(each, safe, origin))
    else panic("a safe position always has a safe move")
}

fn Pilot.is_safe(self, input: Input, safe: Board, origin: Point) -> Bool {
  safe.has(moved(@stage.field(), @position, input).minus(origin))
}
