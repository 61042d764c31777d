// Steers through the safe positions, and records its inputs.
//
// It flies a leg at a time, from one bookmark to the next. In so few frames it can't get far, so
// it works out the safe positions only in a view of the field around it. The view's edges act as
// walls, which is wrong, but that error travels no faster than the pilot, and never meets it.
//
// Under a hold, the bookmarks are too far apart for that, so it looks ahead at the whole field.
import ./board { Board }
import ./checkpoint { Checkpoint }
import ./danger { Danger }
import ./geometry { Area, Point }
import ./joystick { Input, legal_inputs, moved }
import ./lookahead { Lookahead }
import ./motion { Motion }
import ./painter { Painter, frames_at_once }
import ./recording { Recording }
import ./stage { Stage }
import ./sweep { Sweep }

// Shorter legs have smaller views, but take more bookmarks.
pub const best_leg = 20

// Under a hold, working out this many gaps at once keeps the cores busy.
const gaps_at_once = 4

type Pilot {
  stage: read Stage,
  legal: List<Input>,
  painter: Painter,
  position: Point,
  inputs: List<Input> = [],  // Its size is the frame that the pilot is in.
  longest_leg: Int = 0,
  views: List<Board> = [],  // one for each frame of the leg
}

// `start` has to be safe in frame 0, and `safe` is the stage's backward sweep.
pub fn fly(stage: Stage, danger: Danger, safe: Sweep, start: Point) -> Recording {
  var pilot = Pilot {
    stage,
    legal: legal_inputs(stage.speeds),
    painter: Painter.new(danger),
    position: start,
  }

  pilot.inputs.reserve_exact(stage.frames - 1)
  if stage.has_hold() { pilot.fly_held(safe) } else { pilot.fly_legs(safe) }
  Recording { start, inputs: take pilot.inputs }
}

fn Pilot.fly_held(edit self, safe: Sweep) {
  var ahead = Lookahead.new(safe, 0, gaps_at_once)
  while @inputs.size < @stage.frames - 1 {
    input = @choose(each => ahead.can_keep(@position, each, @frames_owed(each)))
    for _ in 0..min(@frames_owed(input), @stage.frames - 1 - @inputs.size) {
      @give(input)
      ahead.advance()
    }
  }
}

// Returns how long a choice of this input would bind the pilot for.
fn Pilot.frames_owed(self, input: Input) -> Int {
  if @inputs.last() == input { 1 } else { @stage.hold }
}

fn Pilot.fly_legs(edit self, safe: Sweep) {
  while @inputs.size < @stage.frames - 1 {
    (last, bookmark) = safe.bookmark_for(@inputs.size + 1)
    @fly_leg(last, bookmark.lost)
  }
}

// Flies until frame `last`, which has a bookmark. `doomed` is that frame's lost positions.
fn Pilot.fly_leg(edit self, last: Int, doomed: Checkpoint) {
  length = last - @inputs.size
  origin = @draw_views(length)
  edit views = @views[..length]
  views[length - 1].invert()
  doomed.remove_lost(@stage.height, origin, edit views[length - 1])

  // The last view now has the safe positions, and the others still have the hits.
  here = @position.minus(origin)
  if views[length - 1].has(here) and not views[..length - 1].any(hits => hits.has(here)) {
    @inputs.grow_by(length, :wait)
    return
  }

  motion = Motion.new(@stage.speeds, views[0].height)
  for offset in reverse 0..length - 1 {
    _ = motion.advance(:backward, edit views[offset + 1], edit views[offset])
  }

  for offset in 0..length {
    @give(@choose(each => @is_safe(each, @views[offset], origin)))
  }
}

fn Pilot.give(edit self, input: Input) {
  @position = moved(@stage.field(), @position, input)
  @inputs.push(input)
}

// Draws the hits in the next `length` frames, wherever the pilot could be by then. Returns where
// the views' top left is on the field.
fn Pilot.draw_views(edit self, length: Int) -> Point {
  step = joystick.longest_step(@stage.speeds)
  side = 2 * length * step + 1
  (width, height) = (min(side, @stage.width), min(side, @stage.height))
  if length > @longest_leg {
    @longest_leg = length
    @views = List.filled(length.round_up(frames_at_once), Board.new(width, height))
  }

  view = @views[0].area()
  origin = Point {
    x: (@position.x - view.width() / 2).clamp(0, @stage.width - view.width()),
    y: (@position.y - view.height() / 2).clamp(0, @stage.height - view.height()),
  }

  here = @position.minus(origin)
  for offset in 0..length by frames_at_once {
    end = offset + frames_at_once
    in_reach = Area {
      left: max(here.x - end * step, 0),
      top: max(here.y - end * step, 0),
      right: min(here.x + end * step, view.right),
      bottom: min(here.y + end * step, view.bottom),
    }

    for edit board in @views[offset..end] { board.clear() }
    @painter.draw_part(@inputs.size + 1 + offset, origin, in_reach, edit @views[offset..end])
  }

  origin
}

// Returns an input that's safe. To keep the recording short, it waits if it can,
// and otherwise tries holding the stick where it is.
fn Pilot.choose(self, is_safe: fn(Input) -> Bool) -> Input {
  held = @inputs.last() else Input.wait
  [Input.wait, held].first_where(is_safe)
    else @legal.first_where(is_safe)
    else panic("a safe position always has a safe move")
}

fn Pilot.is_safe(self, input: Input, safe: Board, origin: Point) -> Bool {
  safe.has(moved(@stage.field(), @position, input).minus(origin))
}
