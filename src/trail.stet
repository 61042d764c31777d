// Where a recording's player is in each frame.
import ./geometry { Area, Point }
import ./joystick { moved }
import ./recording { Recording }
import ./stage { Stage }

// The frames are grouped into runs of this many, so that a spark that's far from all of a run's
// positions needn't be tested against each.
pub const run_length = 32

pub type Trail { spots: List<(u16, u16)>, boxes: List<Area> }
  claim @boxes.size == @spots.size.ceil_div(run_length)
  claim every frame in 0..@spots.size {
    @boxes[frame / run_length].has(Point { x: @spots[frame].0, y: @spots[frame].1 })
  }

// Whether it has the recording's position in each frame, and those are on the field.
pub spec fn Trail.follows(self, stage: Stage, recording: Recording) -> Bool {
  every frame in 0..@size() {
    (@at(frame).x, @at(frame).y) == recording.position(stage, frame)
      and stage.field().has(@at(frame))
  }
}

pub fn Trail.new(stage: Stage, recording: Recording) -> Trail {
  require stage.field().has(recording.start)
  claim result.size() == recording.inputs.size + 1 and result.follows(stage, recording)

  var trail = Trail { spots: [], boxes: [] }, position = recording.start
  trail.spots.reserve_exact(recording.inputs.size + 1)
  trail.add(position)
  for frame, input in recording.inputs {
    invariant trail.size() == frame + 1 and trail.at(frame) == position

    position = moved(stage.field(), position, input)
    trail.add(position)
  }

  trail
}

fn Trail.add(edit self, position: Point) {
  claim @spots.size == old @spots.size + 1 and @at(old @spots.size) == position
  claim every frame in 0..old @spots.size { @spots[frame] == (old @spots)[frame] }

  Point { x, y } = position
  if @spots.size % run_length == 0 { @boxes.push(Area { left: x, top: y, right: x, bottom: y }) }
  edit box = @boxes[@spots.size / run_length]
  box = Area {
    left: min(box.left, x),
    top: min(box.top, y),
    right: max(box.right, x),
    bottom: max(box.bottom, y),
  }

  @spots.push((u16(x), u16(y)))
}

pub fn Trail.size(self) -> Int { @spots.size }

pub inline fn Trail.at(self, frame: Int) -> Point {
  require 0 <= frame < @size()

  Point { x: @spots[frame].0, y: @spots[frame].1 }
}

// Returns an area that has every position in a run.
pub inline fn Trail.bounds(self, run: Int) -> Area {
  claim every frame in 0..@size() {
    if frame / run_length == run { result.has(@at(frame)) }
  }

  @boxes[run]
}
