// Finds a stage's tightest moments.
//
// A frame's room is the positions that some winning game passes through: they're safe, and they can
// be reached from a starting spot. Counting every safe position would hide a tight corridor
// whenever there's an open space on the far side of a wall.
import ./board { Board }
import ./geometry { Area }
import ./motion { Motion }
import ./stage { Stage }

// Two squeezes that are closer than this many frames feel like one.
const separation = 60

// A run of frames with the same amount of room, and more both before and after it. `bounds` is
// around the room in the first of those frames.
pub data Squeeze { first: Int, last: Int, room: Int, bounds: Area }

pub type Squeezes {
  motion: Motion,
  room: Board,  // the room in the latest frame
  scratch: Board,
  size: Int,                 // how many positions that is
  current: Squeeze? = none,  // This is one, unless the room goes on to shrink again.
  found: List<Squeeze> = [],
}

// `fair` has the starting spots that are safe, and can't be empty.
pub fn Squeezes.new(stage: Stage, fair: Board) -> Squeezes {
  var squeezes = Squeezes {
    motion: Motion.new(stage.speeds, stage.height),
    room: fair,
    scratch: stage.empty_board(),
    size: fair.count(),
  }

  if squeezes.size < stage.width * stage.height { squeezes.begin(0) }
  squeezes
}

// Takes the safe positions of each frame after the first, in order.
pub fn Squeezes.advance(edit self, frame: Int, safe: Board) {
  @scratch.clear()
  _ = @motion.advance(:forward, edit @room, edit @scratch)
  @scratch.intersect(safe)
  swap(edit @room, edit @scratch)

  before = replace(edit @size, @room.count())
  if @size < before {
    @begin(frame)
  } else if @size > before {
    @end()
  } else if edit @current is some(squeeze) {
    squeeze.last = frame
  }
}

fn Squeezes.begin(edit self, frame: Int) {
  bounds = @room.bounds() else panic("a winning game passes through every frame")
  @current = Squeeze { first: frame, last: frame, room: @size, bounds }
}

// A small start that opens up at once is the designer's choice, and not a squeeze.
fn Squeezes.end(edit self) {
  if @current.take() is some(squeeze) and squeeze.last > 0 { @found.push(squeeze) }
}

// Returns the tightest squeezes, in that order, leaving out any that's close to a tighter one.
pub fn Squeezes.finish(take self, count: Int) -> List<Squeeze> {
  @end()
  var chosen = List<Squeeze>()
  for squeeze in @found.sorted_by(each => each.room) {
    if chosen.size == count { break }
    if chosen.all(other => are_apart(squeeze, other)) { chosen.push(squeeze) }
  }

  chosen
}

fn are_apart(a: Squeeze, b: Squeeze) -> Bool {
  a.first - b.last >= separation or b.first - a.last >= separation
}
