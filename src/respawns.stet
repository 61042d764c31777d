// Finds safe places to respawn. A player who has just come back needs time to react, so a place
// only counts if it's calm: the player can keep still there for a grace period, and then still
// finish the stage.
import ./board { Board }
import ./geometry { Point }
import ./joystick { Speed }
import ./motion { Motion }
import ./stage { Stage }
import ./swarm { Count }

// A place with this much clearance is as good as any, so from there on the one nearest home wins.
const ample_clearance = 16

// Every position within `clearance` pixels of this one, along each axis, is calm too.
pub data Place { position: Point, clearance: Int }

pub data Respawn { frame: Int, calm_count: Int, best: Place? }

// `calm` has the positions that have been safe in every frame since `frame`.
type Window { frame: Int, calm: Board }

pub type Respawns {
  every: Count,
  grace: Size,
  last_frame: Int,
  home: Point,
  open: Deque<Window>,
  pub readonly found: List<Respawn> = [],
}

pub fn Respawns.new(stage: Stage, every: Count, grace: Size) -> Respawns {
  Respawns { every, grace, last_frame: stage.frames - 1, home: stage.home(), open: Deque() }
}

// Takes the safe positions of each frame after the first, in order.
pub fn Respawns.advance(edit self, frame: Int, safe: Board) {
  for i in 0..@open.size { @open[i].calm.intersect(safe) }
  if frame % @every == 0 { @open.push_back(Window { frame, calm: safe }) }

  while @open.first() is some(window) and frame == min(window.frame + @grace, @last_frame) {
    best = best_place(window.calm, @home)
    @found.push(Respawn { frame: window.frame, calm_count: window.calm.count(), best })
    _ = @open.pop_front()
  }
}

// Wears the calm positions away from their edges, a pixel at a time, and picks from the last to go.
fn best_place(calm: Board, home: Point) -> Place? {
  var rough = Board.new(calm.width, calm.height), wider = copy rough
  rough.add_area(calm.area())
  rough.subtract(calm)

  motion = Motion.new([Speed { straight: 1, diagonal: 1 }], calm.height)
  var clearance = 0
  while clearance < ample_clearance {
    wider.clear()
    if motion.advance(:forward, edit rough, edit wider) == calm.width * calm.height { break }
    swap(edit rough, edit wider)
    clearance += 1
  }

  var deepest = copy calm
  deepest.subtract(rough)
  Place { position: try deepest.nearest(home), clearance }
}
