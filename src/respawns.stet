// Finds safe places to respawn. A player who has just come back needs time to react, so a place
// only counts if it's calm: the player can keep still there for a grace period, and then still
// finish the stage.
import parallel
import ./board { Board }
import ./geometry { Point }
import ./joystick { Speed }
import ./motion { Motion }
import ./stage { Stage }
import ./swarm { Count }
import ./sweep { Sweep }

// A place with this much clearance is as good as any, so from there on the one nearest home wins.
const ample_clearance = 16

// Every position within `clearance` pixels of this one, along each axis, is calm too.
pub data Place { position: Point, clearance: Int }

pub data Respawn { frame: Int, calm_count: Int, best: Place? }

// `calm` has the positions that are safe in every frame so far, on the way back to `frame`.
type Window { frame: Int, calm: Board }

// Finds a place in each frame that's a multiple of `every`, apart from frame 0. `safe` is the
// stage's backward sweep.
pub fn find(stage: Stage, safe: Sweep, every: Count, grace: Size) -> List<Respawn> {
  frames = List.filled_by((stage.frames - 1) / every, index => (index + 1) * every)

  // If the grace periods are close or overlap, one walk does several of them.
  per_walk = 4 * (grace + 16) / every + 1
  parallel
    .map(frames.chunks(per_walk).list(), some_frames => {
      find_in_one_walk(stage, safe, some_frames, grace)
    })
    .flatten()
}

// Works backward, so each window opens at the end of its grace period.
fn find_in_one_walk(stage: Stage, safe: Sweep, frames: [Int], grace: Size) -> List<Respawn> {
  wakes = frames.map(frame => min(frame + grace, stage.frames - 1))
  var walker = safe.walker_at(wakes[frames.size - 1]), unopened = frames.size
  var open = Deque<Window>(), found = List<Respawn>()
  for frame in reverse frames[0]..walker.frame + 1 {
    walker.advance_to(frame)
    for i in 0..open.size { open[i].calm.intersect(walker.positions) }
    while unopened > 0 and wakes[unopened - 1] == frame {
      unopened -= 1
      open.push_back(Window { frame: frames[unopened], calm: walker.positions })
    }

    if open.first()?.frame == frame and open.pop_front() is some(window) {
      calm_count = window.calm.count()
      found.push(Respawn { frame, calm_count, best: best_place(take window.calm, stage.home()) })
    }
  }

  found.reverse()
  found
}

// Wears the calm positions away from their edges, and picks from the last to go.
fn best_place(take calm: Board, home: Point) -> Place? {
  if calm.is_empty() { return none }

  var wider = Board.new(calm.width, calm.height), rough = calm
  rough.invert()

  // A pixel that has been widened by `clearance` is a square, and pushing that by as much as its
  // side leaves no gap. So the steps grow until one is too far, and then they shrink.
  var clearance = 0, too_much = ample_clearance + 1
  while clearance + 1 < too_much {
    step = min(2 * clearance + 1, (too_much - clearance) * 3 / 4)
    motion = Motion.new([Speed { straight: step, diagonal: step }], rough.height)
    wider.clear()
    if motion.advance(:backward, edit rough, edit wider) == 0 {
      too_much = clearance + step
    } else {
      swap(edit rough, edit wider)
      clearance += step
    }
  }

  rough.invert()
  Place { position: try rough.nearest(home), clearance }
}
