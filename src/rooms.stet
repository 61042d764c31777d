// Counts a frame's room: the positions that some winning game passes through. They're safe, and
// they can be reached from a starting spot. Counting every safe position would hide a tight
// corridor whenever there's an open space on the far side of a wall.
//
// The exact count needs both sweeps' boards at once, so it's only worked out for the frames that
// could be tight. The sweeps' own counts show which those are: the room is what can be reached,
// less some of what's doomed.
import parallel
import ./board { Board }
import ./geometry { Area }
import ./sweep { Sweep }

// One job holds a checkpoint for each of this many frames.
const frames_per_job = 32

// A frame's room is `most` if it's exact. Otherwise it can be less, by as many as are doomed.
pub type Rooms {
  safe: read Sweep,
  reached: Sweep,
  pub readonly most: List<u32>,
  is_exact: List<Bool>,
}

// The stage has to be one that can be survived.
pub fn Rooms.new(safe: Sweep, take reached: Sweep) -> Rooms {
  most = replace(edit reached.counts, [])
  Rooms { safe, reached, most, is_exact: safe.counts.map(doomed => doomed == 0) }
}

// Counts the room exactly in each frame where it may be `limit` or less. Returns false if there was
// nothing left to count.
pub fn Rooms.settle(edit self, limit: Int) -> Bool {
  var jobs = List<(Int, Int)>()
  for frame in 0..@most.size {
    if Int(@most[frame]) - @safe.counts[frame] > limit or @is_exact[frame] { continue }
    if edit jobs.last() is some(job) and frame - job.0 < frames_per_job {
      job.1 = frame
    } else {
      jobs.push((frame, frame))
    }
  }

  counted = parallel.map(jobs, ((first, last)) => {
    var counts = List<u32>()
    @each_room(first, last, room => counts.push(u32(room.count())))
    counts
  })

  for index, (first, last) in jobs {
    @most[first..last + 1].copy_from(counted[index])
    @is_exact[first..last + 1].fill(true)
  }

  not jobs.is_empty()
}

// Returns the smallest area that has all of a frame's room.
pub fn Rooms.bounds(self, frame: Int) -> Area {
  var room = @reached.positions_at(frame)
  room.intersect(@safe.positions_at(frame))
  room.bounds() else panic("a winning game passes through every frame")
}

fn Rooms.each_room(self, first: Int, last: Int, visit: fn(Board)) {
  doomed = @safe.checkpoints(first, last)
  var walker = @reached.walker_at(first)
  for frame in first..=last {
    walker.advance_to(frame)
    walker.remove_lost(doomed[frame - first])
    visit(walker.positions)
  }
}
