// Counts a frame's room: the positions that some winning game passes through. They're safe, and
// they can be reached from a starting spot. Counting every safe position would hide a tight
// corridor whenever there's an open space on the far side of a wall.
//
// The exact count needs both sweeps' boards at once, so it's only worked out for the frames that
// could be tight. The sweeps' own counts show which those are: the room is what can be reached,
// less some of what's doomed. Under a hold, players who are partway through a stint add to that.
import parallel
import ./board { Board }
import ./geometry { Area }
import ./lookahead { Lookahead }
import ./sweep { Sweep }

// One job holds a checkpoint for each of this many frames, times the hold. That's because a hold
// leaves the bookmarks further apart, so that a job takes longer to begin.
const frames_per_job = 32

// A frame's room is at least its estimate, less as many as are doomed.
pub type Rooms {
  safe: read Sweep,
  reached: Sweep,
  pub readonly estimates: List<u32>,
  is_exact: List<Bool>,
}

// The stage has to be one that can be survived.
pub fn Rooms.new(safe: Sweep, take reached: Sweep) -> Rooms {
  estimates = replace(edit reached.counts, [])
  is_exact = safe.counts.map(doomed => doomed == 0 and not safe.route.stage.has_hold())
  Rooms { safe, reached, estimates, is_exact }
}

// Counts the room exactly in each frame where it may be `limit` or less. Returns false if there was
// nothing left to count.
pub fn Rooms.settle(edit self, limit: Int) -> Bool {
  var jobs = List<(Int, Int)>()
  for frame in 0..@estimates.size {
    if Int(@estimates[frame]) - @safe.counts[frame] > limit or @is_exact[frame] { continue }
    if edit jobs.last() is some(job) and frame - job.0 < frames_per_job * @safe.route.stage.hold {
      job.1 = frame
    } else {
      jobs.push((frame, frame))
    }
  }

  counted = parallel.map(jobs, ((first, last)) => {
    var counts = List<u32>()
    @each_room(first, last, room => counts.push(u32(room.count())))
    counts
  })

  for index, (first, last) in jobs {
    @estimates[first..last + 1].copy_from(counted[index])
    @is_exact[first..last + 1].fill(true)
  }

  not jobs.is_empty()
}

// Returns the smallest area that has all of a frame's room.
pub fn Rooms.bounds(self, frame: Int) -> Area {
  var bounds: Area? = none
  @each_room(frame, frame, room => { bounds = room.bounds() })
  bounds else panic("a winning game passes through every frame")
}

fn Rooms.each_room(self, first: Int, last: Int, visit: fn(Board)) {
  if @safe.route.stage.has_hold() { return @each_held_room(first, last, visit) }

  doomed = @safe.checkpoints(first, last)
  var walker = @reached.walker_at(first)
  for frame in first..=last {
    walker.advance_to(frame)
    walker.remove_lost(doomed[frame - first])
    visit(walker.positions)
  }
}

// A frame's room is complete once the stints that begin there or before it have been added.
fn Rooms.each_held_room(self, first: Int, last: Int, visit: fn(Board)) {
  stage = @safe.route.stage
  earliest = max(first - stage.longest_stint(), 0)
  var walker = @reached.walker_at(earliest), ahead = Lookahead.new(@safe, earliest, 1)
  var rooms = List.filled(stage.longest_stint(), stage.empty_board())
  for frame in earliest..=last {
    walker.advance_to(frame)
    rooms.push(stage.empty_board())
    ahead.add_winning_stints(walker.positions, edit rooms)
    room = rooms.remove(0)
    if frame >= first { visit(room) }
    ahead.advance()
  }
}
