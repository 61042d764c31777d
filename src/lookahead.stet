// Reads a backward sweep forward in time, and shows as many frames as a stint can reach.
import parallel
import ./board { Board }
import ./checkpoint { Checkpoint }
import ./geometry { Point }
import ./joystick { Input, legal_inputs, moved }
import ./motion
import ./painter { Painter }
import ./stints { Scene }
import ./swarm { Count }
import ./sweep { Sweep }

// The frames between two bookmarks are a gap. Those have to be worked out together, and can be
// thousands, so they stay packed until they're near.
pub type Lookahead {
  safe: read Sweep,
  painter: Painter,
  gaps_at_once: Count,
  frame: Int,
  pub readonly scenes: List<Scene> = [],  // this frame's, and then the later ones
  packed: List<Checkpoint> = [],          // the frames after those, with the nearest last
}

// `safe` is the backward sweep of a stage that can be survived.
pub fn Lookahead.new(safe: Sweep, frame: Int, gaps_at_once: Count) -> Lookahead {
  var ahead = Lookahead { safe, painter: Painter.new(safe.route.danger), gaps_at_once, frame }
  ahead.fill()
  ahead
}

pub fn Lookahead.advance(edit self) {
  _ = @scenes.remove(0)
  @frame += 1
  @fill()
}

fn Lookahead.fill(edit self) {
  end = min(@frame + @safe.route.stage.longest_stint() + 1, @safe.route.stage.frames)
  for frame in @frame + @scenes.size..end {
    if @packed.is_empty() { @work_out_gaps(frame) }
    lost = @packed.pop() else panic("a gap has at least one frame")
    @scenes.push(Scene.unpack(edit @painter, frame, lost))
  }
}

fn Lookahead.work_out_gaps(edit self, from: Int) {
  safe = @safe
  var gaps = List<(Int, Int)>(), next = from
  while gaps.size < @gaps_at_once and next < safe.route.stage.frames {
    (marked, _) = safe.bookmark_for(next)
    gaps.push((next, marked))
    next = marked + 1
  }

  @packed = parallel.map(gaps, ((first, last)) => safe.checkpoints(first, last)).flatten()
  @packed.reverse()
}

// Returns whether a player can keep an input for `shortest` more frames, or to the end, and
// survive.
pub fn Lookahead.can_keep(self, from: Point, input: Input, shortest: Int) -> Bool {
  var at = from
  for kept in 1..@scenes.size {
    at = moved(@safe.route.stage.field(), at, input)
    if @scenes[kept].hits.has(at) { return false }
    can_end = kept >= shortest or @frame + kept == @safe.route.stage.frames - 1
    if can_end and @scenes[kept].positions.has(at) { return true }
  }

  false
}

// Adds to a board for each scene where the winning stints are that begin on one of `starts`.
pub fn Lookahead.add_winning_stints(self, starts: Board, edit boards: [Board]) {
  stage = @safe.route.stage
  var safe_starts = copy starts, pushed = stage.empty_board()
  safe_starts.intersect(@scenes[0].positions)
  boards[0].unite(safe_starts)

  // Where a player can still win, who has kept the input for each number of frames.
  var hopeful = @scenes.map(scene => scene.positions)
  for input in legal_inputs(stage.speeds) {
    for kept in reverse 1..@scenes.size - 1 {
      motion.push(:backward, input, hopeful[kept + 1], @scenes[kept].hits, edit hopeful[kept])
      if kept >= stage.hold { hopeful[kept].unite(@scenes[kept].positions) }
    }

    var held = copy safe_starts
    for kept in 1..@scenes.size {
      motion.push(:forward, input, held, @scenes[kept].hits, edit pushed)
      swap(edit held, edit pushed)
      held.intersect(hopeful[kept])
      boards[kept].unite(held)
    }
  }
}
