// Goes through a whole stage on all cores, and keeps only checkpoints and a count for each frame.
//
// Backward, it finds the safe positions. A position is safe in the last frame if it isn't hit
// there. In an earlier frame, it's safe if it isn't hit and some input leads to a safe position in
// the next. Forward, it finds the positions that a player can reach from a starting spot without
// being hit.
//
// Each frame depends on the one before, but a wrong set of positions is usually forgotten within a
// second of play. So the stage is cut into stretches, which all begin at once from the guess that
// nothing is lost. Then each is run again from where the one before it really ended, but only until
// it meets one of its own checkpoints. That's repeated until every seam matches, so it's exact.
//
// A step is a frame, counted in the order that the sweep meets them.
import parallel
import ./board { Board }
import ./checkpoint { Checkpoint }
import ./danger { Danger }
import ./motion { Flow }
import ./stage { Stage }
import ./swarm { Count }
import ./walker { Walker }

// How the work and the memory are divided. No answer depends on it.
pub data Plan {
  interval: Count,       // steps between checkpoints, for as long as they fit
  stretch_count: Count,  // the most stretches that there can be
  budget: Size,          // bytes for all of the checkpoints
}

// Checkpoints are tiny for a real game. If a stage's aren't, they're thinned out until they take no
// more than √n whole boards, which leaves about √n frames between them at the worst. More stretches
// keep the cores busy to the end, but have more seams to mend.
pub fn Plan.new(stage: Stage) -> Plan {
  // The budget is 16 MB, or else no more than a thousand whole boards, however long the stage is.
  claim result.budget <= max(16 << 20, 1000 * stage.width * stage.height / 8)

  Plan {
    interval: max(stage.frames.isqrt() / 3, 1),
    stretch_count: max((stage.frames.isqrt() / 7).round_up(4), 1),
    budget: max(stage.frames.isqrt() * stage.width * stage.height / 8, 16 << 20),
  }
}

// The steps from `first` to `last`. The next stretch begins with this one's last.
type Stretch {
  first: Int,
  last: Int,
  interval: Int,
  checkpoints: List<Checkpoint> = [],  // one at each interval from `first`, and one at `last`
  dies_out: Bool = false,  // If so, `last` has been moved back to a step with no positions.
}

pub type Sweep {
  stage: read Stage,
  danger: read Danger,
  flow: Flow,
  stretches: List<Stretch>,

  // For each frame: forward, how many positions can be reached, and backward, how many are doomed.
  // They mean nothing beyond a frame that has no positions.
  pub counts: List<u32>,
}

pub fn Sweep.new(stage: Stage, danger: Danger, flow: Flow, plan: Plan) -> Sweep {
  sweep = Sweep { stage, danger, flow, stretches: [], counts: [] }
  steps = stage.frames - 1
  length = max(steps.ceil_div(plan.stretch_count), 1)
  var stretches = List.filled_by(max(steps.ceil_div(length), 1), index => Stretch {
    first: index * length,
    last: min((index + 1) * length, steps),
    interval: plan.interval,
  })

  var counts = List.filled(stage.frames, u32(0))
  (first_count, opening) = sweep.opening()
  counts[0] = u32(first_count)
  budget = plan.budget / stretches.size
  var round = 0
  loop {
    seeds = List.filled_by(stretches.size, index => {
      if index == 0 { return opening }
      stretches[index - 1].checkpoints.last() else Checkpoint.nothing_lost()
    })

    var stale =
      List.filled_by(seeds.size, index => stretches[index].checkpoints.first() != seeds[index])
    first_stale = stale.find(true) else break

    // A stage that remembers for a whole stretch could have them all run again in every round. So
    // from the third on, only the first stale one runs, since its seed is known to be right.
    if round >= 2 { stale[first_stale + 1..].fill(false) }

    edit later_counts = counts[1..]
    parallel.each_index(stretches.size, index => {
      edit stretch = stretches[index]
      edit its_counts = later_counts.chunk_up_to(index, length)
      if stale[index] { stretch.run(sweep, seeds[index], budget, edit its_counts) }
    })

    // A guess never has too few positions, so if it dies out, the truth does too.
    if stretches.find_where(stretch => stretch.dies_out) is some(index) {
      stretches.truncate(index + 1)
    }

    round += 1
  }

  if flow is :backward { counts.reverse() }
  Sweep { stage, danger, flow, stretches, counts }
}

// Returns the first step's count and checkpoint.
fn Sweep.opening(self) -> (Int, Checkpoint) {
  if @flow is :backward { return (0, Checkpoint.nothing_lost()) }

  hits = @danger.hit_board(0)
  var starts = @stage.start_board()
  starts.subtract(hits)
  (starts.count(), Checkpoint.new(hits, starts))
}

// Runs the stretch from a new first checkpoint, until it meets an old one. `counts` begins with the
// step after the first.
fn Stretch.run(edit self, sweep: Sweep, seed: Checkpoint, budget: Int, edit counts: [u32]) {
  var walker = Walker.new(sweep.stage, sweep.danger, sweep.flow, sweep.renumber(@first), seed)
  @keep(0, seed)
  var used = @checkpoints.sum(each => each.size())
  for step in @first + 1..@last + 1 {
    if (step - @first) % @interval != 0 and step != @last {
      counts[step - @first - 1] = u32(walker.advance())
      continue
    }

    (count, checkpoint) = walker.advance_and_pack()
    counts[step - @first - 1] = u32(count)
    slot = (step - @first).ceil_div(@interval)
    if @checkpoints.get(slot) == checkpoint { return }

    used += checkpoint.size() - (@checkpoints.get(slot)?.size() else 0)
    @keep(slot, checkpoint)
    if walker.positions.is_empty() {
      (@last, @dies_out) = (step, true)
      @checkpoints.truncate(slot + 1)
      return
    }

    if used > budget and @interval < @last - @first {
      @thin_out()
      used = @checkpoints.sum(each => each.size())
    }
  }
}

fn Stretch.keep(edit self, slot: Int, take checkpoint: Checkpoint) {
  if slot == @checkpoints.size {
    @checkpoints.push(checkpoint)
  } else {
    @checkpoints[slot] = checkpoint
  }
}

// Doubles the interval, and drops every other checkpoint but the one at `last`.
fn Stretch.thin_out(edit self) {
  last_slot = (@last - @first).ceil_div(@interval)
  for slot, checkpoint in take replace(edit @checkpoints, []) {
    if slot % 2 == 0 or slot == last_slot { @checkpoints.push(checkpoint) }
  }

  @interval *= 2
}

// Turns a frame into a step, or a step into a frame.
fn Sweep.renumber(self, number: Int) -> Int {
  if @flow is :forward { number } else { @stage.frames - 1 - number }
}

// Returns whether the sweep stopped short of this frame, because no positions were left.
fn Sweep.has_died_before(self, frame: Int) -> Bool {
  @renumber(frame) > @stretches[@stretches.size - 1].last
}

// Returns the last checkpoint that the sweep made on its way to a frame, and that one's frame.
pub fn Sweep.checkpoint_for(self, frame: Int) -> (Int, read Checkpoint) {
  require 0 <= frame < @stage.frames, not @has_died_before(frame)

  step = @renumber(frame)
  stretch = @stretches[@stretches.partition_point(each => each.first <= step) - 1]
  slot = (step - stretch.first) / stretch.interval
  (@renumber(stretch.first + slot * stretch.interval), stretch.checkpoints[slot])
}

// Returns a walker with a frame's positions, which goes on in the sweep's direction.
pub fn Sweep.walker_at(self, frame: Int) -> Walker {
  if @has_died_before(frame) {
    var walker = Walker.new(@stage, @danger, @flow, frame, Checkpoint.nothing_lost())
    walker.remove_all()
    return walker
  }

  (from, checkpoint) = @checkpoint_for(frame)
  var walker = Walker.new(@stage, @danger, @flow, from, checkpoint)
  walker.advance_to(frame)
  walker
}

// Returns a checkpoint for each frame from `first` to `last`.
pub fn Sweep.checkpoints(self, first: Int, last: Int) -> List<Checkpoint> {
  var walker = @walker_at(if @flow is :forward { first } else { last })
  var checkpoints: List<Checkpoint> = [walker.pack()]
  for _ in first..last { checkpoints.push(walker.advance_and_pack().1) }
  if @flow is :backward { checkpoints.reverse() }
  checkpoints
}

pub fn Sweep.positions_at(self, frame: Int) -> Board { @walker_at(frame).positions }
