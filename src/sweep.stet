// Goes through a stage on all cores, and keeps only bookmarks and a count for each frame.
//
// Backward, it finds the safe positions. A position is safe in the last frame if it isn't hit
// there. In an earlier frame, it's safe if it isn't hit and some input leads to a safe position in
// the next. Forward, it finds the positions that a player can reach from a starting spot without
// being hit.
//
// Each frame depends on the one before, but a wrong set of positions is usually forgotten within a
// second of play. So the stage is cut into stretches, which all begin at once from the guess that
// nothing is lost. Then each is run again from where the one before it really ended, but only until
// it meets one of its own bookmarks. That's repeated until every seam matches, so it's exact.
//
// A step is a frame, counted in the order that the sweep meets them.
part proofs/sweep

import parallel
import ./board { Board }
import ./bookmark { Bookmark }
import ./checkpoint { Checkpoint }
import ./danger { Danger }
import ./marking { Half, board_meets, marks_safe }
import ./motion { Flow }
import ./painter { Painter, draw_frame }
import ./rules { is_safe }
import ./stage { Stage }
import ./stints
import ./swarm { Count, Frame }
import ./walker { Walker }

// How the work and the memory are divided. No answer depends on it.
pub data Plan {
  interval: Count,       // steps between bookmarks, for as long as they fit
  stretch_count: Count,  // the most stretches that there can be
  budget: Size,          // bytes for all of the bookmarks
}

// Whether the budget is within 16 MB, or else a thousand whole boards, however long the stage is.
// A hold is allowed up to seven times that.
pub fn Plan.is_thrifty(self, stage: Stage) -> Bool {
  @budget <= max(16 << 20, 1000 * stage.width * stage.height / 8) * stage.longest_stint().isqrt()
}

// Plans a sweep of the whole stage.
pub fn Plan.new(stage: Stage) -> Plan {
  claim result.is_thrifty(stage)

  Plan.for_steps(stage, stage.frames)
}

// Bookmarks are tiny for a real game. If a stage's aren't, they're thinned out until they take no
// more than √n whole boards, which leaves about √n frames between them at the worst. More stretches
// keep the cores busy to the end, but have more seams to mend.
//
// Under a hold, a bookmark has k checkpoints. So the budget is √k times as large, and they're √k
// times as far apart. That makes a seam slower to mend, so there are fewer stretches.
fn Plan.for_steps(stage: Stage, step_count: Count) -> Plan {
  claim result.is_thrifty(stage)

  root = step_count.isqrt()
  Plan {
    interval: max(root / 3, 1),
    stretch_count: max((root / 7).ceil_div(stage.hold).round_up(4), 1),
    budget: max(root * stage.width * stage.height / 8, 16 << 20) * stage.longest_stint().isqrt(),
  }
}

// What a sweep goes through, which is all that its stretches share.
pub type Route {
  pub readonly stage: read Stage,
  pub readonly danger: read Danger,
  flow: Flow,
  step_count: Count,  // how far it goes, unless it dies out
}

// Goes backward from the stage's end, and stops at this frame.
pub fn Route.back_to(stage: Stage, danger: Danger, frame: Frame) -> Route {
  require frame < stage.frames

  Route { stage, danger, flow: :backward, step_count: stage.frames - frame }
}

pub fn Route.plan(self) -> Plan { Plan.for_steps(@stage, @step_count) }

pub spec fn Route.goes_back(self) -> Bool { @flow is :backward and @danger.stage == @stage }

// Turns a frame into a step, or a step into a frame.
fn Route.renumber(self, number: Int) -> Int {
  if @flow is :forward { number } else { @stage.frames - 1 - number }
}

// Returns the first step's count and bookmark.
fn Route.opening(self) -> (Int, Bookmark) {
  if @flow is :backward { return (0, Bookmark.nothing_lost(@stage)) }

  hits = draw_frame(@danger, 0)
  var starts = @stage.start_board()
  starts.subtract(hits)
  (starts.count(), Bookmark.filled(@stage, Checkpoint.new(hits, starts)))
}

// The steps from `first` to `last`. The next stretch begins with this one's last.
type Stretch {
  first: Int,
  last: Int,
  interval: Int where it >= 1,
  bookmarks: List<Bookmark> = [],  // one at each interval from `first`, and one at `last`
  dies_out: Bool = false,          // If so, `last` has been moved back to a step with no positions.
}

pub type Sweep {
  pub readonly route: Route,
  stretches: List<Stretch>,

  // For each frame: forward, how many positions can be reached, and backward, how many are doomed.
  // They mean nothing beyond a frame in which the sweep has ended or died out.
  pub counts: List<u32>,
}

// Whether this is the stage's backward sweep, and each bookmark has exactly the safe positions.
pub spec fn Sweep.solves(self, stage: Stage) -> Bool {
  @route.goes_back()
    and @route.stage == stage
    and are_joined(@stretches, @route.step_count - 1)
    and every stretch in @stretches { stretch.is_exact(stage) }
}

// Goes through the whole stage.
pub fn Sweep.new(stage: Stage, danger: Danger, flow: Flow, plan: Plan) -> Sweep {
  claim if flow is :backward and danger.stage == stage { result.solves(stage) }

  Sweep.along(Route { stage, danger, flow, step_count: stage.frames }, plan)
}

pub fn Sweep.along(route: Route, plan: Plan) -> Sweep {
  require plan.is_thrifty(route.stage), route.step_count <= route.stage.frames
  spec is_covered = route.goes_back()
  claim if is_covered { result.solves(route.stage) }

  stage = route.stage
  last_step = route.step_count - 1
  length = max(last_step.ceil_div(plan.stretch_count), 1)
  var stretches = List.filled_by(max(last_step.ceil_div(length), 1), index => Stretch {
    first: index * length,
    last: min((index + 1) * length, last_step),
    interval: plan.interval,
  })

  var counts = List.filled(stage.frames, u32(0))
  (first_count, opening) = route.opening()
  counts[0] = u32(first_count)
  budget = plan.budget / stretches.size
  guess = Bookmark.nothing_lost(stage)
  var round = 0
  proof if is_covered { nothing_lost_has_all(stage, opening) }
  loop {
    invariant if is_covered {
      are_joined(stretches, last_step) and every stretch in stretches { stretch.is_sound(stage) }
    }

    seeds = List.filled_by(stretches.size, index => {
      if index == 0 { return opening }
      stretches[index - 1].bookmarks.last() else guess
    })

    prove if is_covered {
      every index, seed in seeds { stretches[index].can_begin_with(stage, seed) }
    }

    var stale =
      List.filled_by(seeds.size, index => stretches[index].bookmarks.first() != seeds[index])
    first_stale = stale.find(true) else {
      proof if is_covered {
        matching_seams_are_exact(stage, stretches, last_step, stretches.size)
      }

      break
    }

    // A stage that remembers for a whole stretch could have them all run again in every round. So
    // from the third on, only the first stale one runs, since its seed is known to be right.
    if round >= 2 { stale[first_stale + 1..].fill(false) }

    spec before = stretches
    edit later_counts = counts[1..]
    parallel.each_index(stretches.size, index => {
      invariant if is_covered {
        every each, done in stretches { done.is_sound(stage) and done.replaces(before[each]) }
      }

      edit stretch = stretches[index]
      edit its_counts = later_counts.chunk_up_to(index, length)
      if stale[index] { stretch.run(route, seeds[index], budget, edit its_counts) }
    })

    // A guess never has too few positions, so if it dies out, the truth does too.
    if stretches.find_where(stretch => stretch.dies_out) is some(index) {
      stretches.truncate(index + 1)
    }

    round += 1
  }

  if route.flow is :backward { counts.reverse() }
  Sweep { route, stretches, counts }
}

// Runs the stretch from a new first bookmark, until it meets an old one. `counts` begins with the
// step after the first.
fn Stretch.run(edit self, route: Route, seed: Bookmark, budget: Int, edit counts: [u32]) {
  spec stage = route.stage
  spec is_covered =
    route.goes_back() and (old self).is_sound(stage) and (old self).can_begin_with(stage, seed)
  claim if is_covered { @is_sound(stage) and @replaces(old self) }

  var walker = Walker.new(route.stage, route.danger, route.flow, route.renumber(@first), seed)
  @keep(0, seed)
  var used = @bookmarks.sum(each => each.size())
  for step in @first + 1..@last + 1 {
    invariant if is_covered {
      walker.goes_back()
        and walker.stage() == stage
        and walker.frame == frame_of(stage, step - 1)
        and walker.meets(:has_all_safe)
    }

    invariant if is_covered { @is_running(stage, step - 1, walker.meets(:has_only_safe)) }

    spec was_exact = walker.meets(:has_only_safe)
    if (step - @first) % @interval != 0 and step != @last {
      counts[step - @first - 1] = u32(walker.advance())
      proof if is_covered {
        passes_step(stage, self, step, was_exact, walker.meets(:has_only_safe))
      }

      continue
    }

    (count, bookmark) = walker.advance_and_mark()
    counts[step - @first - 1] = u32(count)
    slot = (step - @first).ceil_div(@interval)
    proof if is_covered { finds_slot(self, step) }
    if @bookmarks.get(slot) == bookmark {
      proof if is_covered { meets_old_run(stage, self, step, slot, was_exact) }
      return
    }

    used += bookmark.size() - (@bookmarks.get(slot)?.size() else 0)
    spec unkept = self
    @keep(slot, bookmark)
    proof if is_covered {
      keeps_step(stage, unkept, self, step, slot, was_exact, walker.meets(:has_only_safe))
    }

    spec kept = self
    if walker.has_died() {
      (@last, @dies_out) = (step, true)
      @bookmarks.truncate(slot + 1)
      proof if is_covered {
        blank_is_dead(stage, walker)
        dies_at(stage, kept, self, step, slot, walker.meets(:has_only_safe))
      }

      return
    }

    if used > budget and @interval < @last - @first {
      @thin_out()
      proof if is_covered {
        thins_out(stage, kept, self, step, walker.meets(:has_only_safe))
      }

      used = @bookmarks.sum(each => each.size())
    }
  }
}

fn Stretch.keep(edit self, slot: Int, take bookmark: Bookmark) {
  claim @has_replaced(old self, slot) and @bookmarks[slot] == bookmark

  if slot == @bookmarks.size { @bookmarks.push(bookmark) } else { @bookmarks[slot] = bookmark }
}

// Doubles the interval, and drops every other bookmark but the one at `last`.
fn Stretch.thin_out(edit self) {
  claim if old @bookmarks.size <= (old self).last_slot() + 1 { @is_thinned(old self) }

  last_slot = (@last - @first).ceil_div(@interval)
  for slot, bookmark in take replace(edit @bookmarks, []) {
    if slot % 2 == 0 or slot == last_slot { @bookmarks.push(bookmark) }
  }

  @interval *= 2
}

// Returns whether the sweep stopped short of this frame, because no positions were left.
fn Sweep.has_died_before(self, frame: Int) -> Bool {
  @route.renumber(frame) > @stretches[@stretches.size - 1].last
}

// Returns the last bookmark that the sweep made on its way to a frame, and that one's frame.
pub fn Sweep.bookmark_for(self, frame: Int) -> (Int, read Bookmark) {
  require 0 <= frame < @route.stage.frames, not @has_died_before(frame)
  claim if @solves(@route.stage) {
    frame <= result.0 < @route.stage.frames
      and every half: Half { result.1.meets(half, @route.stage, result.0) }
  }

  step = @route.renumber(frame)
  stretch = @stretches[@stretches.partition_point(each => each.first <= step) - 1]
  slot = (step - stretch.first) / stretch.interval
  proof unfold steps_to(stretch.interval, slot)
  (@route.renumber(stretch.first + slot * stretch.interval), stretch.bookmarks[slot])
}

// Returns a walker with a frame's positions, which goes on in the sweep's direction.
pub fn Sweep.walker_at(self, frame: Int) -> Walker {
  require @route.renumber(frame) < @route.step_count
  claim if @solves(@route.stage) and 0 <= frame < @route.stage.frames {
    result.is_exact(@route.stage) and result.frame == frame
  }

  if @has_died_before(frame) {
    var walker = Walker.new(
      @route.stage,
      @route.danger,
      @route.flow,
      frame,
      Bookmark.nothing_lost(@route.stage),
    )
    walker.remove_all()
    proof if @solves(@route.stage) and 0 <= frame < @route.stage.frames {
      blank_is_exact(
        @route.stage,
        walker,
        frame_of(@route.stage, @stretches[@stretches.size - 1].last),
      )
    }

    return walker
  }

  (from, bookmark) = @bookmark_for(frame)
  var walker = Walker.new(@route.stage, @route.danger, @route.flow, from, bookmark)
  walker.advance_to(frame)
  walker
}

// Returns a checkpoint for each frame from `first` to `last`.
pub fn Sweep.checkpoints(self, first: Int, last: Int) -> List<Checkpoint> {
  var walker = @walker_at(if @route.flow is :forward { first } else { last })
  var checkpoints: List<Checkpoint> = [walker.pack()]
  for _ in first..last { checkpoints.push(walker.advance_and_pack().1) }
  if @route.flow is :backward { checkpoints.reverse() }
  checkpoints
}

pub fn Sweep.positions_at(self, frame: Int) -> Board {
  claim if @solves(@route.stage) and 0 <= frame < @route.stage.frames {
    marks_safe(@route.stage, frame, result)
  }

  @walker_at(frame).positions
}

// Returns the first frame by which every player of a forward sweep has been hit, if there's one.
pub fn Sweep.wipeout(self) -> Int? {
  if @route.stage.has_hold() { @held_wipeout() } else { @counts.find(0) }
}

// Players who are partway through a stint aren't counted, and can last a little longer.
fn Sweep.held_wipeout(self) -> Int? {
  end = @stretches[@stretches.size - 1].last + 1
  last_counted = @counts[..end].find_last_where(count => count > 0) else return 0
  var walker = @walker_at(last_counted), painter = Painter.new(@route.danger)
  for frame in last_counted + 1..@route.stage.frames {
    alive = stints.spread(@route.stage, :forward, 1, painter.hit_board(frame), walker.scenes)
    if alive.is_empty() { return frame }
    walker.advance_to(frame)
  }

  none
}
