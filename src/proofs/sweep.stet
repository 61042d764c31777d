// Why a backward sweep is exact once its seams match, whatever its plan.
//
// Every bookmark has all the safe positions, even if it comes from a guess. Within a stretch, one
// that's exact makes all the later ones exact. The first stretch begins exactly, and a seam that
// matches passes that on to the next.
part of sweep

import ../joystick

spec fn frame_of(stage: Stage, step: Int) -> Int { stage.frames - 1 - step }

// Whether nothing is safe for as long as a stint can last, so that nobody gets past this frame.
spec fn is_dead(stage: Stage, frame: Int) -> Bool {
  opaque
  every later in frame..min(frame + stage.longest_stint(), stage.frames) {
    has_no_safe(stage, later)
  }
}

spec fn has_no_safe(stage: Stage, frame: Int) -> Bool {
  opaque
  every x in 0..stage.width {
    every y in 0..stage.height { not is_safe(stage, frame, x, y) }
  }
}

// The step that a slot's bookmark is for.
spec fn Stretch.step(self, slot: Int) -> Int { min(@first + steps_to(@interval, slot), @last) }

// It's opaque, so that other proofs see no multiplication.
spec fn steps_to(interval: Int, slot: Int) -> Int {
  opaque

  claim if slot == 0 { result == 0 }
  claim if interval > 0 { (result > 0) == (slot > 0) and (result < 0) == (slot < 0) }

  slot * interval
}

proof fn slots_are_in_order(interval: Int, earlier: Int, later: Int) {
  about steps_to(interval, earlier), steps_to(interval, later)
  claim if interval > 0 and earlier < later {
    steps_to(interval, earlier) < steps_to(interval, later)
  }
}

spec fn Stretch.last_slot(self) -> Int { slot_for(@interval, @last - @first) }

// The first slot that's at least this many steps into a stretch.
spec fn slot_for(interval: Int, steps: Int) -> Int {
  opaque

  require interval > 0
  claim steps_to(interval, result - 1) < steps <= steps_to(interval, result) by {
    unfold steps_to(interval, result - 1)
    unfold steps_to(interval, result)
  }

  (steps + interval - 1).floor_div(interval)
}

spec fn Stretch.meets(self, half: Half, stage: Stage, slot: Int) -> Bool {
  @bookmarks.get(slot) is some(bookmark)
    and bookmark.meets(half, stage, frame_of(stage, @step(slot)))
}

spec fn Stretch.is_complete(self) -> Bool { @bookmarks.size == @last_slot() + 1 }

// What's true of a stretch at all times.
spec fn Stretch.loses_nothing(self, stage: Stage) -> Bool {
  0 <= @first <= @last < stage.frames
    and (not @dies_out or is_dead(stage, frame_of(stage, @last)))
    and every slot in 0..@bookmarks.size { @meets(:has_all_safe, stage, slot) }
}

// What's true of it between two runs.
spec fn Stretch.is_sound(self, stage: Stage) -> Bool {
  @loses_nothing(stage)
    and (@bookmarks.size == 0 or @is_complete())
    and every later in 0..@bookmarks.size {
      every earlier in 0..later {
        if @meets(:has_only_safe, stage, earlier) { @meets(:has_only_safe, stage, later) }
      }
    }
}

// What's true of it when a run has got to `step`. The bookmarks so far are that run's, and any
// others are an earlier run's. `is_exact` says whether the walker is.
spec fn Stretch.is_running(self, stage: Stage, step: Int, is_exact: Bool) -> Bool {
  opaque

  claim if result {
    @first <= step <= @last and @bookmarks.size <= @last_slot() + 1
  }

  count = @bookmarks.size
  is_first_run =
    step < @last and steps_to(@interval, count - 1) <= step - @first < steps_to(@interval, count)
  @loses_nothing(stage)
    and @first <= step <= @last
    and (is_first_run or @is_complete())
    and (every slot in 0..count {
      if @step(slot) <= step and @meets(:has_only_safe, stage, slot) { is_exact }
    })
    and every later in 0..count {
      every earlier in 0..later {
        is_same_run = @step(later) <= step or step < @step(earlier)
        if is_same_run and @meets(:has_only_safe, stage, earlier) {
          @meets(:has_only_safe, stage, later)
        }
      }
    }
}

spec fn Stretch.is_exact(self, stage: Stage) -> Bool {
  @loses_nothing(stage) and every slot in 0..@bookmarks.size { @meets(:has_only_safe, stage, slot) }
}

spec fn Stretch.can_begin_with(self, stage: Stage, seed: Bookmark) -> Bool {
  seed.meets(:has_all_safe, stage, frame_of(stage, @first))
}

spec fn Stretch.replaces(self, before: Stretch) -> Bool {
  @first == before.first and (@dies_out or (@last == before.last and not before.dies_out))
}

// Whether the stretches go from the first step to `last_step`, or until no positions are left.
spec fn are_joined(stretches: [Stretch], last_step: Int) -> Bool {
  final = stretches.last() else return false
  stretches[0].first == 0
    and (final.dies_out or final.last == last_step)
    and every index in 1..stretches.size { stretches[index].first == stretches[index - 1].last }
}

spec fn Stretch.has_replaced(self, before: Stretch, slot: Int) -> Bool {
  self == Stretch { ..before, bookmarks: @bookmarks }
    and 0 <= slot <= before.bookmarks.size
    and @bookmarks.size == max(before.bookmarks.size, slot + 1)
    and every each, bookmark in @bookmarks { each == slot or bookmark == before.bookmarks[each] }
}

spec fn Stretch.is_thinned(self, before: Stretch) -> Bool {
  count = before.bookmarks.size
  (@first, @last, @dies_out) == (before.first, before.last, before.dies_out)
    and @interval == 2 * before.interval
    and @bookmarks.size
      == (if count > 0 and before.is_complete() { count / 2 + 1 } else { (count + 1) / 2 })
    and every slot, bookmark in @bookmarks {
      bookmark == before.bookmarks[min(2 * slot, count - 1)]
    }
}

proof fn nothing_lost_has_all(stage: Stage, bookmark: Bookmark) {
  require bookmark == Bookmark.nothing_lost(stage)
  claim every frame in 0..stage.frames { bookmark.meets(:has_all_safe, stage, frame) }

  claim bookmark.meets(:has_only_safe, stage, stage.frames - 1)
}

proof fn blank_is_dead(stage: Stage, walker: Walker) {
  require walker.goes_back(),
    walker.stage() == stage,
    walker.is_blank(),
    walker.meets(:has_all_safe)
  claim is_dead(stage, walker.frame)

  prove every frame in walker.frame..min(walker.frame + stage.longest_stint(), stage.frames) {
    has_no_safe(stage, frame)
  } by {
    board = if stage.has_hold() {
      walker.scenes[frame - walker.frame].positions
    } else {
      walker.positions
    }

    blank_meets(stage, frame, board)
  }
}

proof fn blank_meets(stage: Stage, frame: Int, board: Board) {
  require board.is_blank()
  claim board_meets(:has_only_safe, stage, frame, board)
  claim board_meets(:has_all_safe, stage, frame, board) == has_no_safe(stage, frame)
}

proof fn blank_is_exact(stage: Stage, walker: Walker, dead: Int) {
  require walker.goes_back(), walker.stage() == stage, walker.is_blank()
  require walker.frame <= dead < stage.frames, is_dead(stage, dead)
  claim walker.is_exact(stage)

  dead_before(stage, walker.frame, dead)
  blank_meets(stage, walker.frame, walker.positions)
  prove every index, scene in walker.scenes {
    every half: Half {
      board_meets(half, stage, walker.frame + index, scene.positions)
    }
  } by {
    blank_meets(stage, walker.frame + index, scene.positions)
  }
}

proof fn dead_before(stage: Stage, frame: Int, dead: Int) {
  require 0 <= frame <= dead < stage.frames, is_dead(stage, dead)
  decreases dead - frame
  claim is_dead(stage, frame)

  if frame == dead { return }

  // A safe position would have a stint that leads to another.
  dead_before(stage, frame + 1, dead)
  prove every x in 0..stage.width {
    every y in 0..stage.height { not is_safe(stage, frame, x, y) }
  } by {
    rules.safe_by_stints(stage, frame, x, y)
    prove every input: joystick.Input { not rules.has_safe_stint(stage, frame, x, y, input) } by {
      no_stint_ends(stage, frame, x, y, input, stage.hold, stage.longest_stint())
    }
  }
}

proof fn no_stint_ends(
  stage: Stage,
  frame: Int,
  x: Int,
  y: Int,
  held: joystick.Input,
  least: Int,
  most: Int,
) {
  require frame < stage.frames,
    has_no_safe(stage, frame) or (least > 0 and frame < stage.frames - 1)
  require every later in frame + 1..min(frame + most + 1, stage.frames) {
    has_no_safe(stage, later)
  }

  decreases most
  claim not rules.can_keep(stage, frame, x, y, held, least, most)

  if most > 0 and frame < stage.frames - 1 {
    next_x = joystick.stopped(x + held.dx(), stage.width)
    next_y = joystick.stopped(y + held.dy(), stage.height)
    no_stint_ends(stage, frame + 1, next_x, next_y, held, least - 1, most - 1)
  }
}

proof fn passes_step(stage: Stage, stretch: Stretch, step: Int, was_exact: Bool, is_exact: Bool) {
  require stretch.is_running(stage, step - 1, was_exact), is_exact or not was_exact
  require step < stretch.last, (step - stretch.first) % stretch.interval != 0
  claim stretch.is_running(stage, step, is_exact)
}

spec fn Stretch.is_slot_of(self, slot: Int, step: Int) -> Bool {
  0 <= slot <= @last_slot() and @step(slot - 1) < step and @step(slot) == step
}

proof fn finds_slot(stretch: Stretch, step: Int) {
  require 0 <= stretch.first < step <= stretch.last,
    (step - stretch.first) % stretch.interval == 0 or step == stretch.last

  spec slot = (step - stretch.first).ceil_div(stretch.interval)
  claim stretch.is_slot_of(slot, step)
}

proof fn meets_old_run(stage: Stage, stretch: Stretch, step: Int, slot: Int, was_exact: Bool) {
  require stretch.is_running(stage, step - 1, was_exact),
    stretch.is_slot_of(slot, step),
    slot < stretch.bookmarks.size
  require stretch.meets(:has_only_safe, stage, slot) or not was_exact
  claim stretch.is_sound(stage)
}

proof fn keeps_step(
  stage: Stage,
  before: Stretch,
  after: Stretch,
  step: Int,
  slot: Int,
  was_exact: Bool,
  is_exact: Bool,
) {
  require before.is_running(stage, step - 1, was_exact),
    before.is_slot_of(slot, step),
    after.has_replaced(before, slot)
  require after.meets(:has_all_safe, stage, slot),
    after.meets(:has_only_safe, stage, slot) == is_exact,
    is_exact or not was_exact
  claim after.is_running(stage, step, is_exact)
}

proof fn dies_at(
  stage: Stage,
  before: Stretch,
  after: Stretch,
  step: Int,
  slot: Int,
  is_exact: Bool,
) {
  require before.is_running(stage, step, is_exact),
    before.is_slot_of(slot, step),
    slot < before.bookmarks.size,
    is_dead(stage, frame_of(stage, step))
  require after
    == Stretch { ..before, last: step, dies_out: true, bookmarks: before.bookmarks[..slot + 1] }
  claim after.is_sound(stage)
}

proof fn thins_out(stage: Stage, before: Stretch, after: Stretch, step: Int, is_exact: Bool) {
  require before.is_running(stage, step, is_exact), after.is_thinned(before)
  claim after.is_running(stage, step, is_exact)

  prove every slot: Int {
    steps_to(after.interval, slot) == steps_to(before.interval, 2 * slot)
  }

  prove every slot in 0..after.bookmarks.size {
    after.step(slot) == before.step(min(2 * slot, before.bookmarks.size - 1))
  }
}

proof fn matching_seams_are_exact(stage: Stage, stretches: [Stretch], last_step: Int, count: Int) {
  require are_joined(stretches, last_step), 0 <= count <= stretches.size
  require every stretch in stretches { stretch.is_sound(stage) and stretch.bookmarks.size > 0 }
  require stretches[0].meets(:has_only_safe, stage, 0)
  require every index in 1..stretches.size {
    stretches[index].bookmarks.first() == stretches[index - 1].bookmarks.last()
  }

  claim every index in 0..count { stretches[index].is_exact(stage) }

  if count > 0 {
    matching_seams_are_exact(stage, stretches, last_step, count - 1)
  }
}
