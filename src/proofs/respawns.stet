// Why a place to respawn is calm, and so is all that's within its clearance.
part of respawns

// Whether a respawned player can be here and survive. With a grace period, they're waiting.
spec fn can_stay(stage: Stage, grace: Int, frame: Int, x: Int, y: Int) -> Bool {
  opaque
  if grace == 0 { is_safe(stage, frame, x, y) } else { rules.can_rest(stage, frame, x, y) }
}

proof fn safe_can_stay(stage: Stage, grace: Int, frame: Int, x: Int, y: Int) {
  about can_stay(stage, grace, frame, x, y)
  claim if is_safe(stage, frame, x, y) or (grace > 0 and rules.can_rest(stage, frame, x, y)) {
    can_stay(stage, grace, frame, x, y)
  }
}

spec fn stays_safe(stage: Stage, grace: Int, first: Int, last: Int, x: Int, y: Int) -> Bool {
  every frame in first..last + 1 { can_stay(stage, grace, frame, x, y) }
}

spec fn can_all_stay(stage: Stage, grace: Int, frame: Int, positions: Board) -> Bool {
  every x in 0..stage.width {
    every y in 0..stage.height {
      if positions.holds(x, y) { can_stay(stage, grace, frame, x, y) }
    }
  }
}

// Whether they begin in these frames, and last for the shortest wait or to the stage's end.
spec fn Periods.are_for(self, stage: Stage, frames: [Size], grace: Size) -> Bool {
  @frames == frames and @wakes.size == frames.size and every period, wake in @wakes {
    wake == min(frames[period] + shortest_wait(stage, grace), stage.frames - 1)
  }
}

// Whether a position whose count is n is safe from frame `first` to the end of each of the n grace
// periods that opened last.
spec fn Periods.are_safe_from(self, stage: Stage, grace: Int, first: Int) -> Bool {
  every x in 0..stage.width {
    every y in 0..stage.height {
      every period, wake in @wakes {
        if @unopened <= period < @unopened + @tally.at(x, y) {
          stays_safe(stage, grace, first, wake, x, y)
        }
      }
    }
  }
}

spec fn has_clearance(calm: Board, middle_x: Int, middle_y: Int, clearance: Int) -> Bool {
  every x in 0..calm.width {
    every y in 0..calm.height {
      if is_within(x, y, middle_x, middle_y, clearance) { calm.holds(x, y) }
    }
  }
}

spec fn Place.is_clear(self, calm: Board) -> Bool {
  calm.area().has(@position)
    and @clearance >= 0
    and has_clearance(calm, @position.x, @position.y, @clearance)
}

// Whether the positions that come before `end_x`,`end_y` in reading order allow this clearance, and
// it's either ample or as much as there can be.
spec fn is_clearance_so_far(
  calm: Board,
  at: Point,
  clearance: Int,
  end_x: Int,
  end_y: Int,
) -> Bool {
  is_most = clearance < ample_clearance and not has_clearance(calm, at.x, at.y, clearance + 1)
  (clearance == ample_clearance or is_most) and every x in 0..calm.width {
    every y in 0..calm.height {
      is_done = y < end_y or (y == end_y and x < end_x)
      if is_done and is_within(x, y, at.x, at.y, clearance) { calm.holds(x, y) }
    }
  }
}

// Whether each position that isn't rough has this much clearance.
spec fn is_worn(rough: Board, calm: Board, clearance: Int) -> Bool {
  rough.is_like(calm) and rough.is_trimmed() and every x in 0..calm.width {
    every y in 0..calm.height { rough.holds(x, y) or has_clearance(calm, x, y, clearance) }
  }
}

proof fn wears_further(
  calm: Board,
  rough: Board,
  wider: Board,
  clearance: Int,
  step: joystick.Step,
) {
  spec speeds = [Speed { straight: step, diagonal: step }]

  require is_worn(rough, calm, clearance),
    step <= 2 * clearance + 1,
    wider.is_like(calm),
    wider.is_trimmed()
  require every x in 0..calm.width {
    every y in 0..calm.height { wider.holds(x, y) == leads_to(speeds, rough, x, y) }
  }

  claim is_worn(wider, calm, clearance + step)

  prove every x in 0..calm.width {
    every y in 0..calm.height {
      wider.holds(x, y) or has_clearance(calm, x, y, clearance + step)
    }
  } by {
    motion.inputs_are_pushes(speeds, rough, x, y)
    squares_leave_no_gap(calm, rough, clearance, step, x, y)
  }
}

proof fn squares_leave_no_gap(
  calm: Board,
  rough: Board,
  clearance: Int,
  step: joystick.Step,
  middle_x: Size,
  middle_y: Size,
) {
  require is_worn(rough, calm, clearance),
    step <= 2 * clearance + 1,
    middle_x < calm.width,
    middle_y < calm.height
  require not rough.holds(middle_x, middle_y),
    not motion.pushes_onto(Speed { straight: step, diagonal: step }, rough, middle_x, middle_y)
  claim every x in 0..calm.width {
    every y in 0..calm.height {
      if is_within(x, y, middle_x, middle_y, clearance + step) { calm.holds(x, y) }
    }
  } by {
    near_x = joystick.stopped(pushed_toward(x, middle_x, clearance, step), calm.width)
    near_y = joystick.stopped(pushed_toward(y, middle_y, clearance, step), calm.height)
    prove not rough.holds(near_x, near_y)
    prove is_within(x, y, near_x, near_y, clearance)
  }
}

spec fn pushed_toward(target: Int, middle: Int, clearance: Int, step: Int) -> Int {
  if target < middle - clearance {
    middle - step
  } else if target > middle + clearance {
    middle + step
  } else {
    middle
  }
}

proof fn closes_period(stage: Stage, grace: Size, calm: Board, respawn: Respawn) {
  require 0 <= respawn.frame < stage.frames, calm.has_size(stage.width, stage.height)
  require every x in 0..stage.width {
    every y in 0..stage.height {
      every frame in respawn.frame..min(
        respawn.frame + shortest_wait(stage, grace) + 1,
        stage.frames,
      ) {
        if calm.holds(x, y) { can_stay(stage, grace, frame, x, y) }
      }
    }
  }

  require if respawn.best is some(place) { place.is_clear(calm) }
  claim respawn.is_calm(stage, grace)

  prove every x in 0..stage.width {
    every y in 0..stage.height {
      if calm.holds(x, y) { can_keep_still(stage, respawn.frame, grace, x, y) }
    }
  } by {
    staying_keeps_still(stage, respawn.frame, grace, x, y)
  }
}

proof fn staying_keeps_still(stage: Stage, frame: Int, grace: Size, x: Int, y: Int) {
  require 0 <= frame < stage.frames
  require stays_safe(
    stage,
    grace,
    frame,
    min(frame + shortest_wait(stage, grace), stage.frames - 1),
    x,
    y,
  )
  claim can_keep_still(stage, frame, grace, x, y)

  if grace > 0 { rules.resting_keeps_still(stage, frame, grace, x, y) }
}
