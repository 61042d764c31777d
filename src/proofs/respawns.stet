// Why a place to respawn is calm, and so is all that's within its clearance.
part of respawns

// Whether its positions are safe in each frame from `first` to the end of its grace period.
spec fn Window.is_safe_from(self, stage: Stage, grace: Int, first: Int) -> Bool {
  @calm.has_size(stage.width, stage.height) and every x in 0..stage.width {
    every y in 0..stage.height {
      every frame in first..min(@frame + grace + 1, stage.frames) {
        if @calm.holds(x, y) { is_safe(stage, frame, x, y) }
      }
    }
  }
}

spec fn are_open(stage: Stage, grace: Int, windows: [Window], frame: Int) -> Bool {
  every window in windows { window.is_safe_from(stage, grace, frame) }
}

spec fn has_clearance(calm: Board, middle_x: Int, middle_y: Int, clearance: Int) -> Bool {
  every x in 0..calm.width {
    every y in 0..calm.height {
      if is_within(x, y, middle_x, middle_y, clearance) { calm.holds(x, y) }
    }
  }
}

spec fn Place.is_clear(self, calm: Board) -> Bool {
  calm.area().has(@position)
    and @clearance >= 0
    and has_clearance(calm, @position.x, @position.y, @clearance)
}

// Whether each position that isn't rough has this much clearance.
spec fn is_worn(rough: Board, calm: Board, clearance: Int) -> Bool {
  rough.is_like(calm) and rough.is_trimmed() and every x in 0..calm.width {
    every y in 0..calm.height { rough.holds(x, y) or has_clearance(calm, x, y, clearance) }
  }
}

proof fn wears_further(
  calm: Board,
  rough: Board,
  wider: Board,
  clearance: Int,
  step: joystick.Step,
) {
  spec speeds = [Speed { straight: step, diagonal: step }]

  require is_worn(rough, calm, clearance),
    step <= 2 * clearance + 1,
    wider.is_like(calm),
    wider.is_trimmed()
  require every x in 0..calm.width {
    every y in 0..calm.height { wider.holds(x, y) == leads_to(speeds, rough, x, y) }
  }

  claim is_worn(wider, calm, clearance + step)

  prove every x in 0..calm.width {
    every y in 0..calm.height {
      wider.holds(x, y) or has_clearance(calm, x, y, clearance + step)
    }
  } by {
    motion.inputs_are_pushes(speeds, rough, x, y)
    squares_leave_no_gap(calm, rough, clearance, step, x, y)
  }
}

proof fn squares_leave_no_gap(
  calm: Board,
  rough: Board,
  clearance: Int,
  step: joystick.Step,
  middle_x: Size,
  middle_y: Size,
) {
  require is_worn(rough, calm, clearance),
    step <= 2 * clearance + 1,
    middle_x < calm.width,
    middle_y < calm.height
  require not rough.holds(middle_x, middle_y),
    not motion.pushes_onto(Speed { straight: step, diagonal: step }, rough, middle_x, middle_y)
  claim every x in 0..calm.width {
    every y in 0..calm.height {
      if is_within(x, y, middle_x, middle_y, clearance + step) { calm.holds(x, y) }
    }
  } by {
    near_x = joystick.stopped(pushed_toward(x, middle_x, clearance, step), calm.width)
    near_y = joystick.stopped(pushed_toward(y, middle_y, clearance, step), calm.height)
    prove not rough.holds(near_x, near_y)
    prove is_within(x, y, near_x, near_y, clearance)
  }
}

spec fn pushed_toward(target: Int, middle: Int, clearance: Int, step: Int) -> Int {
  if target < middle - clearance {
    middle - step
  } else if target > middle + clearance {
    middle + step
  } else {
    middle
  }
}

proof fn closes_window(stage: Stage, grace: Size, window: Window, respawn: Respawn) {
  require 0 <= window.frame < stage.frames,
    window.is_safe_from(stage, grace, window.frame),
    respawn.frame == window.frame
  require if respawn.best is some(place) { place.is_clear(window.calm) }
  claim respawn.is_calm(stage, grace)

  prove every x in 0..stage.width {
    every y in 0..stage.height {
      if window.calm.holds(x, y) { can_keep_still(stage, window.frame, grace, x, y) }
    }
  } by {
    rules.safe_throughout(stage, window.frame, grace, x, y)
  }
}
