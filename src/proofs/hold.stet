// Why a game obeys the hold exactly if it can be cut into stints.
part of rules

// Like `obeys`, for a player who has been giving `held`, and has to for `owed` more frames.
spec fn obeys_after(hold: Int, held: Input, owed: Int, inputs: [Input]) -> Bool {
  opaque
  (every index in 0..min(owed, inputs.size) { inputs[index] == held })
    and every begun in 0..inputs.size {
      every later in begun..min(begun + hold, inputs.size) {
        before = if begun == 0 { held } else { inputs[begun - 1] }
        if before != inputs[begun] { inputs[later] == inputs[begun] }
      }
    }
}

// Whether such a player can survive.
pub spec fn can_go_on(stage: Stage, frame: Int, x: Int, y: Int, held: Input, owed: Int) -> Bool {
  opaque
  any inputs: List<Input> {
    survives(stage, frame, x, y, inputs) and obeys_after(stage.hold, held, owed, inputs)
  }
}

// Whether a player can keep an input for `least` to `most` frames, or to the end, and then be safe.
pub spec fn can_keep(
  stage: Stage,
  frame: Int,
  x: Int,
  y: Int,
  held: Input,
  least: Int,
  most: Int,
) -> Bool {
  decreases most
  claim if result { is_unhit(stage, frame, x, y) }

  if (least <= 0 or frame == stage.frames - 1) and is_safe(stage, frame, x, y) { return true }

  (next_x, next_y) = (stopped(x + held.dx(), stage.width), stopped(y + held.dy(), stage.height))
  most > 0
    and frame < stage.frames - 1
    and is_unhit(stage, frame, x, y)
    and can_keep(stage, frame + 1, next_x, next_y, held, least - 1, most - 1)
}

pub spec fn has_safe_stint(stage: Stage, frame: Int, x: Int, y: Int, input: Input) -> Bool {
  is_legal(stage.speeds, input)
    and can_keep(stage, frame, x, y, input, stage.hold, stage.longest_stint())
}

pub proof fn safe_by_stints(stage: Stage, frame: Int, x: Int, y: Int) {
  require 0 <= frame < stage.frames - 1
  claim is_safe(stage, frame, x, y)
    == any input: Input { has_safe_stint(stage, frame, x, y, input) }

  prove every input: Input {
    if has_safe_stint(stage, frame, x, y, input) { is_safe(stage, frame, x, y) }
  } by {
    keeping_goes_on(stage, frame, x, y, input, stage.hold, stage.longest_stint())
  }

  prove every inputs: List<Input> {
    if survives(stage, frame, x, y, inputs) and obeys(stage.hold, inputs) {
      has_safe_stint(stage, frame, x, y, inputs[0])
    }
  } by {
    finds_stint(stage, frame, x, y, inputs[0], stage.hold, stage.longest_stint(), inputs)
  }
}

proof fn goes_on_earlier(stage: Stage, frame: Int, x: Int, y: Int, held: Input, owed: Int) {
  spec (next_x, next_y) =
    (stopped(x + held.dx(), stage.width), stopped(y + held.dy(), stage.height))

  require 0 <= frame, is_unhit(stage, frame, x, y), is_legal(stage.speeds, held)
  require can_go_on(stage, frame + 1, next_x, next_y, held, owed - 1)

  claim can_go_on(stage, frame, x, y, held, owed)

  prove every rest: List<Input> {
    if survives(stage, frame + 1, next_x, next_y, rest)
        and obeys_after(stage.hold, held, owed - 1, rest) {
      can_go_on(stage, frame, x, y, held, owed)
    }
  } by {
    prove ([held] + rest)[1..] == rest
  }
}

pub proof fn keeping_goes_on(
  stage: Stage,
  frame: Int,
  x: Int,
  y: Int,
  held: Input,
  least: Int,
  most: Int,
) {
  require 0 <= frame, is_legal(stage.speeds, held), can_keep(stage, frame, x, y, held, least, most)
  decreases most
  claim can_go_on(stage, frame, x, y, held, least)

  if (least <= 0 or frame == stage.frames - 1) and is_safe(stage, frame, x, y) { return }

  (next_x, next_y) = (stopped(x + held.dx(), stage.width), stopped(y + held.dy(), stage.height))
  keeping_goes_on(stage, frame + 1, next_x, next_y, held, least - 1, most - 1)
  goes_on_earlier(stage, frame, x, y, held, least)
}

spec fn changes_within(held: Input, most: Int, inputs: [Input]) -> Bool {
  any index in 0..min(most + 1, inputs.size) { inputs[index] != held }
}

proof fn finds_stint(
  stage: Stage,
  frame: Int,
  x: Int,
  y: Int,
  held: Input,
  least: Int,
  most: Int,
  inputs: [Input],
) {
  require 0 <= frame,
    survives(stage, frame, x, y, inputs),
    obeys_after(stage.hold, held, least, inputs)
  require most == least + stage.hold - 1, least >= 0 or changes_within(held, most, inputs)
  decreases inputs.size
  claim can_keep(stage, frame, x, y, held, least, most)

  if least <= 0 or inputs.size == 0 {
    if obeys(stage.hold, inputs) { return }

    // Once nothing is owed, a stint can end, unless the input changes less than a hold later.
    prove changes_within(held, stage.hold - 1, inputs)
  }

  (next_x, next_y) = (stopped(x + held.dx(), stage.width), stopped(y + held.dy(), stage.height))
  finds_stint(stage, frame + 1, next_x, next_y, held, least - 1, most - 1, inputs[1..])
}

// Whether a player who has been waiting for long enough can survive.
pub spec fn can_rest(stage: Stage, frame: Int, x: Int, y: Int) -> Bool {
  can_go_on(stage, frame, x, y, :wait, 0)
}

proof fn rests_throughout(stage: Stage, frame: Int, wait: Int, x: Int, y: Int) {
  require 0 <= frame < stage.frames, wait >= 0
  require every later in frame..min(frame + wait + 1, stage.frames) { can_rest(stage, later, x, y) }
  decreases wait
  claim can_go_on(stage, frame, x, y, :wait, wait)

  prove can_rest(stage, frame, x, y)

  if wait == 0 { return }

  if frame < stage.frames - 1 {
    rests_throughout(stage, frame + 1, wait - 1, x, y)
    goes_on_earlier(stage, frame, x, y, :wait, wait)
  }
}

pub proof fn resting_keeps_still(stage: Stage, frame: Int, grace: Int, x: Int, y: Int) {
  spec wait = max(grace, stage.hold)

  require 0 <= frame < stage.frames
  require every later in frame..min(frame + wait + 1, stage.frames) { can_rest(stage, later, x, y) }

  claim can_keep_still(stage, frame, grace, x, y)

  rests_throughout(stage, frame, wait, x, y)
}
