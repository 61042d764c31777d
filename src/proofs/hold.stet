// Why a game obeys the hold exactly if it can be cut into stints.
part of rules

// Like `obeys`, for a player who has been giving `held`, and has to for `owed` more frames.
spec fn obeys_after(hold: Int, held: Input, owed: Int, inputs: [Input]) -> Bool {
  opaque
  (every index in 0..min(owed, inputs.size) { inputs[index] == held })
    and every begun in 0..inputs.size {
      every later in begun..min(begun + hold, inputs.size) {
        before = if begun == 0 { held } else { inputs[begun - 1] }
        if before != inputs[begun] { inputs[later] == inputs[begun] }
      }
    }
}

// Whether such a player can survive.
pub spec fn can_go_on(stage: Stage, frame: Int, x: Int, y: Int, held: Input, owed: Int) -> Bool {
  opaque
  any inputs: List<Input> {
    survives(stage, frame, x, y, inputs) and obeys_after(stage.hold, held, owed, inputs)
  }
}

// Whether a player can keep an input for `least` to `most` frames, or to the end, and then be safe.
pub spec fn can_keep(
  stage: Stage,
  frame: Int,
  x: Int,
  y: Int,
  held: Input,
  least: Int,
  most: Int,
) -> Bool {
  decreases most
  claim if result { is_unhit(stage, frame, x, y) }

  if (least <= 0 or frame == stage.frames - 1) and is_safe(stage, frame, x, y) { return true }

  (next_x, next_y) = (stopped(x + held.dx(), stage.width), stopped(y + held.dy(), stage.height))
  most > 0
    and frame < stage.frames - 1
    and is_unhit(stage, frame, x, y)
    and can_keep(stage, frame + 1, next_x, next_y, held, least - 1, most - 1)
}

pub spec fn has_safe_stint(stage: Stage, frame: Int, x: Int, y: Int, input: Input) -> Bool {
  is_legal(stage.speeds, input)
    and can_keep(stage, frame, x, y, input, stage.hold, stage.longest_stint())
}

pub proof fn safe_by_stints(stage: Stage, frame: Int, x: Int, y: Int) {
  require 0 <= frame < stage.frames - 1
  claim is_safe(stage, frame, x, y)
    == any input: Input { has_safe_stint(stage, frame, x, y, input) }

  prove every input: Input {
    if has_safe_stint(stage, frame, x, y, input) { is_safe(stage, frame, x, y) }
  } by {
    keeping_goes_on(stage, frame, x, y, input, stage.hold, stage.longest_stint())
    whole_hold_is_safe(stage, frame, x, y, input)
  }

  prove every inputs: List<Input> {
    if survives(stage, frame, x, y, inputs) and obeys(stage.hold, inputs) {
      has_safe_stint(stage, frame, x, y, inputs[0])
    }
  } by {
    begins_first_input(stage.hold, inputs)
    finds_stint(stage, frame, x, y, inputs[0], stage.hold, stage.longest_stint(), inputs)
  }
}

proof fn begins_first_input(hold: Int, inputs: [Input]) {
  require inputs.size > 0, obeys(hold, inputs)
  claim obeys_after(hold, inputs[0], hold, inputs)
}

proof fn owes_whole_hold(hold: Int, held: Input, owed: Int, inputs: [Input]) {
  require 1 <= hold <= owed, obeys_after(hold, held, owed, inputs)
  claim obeys(hold, inputs) and every index in 0..min(owed, inputs.size) { inputs[index] == held }
}

proof fn owes_one_less(hold: Int, held: Input, owed: Int, inputs: [Input]) {
  require inputs.size > 0, inputs[0] == held

  spec rest = inputs[1..]
  claim obeys_after(hold, held, owed, inputs) == obeys_after(hold, held, owed - 1, rest)

  prove every index in 1..inputs.size { inputs[index] == rest[index - 1] }
  prove if obeys_after(hold, held, owed, inputs) { obeys_after(hold, held, owed - 1, rest) }
}

proof fn whole_hold_is_safe(stage: Stage, frame: Int, x: Int, y: Int, held: Input) {
  require can_go_on(stage, frame, x, y, held, stage.hold)
  claim is_safe(stage, frame, x, y)

  prove every inputs: List<Input> {
    if obeys_after(stage.hold, held, stage.hold, inputs) { obeys(stage.hold, inputs) }
  } by {
    owes_whole_hold(stage.hold, held, stage.hold, inputs)
  }
}

pub proof fn safe_goes_on(stage: Stage, frame: Int, x: Int, y: Int, held: Input, owed: Int) {
  require is_safe(stage, frame, x, y), owed <= 0 or frame == stage.frames - 1
  claim can_go_on(stage, frame, x, y, held, owed)

  prove every inputs: List<Input> {
    if obeys(stage.hold, inputs) and min(owed, inputs.size) <= 0 {
      obeys_after(stage.hold, held, owed, inputs)
    }
  }
}

proof fn goes_on_earlier(stage: Stage, frame: Int, x: Int, y: Int, held: Input, owed: Int) {
  spec (next_x, next_y) =
    (stopped(x + held.dx(), stage.width), stopped(y + held.dy(), stage.height))

  require 0 <= frame, is_unhit(stage, frame, x, y), is_legal(stage.speeds, held)
  require can_go_on(stage, frame + 1, next_x, next_y, held, owed - 1)

  claim can_go_on(stage, frame, x, y, held, owed)

  prove every rest: List<Input> {
    if survives(stage, frame + 1, next_x, next_y, rest)
        and obeys_after(stage.hold, held, owed - 1, rest) {
      can_go_on(stage, frame, x, y, held, owed)
    }
  } by {
    prove ([held] + rest)[1..] == rest
    owes_one_less(stage.hold, held, owed, [held] + rest)
    goes_on_by(stage, frame, x, y, held, owed, [held] + rest)
  }
}

proof fn goes_on_by(
  stage: Stage,
  frame: Int,
  x: Int,
  y: Int,
  held: Input,
  owed: Int,
  inputs: [Input],
) {
  require 0 <= frame,
    survives(stage, frame, x, y, inputs),
    obeys_after(stage.hold, held, owed, inputs)
  claim can_go_on(stage, frame, x, y, held, owed)
}

pub proof fn keeping_goes_on(
  stage: Stage,
  frame: Int,
  x: Int,
  y: Int,
  held: Input,
  least: Int,
  most: Int,
) {
  require 0 <= frame, is_legal(stage.speeds, held), can_keep(stage, frame, x, y, held, least, most)
  decreases most
  claim can_go_on(stage, frame, x, y, held, least)

  if (least <= 0 or frame == stage.frames - 1) and is_safe(stage, frame, x, y) {
    safe_goes_on(stage, frame, x, y, held, least)
    return
  }

  (next_x, next_y) = (stopped(x + held.dx(), stage.width), stopped(y + held.dy(), stage.height))
  keeping_goes_on(stage, frame + 1, next_x, next_y, held, least - 1, most - 1)
  goes_on_earlier(stage, frame, x, y, held, least)
}

spec fn changes_within(held: Input, most: Int, inputs: [Input]) -> Bool {
  any index in 0..min(most + 1, inputs.size) { inputs[index] != held }
}

// Once nothing is owed, a stint can end, unless the input changes less than a hold later.
proof fn ends_or_changes_soon(hold: Int, held: Input, owed: Int, inputs: [Input]) {
  require obeys_after(hold, held, owed, inputs), not obeys(hold, inputs)
  claim inputs.size > 0 and inputs[0] == held and changes_within(held, hold - 1, inputs)
}

proof fn finds_stint(
  stage: Stage,
  frame: Int,
  x: Int,
  y: Int,
  held: Input,
  least: Int,
  most: Int,
  inputs: [Input],
) {
  require 0 <= frame,
    survives(stage, frame, x, y, inputs),
    obeys_after(stage.hold, held, least, inputs)
  require most == least + stage.hold - 1, least >= 0 or changes_within(held, most, inputs)
  decreases inputs.size
  claim can_keep(stage, frame, x, y, held, least, most)

  if least <= 0 or inputs.size == 0 {
    if obeys(stage.hold, inputs) {
      safe_by(stage, frame, x, y, inputs)
      return
    }

    ends_or_changes_soon(stage.hold, held, least, inputs)
    prove every index in 1..inputs.size { inputs[index] == inputs[1..][index - 1] }
    prove changes_within(held, most - 1, inputs[1..])
  }

  prove inputs[0] == held by { unfold obeys_after(stage.hold, held, least, inputs) }
  owes_one_less(stage.hold, held, least, inputs)
  (next_x, next_y) = (stopped(x + held.dx(), stage.width), stopped(y + held.dy(), stage.height))
  finds_stint(stage, frame + 1, next_x, next_y, held, least - 1, most - 1, inputs[1..])
}

// Whether a player who has been waiting for long enough can survive.
pub spec fn can_rest(stage: Stage, frame: Int, x: Int, y: Int) -> Bool {
  can_go_on(stage, frame, x, y, :wait, 0)
}

proof fn rests_throughout(stage: Stage, frame: Int, wait: Int, x: Int, y: Int) {
  require 0 <= frame < stage.frames, wait >= 0
  require every later in frame..min(frame + wait + 1, stage.frames) { can_rest(stage, later, x, y) }
  decreases wait
  claim can_go_on(stage, frame, x, y, :wait, wait)

  prove can_rest(stage, frame, x, y)

  if wait == 0 { return }

  prove is_unhit(stage, frame, x, y) by { unfold can_go_on(stage, frame, x, y, :wait, 0) }
  if frame == stage.frames - 1 {
    safe_at_the_end(stage, x, y)
    safe_goes_on(stage, frame, x, y, :wait, wait)
  } else {
    rests_throughout(stage, frame + 1, wait - 1, x, y)
    goes_on_earlier(stage, frame, x, y, :wait, wait)
  }
}

pub proof fn resting_keeps_still(stage: Stage, frame: Int, grace: Int, x: Int, y: Int) {
  spec wait = max(grace, stage.hold)

  require 0 <= frame < stage.frames
  require every later in frame..min(frame + wait + 1, stage.frames) { can_rest(stage, later, x, y) }

  claim can_keep_still(stage, frame, grace, x, y)

  rests_throughout(stage, frame, wait, x, y)
  prove every inputs: List<Input> {
    if survives(stage, frame, x, y, inputs) and obeys_after(stage.hold, :wait, wait, inputs) {
      can_keep_still(stage, frame, grace, x, y)
    }
  } by {
    owes_whole_hold(stage.hold, :wait, wait, inputs)
  }
}
