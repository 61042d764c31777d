// What follows from the rules of the game alone.
part of rules

pub spec fn is_safe_after(stage: Stage, frame: Int, x: Int, y: Int, input: Input) -> Bool {
  is_legal(stage.speeds, input)
    and is_safe(
      stage,
      frame + 1,
      stopped(x + input.dx(), stage.width),
      stopped(y + input.dy(), stage.height),
    )
}

pub proof fn safe_is_unhit(stage: Stage, frame: Int, x: Int, y: Int) {
  about is_safe(stage, frame, x, y)
  claim if is_safe(stage, frame, x, y) { is_unhit(stage, frame, x, y) and frame < stage.frames }
}

// These two say why working backward finds the safe positions.
pub proof fn safe_at_the_end(stage: Stage, x: Int, y: Int) {
  claim is_safe(stage, stage.frames - 1, x, y) == is_unhit(stage, stage.frames - 1, x, y)
}

pub proof fn safe_before_the_end(stage: Stage, frame: Int, x: Int, y: Int) {
  require 0 <= frame < stage.frames - 1
  claim is_safe(stage, frame, x, y)
    == (is_unhit(stage, frame, x, y)
      and any input: Input { is_safe_after(stage, frame, x, y, input) })

  prove every input: Input {
    if is_unhit(stage, frame, x, y) and is_safe_after(stage, frame, x, y, input) {
      is_safe(stage, frame, x, y)
    }
  } by {
    safe_by_first(stage, frame, x, y, input)
  }
}

pub proof fn safe_by(stage: Stage, frame: Int, x: Int, y: Int, inputs: [Input]) {
  require 0 <= frame, survives(stage, frame, x, y, inputs)
  claim is_safe(stage, frame, x, y)
}

proof fn safe_by_first(stage: Stage, frame: Int, x: Int, y: Int, first: Input) {
  require 0 <= frame, is_unhit(stage, frame, x, y), is_safe_after(stage, frame, x, y, first)
  claim is_safe(stage, frame, x, y)

  (next_x, next_y) = (stopped(x + first.dx(), stage.width), stopped(y + first.dy(), stage.height))
  prove every rest: List<Input> {
    if survives(stage, frame + 1, next_x, next_y, rest) { is_safe(stage, frame, x, y) }
  } by {
    prove ([first] + rest)[1..] == rest
  }
}

pub proof fn safe_throughout(stage: Stage, frame: Int, grace: Int, x: Int, y: Int) {
  require 0 <= frame < stage.frames, grace >= 0
  require every later in frame..min(frame + grace + 1, stage.frames) { is_safe(stage, later, x, y) }
  decreases grace
  claim can_keep_still(stage, frame, grace, x, y)

  if grace == 0 or frame == stage.frames - 1 { return }

  safe_throughout(stage, frame + 1, grace - 1, x, y)
  prove every rest: List<Input> {
    waits = every index in 0..min(grace - 1, rest.size) { rest[index] is :wait }
    if survives(stage, frame + 1, x, y, rest) and waits {
      can_keep_still(stage, frame, grace, x, y)
    }
  } by {
    prove ([Input.wait] + rest)[1..] == rest
  }
}

// Whatever inputs get the larger player through get the smaller one through too.
pub proof fn larger_is_never_safer(small: Stage, large: Stage, frame: Int, x: Int, y: Int) {
  require has_larger_player(small, large), 0 <= frame, is_safe(large, frame, x, y)
  claim is_safe(small, frame, x, y)

  prove every inputs: List<Input> {
    if survives(large, frame, x, y, inputs) { is_safe(small, frame, x, y) }
  } by {
    smaller_survives(small, large, frame, x, y, inputs)
  }
}

proof fn smaller_survives(small: Stage, large: Stage, frame: Int, x: Int, y: Int, inputs: [Input]) {
  require has_larger_player(small, large), survives(large, frame, x, y, inputs)
  decreases inputs.size
  claim survives(small, frame, x, y, inputs)

  larger_is_hit_too(small, large, frame, x, y)
  if inputs.size > 0 {
    smaller_survives(
      small,
      large,
      frame + 1,
      stopped(x + inputs[0].dx(), small.width),
      stopped(y + inputs[0].dy(), small.height),
      inputs[1..],
    )
  }
}

proof fn larger_is_hit_too(small: Stage, large: Stage, frame: Int, x: Int, y: Int) {
  require has_larger_player(small, large)
  claim if is_hit(small, frame, x, y) { is_hit(large, frame, x, y) }
}
