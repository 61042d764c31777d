// What follows from the rules of the game alone.
part of rules

pub spec fn is_safe_after(stage: Stage, frame: Int, x: Int, y: Int, input: Input) -> Bool {
  is_legal(stage.speeds, input)
    and is_safe(
      stage,
      frame + 1,
      stopped(x + input.dx(), stage.width),
      stopped(y + input.dy(), stage.height),
    )
}

pub proof fn safe_is_unhit(stage: Stage, frame: Int, x: Int, y: Int) {
  about is_safe(stage, frame, x, y)
  claim if is_safe(stage, frame, x, y) { is_unhit(stage, frame, x, y) and frame < stage.frames }
}

// These two say why working backward finds the safe positions, if there's no hold.
pub proof fn safe_at_the_end(stage: Stage, x: Int, y: Int) {
  claim is_safe(stage, stage.frames - 1, x, y) == is_unhit(stage, stage.frames - 1, x, y)
}

pub proof fn safe_before_the_end(stage: Stage, frame: Int, x: Int, y: Int) {
  require 0 <= frame < stage.frames - 1, stage.hold == 1
  claim is_safe(stage, frame, x, y)
    == (is_unhit(stage, frame, x, y)
      and any input: Input { is_safe_after(stage, frame, x, y, input) })

  prove every input: Input {
    if is_unhit(stage, frame, x, y) and is_safe_after(stage, frame, x, y, input) {
      is_safe(stage, frame, x, y)
    }
  } by {
    safe_by_first(stage, frame, x, y, input)
  }
}

proof fn safe_by_first(stage: Stage, frame: Int, x: Int, y: Int, first: Input) {
  require 0 <= frame, is_unhit(stage, frame, x, y), is_safe_after(stage, frame, x, y, first)
  require stage.hold == 1
  claim is_safe(stage, frame, x, y)

  (next_x, next_y) = (stopped(x + first.dx(), stage.width), stopped(y + first.dy(), stage.height))
  prove every rest: List<Input> {
    if survives(stage, frame + 1, next_x, next_y, rest) { is_safe(stage, frame, x, y) }
  } by {
    prove ([first] + rest)[1..] == rest
  }
}

// Whatever inputs get through the harder stage get through the easier one too.
pub proof fn harder_is_never_safer(easy: Stage, hard: Stage, frame: Int, x: Int, y: Int) {
  require is_harder(easy, hard), 0 <= frame, is_safe(hard, frame, x, y)
  claim is_safe(easy, frame, x, y)

  prove every inputs: List<Input> {
    if survives(hard, frame, x, y, inputs) and obeys(hard.hold, inputs) {
      is_safe(easy, frame, x, y)
    }
  } by {
    easier_survives(easy, hard, frame, x, y, inputs)
  }
}

pub proof fn easier_survives(
  easy: Stage,
  hard: Stage,
  frame: Int,
  x: Int,
  y: Int,
  inputs: [Input],
) {
  require is_harder(easy, hard), survives(hard, frame, x, y, inputs)
  decreases inputs.size
  claim survives(easy, frame, x, y, inputs)

  harder_is_hit_too(easy, hard, frame, x, y)
  if inputs.size > 0 {
    easier_survives(
      easy,
      hard,
      frame + 1,
      stopped(x + inputs[0].dx(), easy.width),
      stopped(y + inputs[0].dy(), easy.height),
      inputs[1..],
    )
  }
}

proof fn harder_is_hit_too(easy: Stage, hard: Stage, frame: Int, x: Int, y: Int) {
  require is_harder(easy, hard)
  claim if is_hit(easy, frame, x, y) { is_hit(hard, frame, x, y) }
}

pub proof fn raising_is_harder(
  written: Stage,
  lower: Hand,
  higher: Hand,
  easy: Stage,
  hard: Stage,
) {
  require lower.is_within(higher), easy.is_for(written, lower), hard.is_for(written, higher)
  claim is_harder(easy, hard)
}
