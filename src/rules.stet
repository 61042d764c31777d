// The rules of the game, as README.md gives them. The solver and the referee are proved against
// these, and none of this is compiled. A position is an x and a y, since a proof's numbers needn't
// fit in a Point.
part proofs/hold, proofs/rules

import ./hand { Hand }
import ./joystick { Input, is_legal, stopped }
import ./shape { Shape }
import ./stage { Stage }
import ./swarm { Swarm }

// Whether the shapes share a pixel, when the sprite's anchor is dx,dy from the player's.
pub spec fn touches(player: Shape, sprite: Shape, dx: Int, dy: Int) -> Bool {
  opaque

  claim if result {
    player.area.left - sprite.area.right <= dx <= player.area.right - sprite.area.left
      and player.area.top - sprite.area.bottom <= dy <= player.area.bottom - sprite.area.top
  }

  any x: Int {
    any y: Int { player.is_solid(x, y) and sprite.is_solid(x - dx, y - dy) }
  }
}

// A spark hits if it's burning, and shares a pixel with the player.
pub spec fn spark_hits(
  stage: Stage,
  swarm: Swarm,
  number: Int,
  frame: Int,
  x: Int,
  y: Int,
) -> Bool {
  age = frame - swarm.birth(number)
  0 <= number < swarm.size()
    and 0 <= age < swarm.life
    and swarm.sprite < stage.sprites.size
    and touches(
      stage.player,
      stage.sprites[swarm.sprite],
      swarm.course_x(number).pixel(age) - x,
      swarm.course_y(number).pixel(age) - y,
    )
}

pub spec fn swarm_hits(stage: Stage, swarm: Swarm, frame: Int, x: Int, y: Int) -> Bool {
  any number in 0..swarm.size() { spark_hits(stage, swarm, number, frame, x, y) }
}

pub spec fn is_hit(stage: Stage, frame: Int, x: Int, y: Int) -> Bool {
  opaque
  any swarm in stage.swarms { swarm_hits(stage, swarm, frame, x, y) }
}

pub spec fn is_unhit(stage: Stage, frame: Int, x: Int, y: Int) -> Bool {
  0 <= x < stage.width and 0 <= y < stage.height and not is_hit(stage, frame, x, y)
}

// Whether these inputs are legal, and take a player from x,y to the last frame without a hit.
pub spec fn survives(stage: Stage, frame: Int, x: Int, y: Int, inputs: [Input]) -> Bool {
  decreases inputs.size
  claim if result { frame + inputs.size == stage.frames - 1 }

  if not is_unhit(stage, frame, x, y) { return false }
  if inputs.size == 0 { return frame == stage.frames - 1 }

  next_x = stopped(x + inputs[0].dx(), stage.width)
  next_y = stopped(y + inputs[0].dy(), stage.height)
  is_legal(stage.speeds, inputs[0]) and survives(stage, frame + 1, next_x, next_y, inputs[1..])
}

// Whether each input, once begun, is kept for `hold` frames, or to the end.
pub spec fn obeys(hold: Int, inputs: [Input]) -> Bool {
  opaque
  every begun in 0..inputs.size {
    every later in begun..min(begun + hold, inputs.size) {
      if begun == 0 or inputs[begun - 1] != inputs[begun] { inputs[later] == inputs[begun] }
    }
  }
}

// Whether a player who begins an input at x,y can survive.
pub spec fn is_safe(stage: Stage, frame: Int, x: Int, y: Int) -> Bool {
  opaque
  any inputs: List<Input> {
    survives(stage, frame, x, y, inputs) and obeys(stage.hold, inputs)
  }
}

// Whether a player can wait for `grace` frames, or until the end if that's sooner, and survive.
pub spec fn can_keep_still(stage: Stage, frame: Int, grace: Int, x: Int, y: Int) -> Bool {
  opaque
  any inputs: List<Input> {
    survives(stage, frame, x, y, inputs)
      and obeys(stage.hold, inputs)
      and every index in 0..min(grace, inputs.size) { inputs[index] is :wait }
  }
}

pub spec fn is_fair(stage: Stage) -> Bool {
  every x: Int {
    every y: Int {
      if stage.is_start(x, y) { is_safe(stage, 0, x, y) }
    }
  }
}

// Whether two stages differ only in that the second's player has more solid pixels, or the same.
pub spec fn has_larger_player(small: Stage, large: Stage) -> Bool {
  large == Stage { ..small, player: large.player } and every x: Int {
    every y: Int {
      if small.player.is_solid(x, y) { large.player.is_solid(x, y) }
    }
  }
}

// The same, but the second's hold may be longer too.
pub spec fn is_harder(easy: Stage, hard: Stage) -> Bool {
  easy.hold <= hard.hold and has_larger_player(Stage { ..easy, hold: hard.hold }, hard)
}
