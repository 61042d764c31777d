// The plain way to use bitboards: each spark is stamped by itself, and every frame is kept. It's
// quick enough for stages that are too large for the model in plain.tests.
import ./board { Board }
import ./shape { Shadow }
import ./stage { Stage }

fn shadows_of(stage: Stage) -> List<Shadow> {
  stage.sprites.map(sprite => Shadow.new(sprite, stage.player))
}

fn draw(stage: Stage, shadows: [Shadow], frame: Int) -> Board {
  var board = stage.empty_board()
  for swarm in stage.swarms {
    shadow = shadows[swarm.sprite]
    swarm.each_spark(frame - swarm.life + 1, frame + 1, spark => {
      board.stamp(shadow.pixels, spark.position(frame - spark.born).plus(shadow.area.corner()))
    })
  }

  board
}

pub fn hit_board(stage: Stage, frame: Int) -> Board { draw(stage, shadows_of(stage), frame) }
