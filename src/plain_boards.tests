// The plain way to use bitboards: each spark is stamped by itself, and every frame is kept. It's
// quick enough for stages that are too large for the model in plain.tests.
import ./board { Board }
import ./motion { Flow, Motion }
import ./shape { Shadow }
import ./stage { Stage }

fn shadows_of(stage: Stage) -> List<Shadow> {
  stage.sprites.map(sprite => Shadow.new(sprite, stage.player))
}

fn draw(stage: Stage, shadows: [Shadow], frame: Int) -> Board {
  var board = stage.empty_board()
  for swarm in stage.swarms {
    shadow = shadows[swarm.sprite]
    swarm.each_spark(frame - swarm.life + 1, frame + 1, (_, spark) => {
      board.stamp(shadow.pixels, spark.position(frame - spark.born).plus(shadow.area.corner()))
    })
  }

  board
}

pub fn hit_board(stage: Stage, frame: Int) -> Board { draw(stage, shadows_of(stage), frame) }

pub fn hit_boards(stage: Stage) -> List<Board> {
  shadows = shadows_of(stage)
  List.filled_by(stage.frames, frame => draw(stage, shadows, frame))
}

// Returns each frame's safe positions going backward, or its reachable ones going forward.
pub fn every_frame(stage: Stage, hits: [Board], flow: Flow) -> List<Board> {
  motion = Motion.new(stage.speeds, stage.height)
  var boards = copy hits, opening = stage.start_board()
  if flow is :backward {
    boards.reverse()
    opening.add_area(stage.field())
  }

  opening.subtract(boards[0])
  boards[0] = opening
  for step in 1..boards.size {
    _ = motion.plain_advance(flow, boards[step - 1], edit boards[step])
  }

  if flow is :backward { boards.reverse() }
  boards
}
