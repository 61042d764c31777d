import random
import ./plain
import ./samples { points_of, random_stage }

fn drawn(stage: Stage, first: Int, count: Int) -> List<Board> {
  var used = Board.new(stage.width, stage.height)
  used.add_area(stage.field())  // Whatever the boards held has to be overwritten.
  var boards = List.filled(count, used)
  Danger.new(stage, stage.player).draw(first, edit boards)
  boards
}

test "any run of frames matches the plain model" (seed: u32) {
  var rng = random.new(seed)
  stage = random_stage(edit rng)
  first = rng.below(stage.frames)
  count = rng.between(1, stage.frames - first)
  expect drawn(stage, first, count).map(board => Set.of(points_of(board)))
    == plain.hit_positions(stage)[first..first + count]
}

const column = "field 1 4\nframes 300\njoystick 1\nstart 0,0\nsprite dot\n @\n"

test "a spark that comes back after a long time is still drawn" {
  stage = Stage.parse(column + "player\n @\nswarm dot\n from 0,2 angle 270 speed 100 pull 0,1")
  frames = drawn(stage, 200, 3).map(board => points_of(board).map(point => point.y))
  expect frames == [[], [2], []]
}

test "a spark beyond the edge hits the part of the player that hangs over it" {
  stage = Stage.parse(column + "player\n @#\nswarm dot\n from 1,3")
  expect points_of(drawn(stage, 299, 1)[0]).map(point => point.y) == [3]
}
