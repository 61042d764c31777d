import random
import ./heading
import ./plain
import ./plain_boards
import ./samples { points_of, random_stage }
import ./stage_text { dot_sprite, opening }
import ./swarm { Swarm, unit }

pub fn drawn(stage: Stage, first: Int, count: Int) -> List<Board> {
  danger = Danger.new(stage)
  var painter = Painter.new(danger), boards = List.filled(count, stage.empty_board())
  for offset in 0..count by frames_at_once {
    painter.draw(first + offset, edit boards[offset..min(offset + frames_at_once, count)])
  }

  boards
}

test "any run of frames is drawn as the plain model has it" (seed: u32) {
  var rng = random.new(seed)
  stage = random_stage(edit rng)
  first = rng.below(stage.frames)
  count = rng.between(1, stage.frames - first)
  expect drawn(stage, first, count).map(board => Set.of(points_of(board)))
    == plain.hit_positions(stage)[first..first + count]
}

test "any part of any frame of a long stage matches stamping each spark by itself" (seed: u32) {
  var rng = random.new(seed)
  stage = samples.random_game(edit rng)
  danger = Danger.new(stage)
  var painter = Painter.new(danger), frame = rng.below(stage.frames)
  for _ in 0..4 {
    frame = (frame + rng.between(-90, 90)).clamp(0, stage.frames - 1)
    origin = Point { x: rng.below(stage.width), y: rng.below(stage.height) }
    var wanted = Board.new(rng.between(1, stage.width - origin.x), stage.height - origin.y)
    area = Area { ..wanted.area(), left: rng.below(wanted.width), top: rng.below(wanted.height) }
    wanted.add_area(area)
    count = min(rng.between(1, 5), min(frames_at_once, stage.frames - frame))
    var boards = List.filled(count, Board.new(wanted.width, wanted.height))
    painter.draw_part(frame, origin, area, edit boards)
    for offset in 0..boards.size {
      var expected = Board.new(wanted.width, wanted.height)
      expected.stamp(plain_boards.hit_board(stage, frame + offset), Point {
        x: -origin.x,
        y: -origin.y,
      })

      expected.intersect(wanted)
      boards[offset].intersect(wanted)
      expect boards[offset].areas() == expected.areas()
    }
  }
}

test "a shadow that's cut into several stamps is drawn whole" (x: i8, y: i8) {
  row = "#.#".repeat(70)
  var rows = List.filled(170, row[..])
  first_row = "@{row[1..]}"
  rows[0] = first_row
  stage = Stage {
    ..Stage.parse(opening(70, 40, frames: 1)),
    sprites: [Shape.parse(rows)],
    swarms: [Swarm { sprite: 0, from: ((Int(x) - 85) * unit, (Int(y) - 65) * unit) }],
  }

  expect drawn(stage, 0, 1)[0].areas() == plain_boards.hit_board(stage, 0).areas()
}

// A stage on a field that's one pixel wide and four high.
pub fn column(swarms: Str, frames: Int = 300, player: Str = "@") -> Stage {
  Stage.parse(opening(1, 4, frames, player: player) + dot_sprite + swarms)
}

test "a spark that comes back after a long time is still drawn" {
  stage = column("swarm dot\n from 0,2 angle 270 speed 100 pull 0,1")
  frames = drawn(stage, 200, 3).map(board => points_of(board).map(point => point.y))
  expect frames == [[], [2], []]
}

test "a spark beyond the edge hits the part of the player that hangs over it" {
  stage = column("swarm dot\n from 1,3", player: "@#")
  expect points_of(drawn(stage, 299, 1)[0]).map(point => point.y) == [3]
}

test "a spark that goes too far for lanes is drawn only where it is" {
  stage = column("swarm dot\n from 0,2 angle 270 speed 7400 pull 0,50")
  expect not lanes.can_hold(stage.swarms[0], 298)
  frames = drawn(stage, 0, 300)
  expect frames.count(board => not board.is_empty()) == 2 and points_of(frames[297])[0].y == 2
}

test "a spark that's fired late in the longest stage is in the right place" {
  stage = column("swarm dot\n at 999996 pull 0,1", frames: 1_000_000)
  frames = drawn(stage, 999_995, 5).map(board => points_of(board).map(point => point.y))
  expect frames == [[], [0], [0], [1], [3]]
}

test "frames that are drawn together can go past the end of any stage, in either layout" {
  frames = each(5, 64, 999_998, 999_999, 1_000_000)
  first = frames - each(1..=frames_at_once)
  stage =
    column("swarm dot\n at {frames - 4} angle 90 speed 1 count {each(1, 20)} gap 10000,0", frames)

  boards = drawn(stage, first, frames_at_once)
  for frame in first..frames {
    expect points_of(boards[frame - first]) == [Point { x: 0, y: frame - (frames - 4) }]
  }
}

test "a spark is drawn in every frame, however far off it began or has been" (seed: u32) {
  var rng = random.new(seed)
  stage = samples.random_distant_stage(edit rng)
  expect drawn(stage, 0, stage.frames).map(board => board.areas())
    == plain_boards.hit_boards(stage).map(board => board.areas())
}

// Each swarm has a hundred batches, which cross the field one after another.
test "a painter holds few sparks that are far off, wherever they wait or are thrown" (seed: u32) {
  var rng = random.new(seed)
  angle = if rng.chance(0.5) { 45 * unit * rng.below(8) } else { rng.below(360 * unit) }
  (dx, dy) = heading.velocity(2 * unit, angle)
  aimed = Swarm { sprite: 0, angle, speed: 2 * unit }
  behind = (-4 * dx, -4 * dy)
  swarms = [
    Swarm { ..aimed, count: 6400, gap: behind },
    Swarm { ..aimed, volleys: 6400, drift: behind },
    Swarm { ..aimed, count: 6400, gap: behind, pull: (dx.sign(), dy.sign()) },
    Swarm { ..aimed, volleys: 6400, every: 4, pull: (-dx.sign(), -dy.sign()) },
  ]

  stage = Stage { ..column("", frames: 70_000), swarms: [swarms[rng.below(swarms.size)]] }
  danger = Danger.new(stage)
  var painter = Painter.new(danger)
  for _ in 0..10 {
    _ = painter.hit_board(rng.below(stage.frames))
    expect painter.batches.size <= 10
  }
}
