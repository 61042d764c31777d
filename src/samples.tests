// Random inputs that several modules' tests share.
import random { Rng }
import ./board { Board }
import ./geometry { Area, Point }
import ./joystick { Speed }

// Lists an area's points in reading order.
pub fn points_in(area: Area) -> List<Point> {
  var points = List<Point>()
  for y in area.top..=area.bottom {
    for x in area.left..=area.right { points.push(Point { x, y }) }
  }

  points
}

pub fn points_of(board: Board) -> List<Point> {
  points_in(board.area()).filter(point => board.has(point))
}

// Half of the widths end on or beside the boundary between two words.
pub fn random_width(edit rng: Rng) -> Int {
  if rng.chance(0.5) { 64 * rng.between(1, 2) + rng.between(-1, 2) } else { rng.between(1, 140) }
}

pub fn random_board(edit rng: Rng, width: Int, height: Int) -> Board {
  density = [0.003, 0.03, 0.3, 0.95][rng.below(4)]
  var board = Board.new(width, height)
  for point in points_in(board.area()) {
    if rng.chance(density) { board.add(point) }
  }

  board
}

// Most steps are as small as a real game's, and some are larger than a small field.
pub fn random_speeds(edit rng: Rng) -> List<Speed> {
  var speeds = List<Speed>()
  for _ in 0..rng.between(1, 2) {
    longest = if rng.chance(0.2) { joystick.max_step } else { 3 }
    speeds.push(Speed { straight: rng.between(1, longest), diagonal: rng.between(0, longest) })
  }

  speeds
}
