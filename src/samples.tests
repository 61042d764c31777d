// Random inputs that several modules' tests share.
import random { Rng }
import ./board { Board }
import ./geometry { Area, Point }
import ./joystick { Speed }
import ./shape { Shape }

// Lists an area's points in reading order.
pub fn points_in(area: Area) -> List<Point> {
  var points = List<Point>()
  for y in area.top..=area.bottom {
    for x in area.left..=area.right { points.push(Point { x, y }) }
  }

  points
}

pub fn points_of(board: Board) -> List<Point> {
  points_in(board.area()).filter(point => board.has(point))
}

// Half of the widths end on or beside the boundary between two words.
pub fn random_width(edit rng: Rng) -> Int {
  if rng.chance(0.5) { 64 * rng.between(1, 2) + rng.between(-1, 2) } else { rng.between(1, 140) }
}

pub fn random_board(edit rng: Rng, width: Int, height: Int) -> Board {
  density = [0.003, 0.03, 0.3, 0.95][rng.below(4)]
  var board = Board.new(width, height)
  for point in points_in(board.area()) {
    if rng.chance(density) { board.add(point) }
  }

  board
}

// Most steps are as small as a real game's, and some are larger than a small field.
pub fn random_speeds(edit rng: Rng) -> List<Speed> {
  var speeds = List<Speed>()
  for _ in 0..rng.between(1, 2) {
    longest = if rng.chance(0.2) { joystick.max_step } else { 3 }
    speeds.push(Speed { straight: rng.between(1, longest), diagonal: rng.between(0, longest) })
  }

  speeds
}

// A few are wider than a word. The anchor can be anywhere, and needn't be solid.
pub fn random_drawing(edit rng: Rng) -> List<Text> {
  width = if rng.chance(0.1) { rng.between(60, 70) } else { rng.between(1, 4) }
  height = if width > 4 { 1 } else { rng.between(1, 3) }
  var symbols = List.filled(width * height, ".")
  for edit symbol in symbols {
    if rng.chance(if width > 4 { 0.05 } else { 0.5 }) { symbol = "#" }
  }

  symbols[rng.below(symbols.size)] = "#"
  anchor = rng.below(symbols.size)
  symbols[anchor] = if symbols[anchor] == "#" { "@" } else { "+" }
  List.filled_by(height, y => symbols[y * width..(y + 1) * width].join(""))
}

pub fn random_shape(edit rng: Rng) -> Shape {
  rows = random_drawing(edit rng)
  Shape.parse(rows.map(row => row[..])) catch problem { panic("{problem.message}") }
}

// Lists a shape's solid pixels, measured from its anchor.
pub fn pixels_of(shape: Shape) -> List<Point> {
  points_in(shape.area).filter(offset => shape.covers(offset))
}
