import random
import ./samples { points_in, points_of, random_board, random_width }

expect column_mask(0, 1, 2) == 0b110
expect column_mask(1, 28, 33) == 0b11
expect column_mask(1, 0, 200) == u32.max_value()
expect column_mask(2, 0, 63) == 0

test "an area may cross several strips" {
  area = Area { left: 60, top: 1, right: 129, bottom: 2 }
  var board = Board.new(130, 4)
  expect board.is_empty()
  board.add_area(area)
  expect points_of(board) == points_in(area) and board.count() == 140 and not board.is_empty()
  board.clear()
  expect board.count() == 0
}

test "boards invert, intersect and subtract as sets do" (seed: u32) {
  var rng = random.new(seed)
  first = random_board(edit rng, random_width(edit rng), rng.between(1, 9))
  second = random_board(edit rng, first.width, first.height)
  var both = copy first, only_first = copy first
  var others = copy first
  others.invert()
  expect points_of(others) == points_in(first.area()).filter(point => not first.has(point))
  expect others.count() + first.count() == first.width * first.height
  both.intersect(second)
  only_first.subtract(second)
  expect points_of(both) == points_of(first).filter(point => second.has(point))
  expect points_of(only_first) == points_of(first).filter(point => not second.has(point))
}

test "a stamp adds exactly the pixels that land on the board" (seed: u32) {
  var rng = random.new(seed)
  before = random_board(edit rng, random_width(edit rng), rng.between(1, 9))
  image = random_board(edit rng, random_width(edit rng), rng.between(1, 9))
  corner = Point { x: rng.between(-image.width, before.width), y: rng.between(-9, 9) }
  expected = points_in(before.area()).filter(point => {
    before.has(point) or image.has(Point { x: point.x - corner.x, y: point.y - corner.y })
  })

  var after = copy before
  after.stamp(image, corner)
  expect points_of(after) == expected
  expect after.count() == expected.size  // No bit was set beyond the right edge.
}

test "rows with the same ends are merged into one area" {
  areas: List<Area> = [
    Area { left: 0, top: 0, right: 1, bottom: 1 },
    Area { left: 60, top: 0, right: 127, bottom: 2 },
    Area { left: 0, top: 3, right: 1, bottom: 3 },
  ]

  var board = Board.new(128, 4)
  for area in areas { board.add_area(area) }
  expect board.areas() == areas
}

test "the areas cover each set pixel once, and no other" (seed: u32) {
  var rng = random.new(seed)
  board = random_board(edit rng, random_width(edit rng), rng.between(1, 9))
  covered = board.areas().flat_map(area => points_in(area))
  expect covered.sorted_by(point => (point.y, point.x)) == points_of(board)
}

test "the nearest pixel is the first of those at the least distance" (seed: u32) {
  var rng = random.new(seed)
  board = random_board(edit rng, random_width(edit rng), rng.between(1, 9))
  target = Point { x: rng.below(board.width), y: rng.below(board.height) }
  expect board.nearest(target)
    == points_of(board).min_by(at => (at.x - target.x).pow(2) + (at.y - target.y).pow(2))
}

test "the bounds touch the outermost pixels" (seed: u32) {
  var rng = random.new(seed)
  board = random_board(edit rng, random_width(edit rng), rng.between(1, 9))
  xs = points_of(board).map(point => point.x)
  ys = points_of(board).map(point => point.y)
  bounds = board.bounds()
  expect (bounds?.left, bounds?.right) == (xs.min(), xs.max())
  expect (bounds?.top, bounds?.bottom) == (ys.min(), ys.max())
}
