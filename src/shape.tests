import random
import ./samples { pixels_of, points_of, random_shape }

test "a shape's pixels are measured from its anchor" {
  expect pixels_of(Shape.parse(["#..", ".@#"])).map(pixel => "{pixel}") == ["-1,-1", "0,0", "1,0"]
  expect pixels_of(Shape.parse(["+", "#"])) == [Point { x: 0, y: 1 }]
  expect not Shape.parse(["@"]).covers(Point { x: 1, y: 0 })
}

test "a bad drawing is refused" {
  expect Shape.parse(["@#", "#"]) fails :ragged
  expect Shape.parse(["@ #"]) fails :unknown_symbol
  expect Shape.parse(["##"]) fails :not_one_anchor
  expect Shape.parse(["@+"]) fails :not_one_anchor
  expect Shape.parse([]) fails :not_one_anchor
  expect Shape.parse([".+."]) fails :nothing_solid
  expect Shape.parse(["@" + "#".repeat(max_side)]) fails :too_large
  expect Shape.parse(["@" + "#".repeat(max_side - 1)]).area.width() == max_side

  var column = List.filled(max_side, "#"[..])
  column[0] = "@"
  expect Shape.parse(column).area.height() == max_side
  column.push("#")
  expect Shape.parse(column) fails :too_large
}

test "a shadow has exactly the anchors from which the player overlaps the sprite" (seed: u32) {
  var rng = random.new(seed), expected = Set<Point>()
  sprite = random_shape(edit rng)
  player = random_shape(edit rng)
  for lit in pixels_of(sprite) {
    for part in pixels_of(player) { expected.add(lit.minus(part)) }
  }

  shadow = Shadow.new(sprite, player)
  expect Set.of(points_of(shadow.pixels).map(point => point.plus(shadow.area.corner()))) == expected
}
