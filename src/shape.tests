import random
import ./samples { pixels_of, points_in, points_of, random_shape }

test "a shape's pixels are measured from its anchor" {
  expect pixels_of(Shape.parse(["#..", ".@#"])).map(pixel => "{pixel}") == ["-1,-1", "0,0", "1,0"]
  expect pixels_of(Shape.parse(["+", "#"])) == [Point { x: 0, y: 1 }]
  expect not Shape.parse(["@"]).covers(Point { x: 1, y: 0 })
}

test "a bad drawing is refused" {
  expect Shape.parse(["@#", "#"]) fails :ragged
  expect Shape.parse(["@ #"]) fails :unknown_symbol
  expect Shape.parse(["##"]) fails :not_one_anchor
  expect Shape.parse(["@+"]) fails :not_one_anchor
  expect Shape.parse([]) fails :not_one_anchor
  expect Shape.parse([".+."]) fails :nothing_solid
  expect Shape.parse(["@" + "#".repeat(max_side)]) fails :too_large
  expect Shape.parse(["@" + "#".repeat(max_side - 1)]).area.width() == max_side

  var column = List.filled(max_side, "#"[..])
  column[0] = "@"
  expect Shape.parse(column).area.height() == max_side
  column.push("#")
  expect Shape.parse(column) fails :too_large
}

test "a shadow has exactly the anchors from which the player overlaps the sprite" (seed: u32) {
  var rng = random.new(seed), expected = Set<Point>()
  sprite = random_shape(edit rng)
  player = random_shape(edit rng)
  for lit in pixels_of(sprite) {
    for part in pixels_of(player) { expected.add(lit.minus(part)) }
  }

  shadow = Shadow.new(sprite, player)
  expect Set.of(points_of(shadow.pixels).map(point => point.plus(shadow.area.corner()))) == expected
}

test "a margin adds each pixel that's within it of a solid one, along both axes" (seed: u32) {
  var rng = random.new(seed)
  drawn = random_shape(edit rng)
  margin = rng.between(0, 9)
  around = points_in(Area { left: -margin, top: -margin, right: margin, bottom: margin })
  expected = pixels_of(drawn).flat_map(pixel => around.map(offset => pixel.plus(offset)))
  expect Set.of(pixels_of(drawn.widened(margin))) == Set.of(expected)
}

test "the widest drawing can have the widest margin" {
  widened = Shape.parse(["@" + "#".repeat(max_side - 1)]).widened(63)
  expect widened.area == Area { left: -63, top: -63, right: 4158, bottom: 63 }
  expect not widened.solid.has(false)
}
