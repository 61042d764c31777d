// The hitbox of the player or of a spark.
import ./board { Board }
import ./geometry { Area, Point, max_side }

// `area` bounds the shape, and is measured from its anchor. `solid` has its pixels in reading
// order.
pub type Shape { pub readonly area: Area, solid: List<Bool> }
  where -max_side < area.left <= 0 <= area.right < max_side,
    -max_side < area.top <= 0 <= area.bottom < max_side,
    solid.size == area.width() * area.height()

pub table DrawingProblem | message: Str {
  too_large              | "a drawing can be at most 4096 pixels wide and high"
  ragged                 | "all the rows of a drawing have to be the same length"
  unknown_symbol         | "a drawing can only have the symbols # . @ and +"
  not_one_anchor         | "a drawing needs exactly one anchor, which is @ if it's solid and + if it isn't"
  nothing_solid          | "a drawing needs at least one solid pixel"
}

// Reads a drawing. The anchor has to be drawn, because one that defaulted to the middle would move
// when a designer made the shape larger on one side.
pub fn Shape.parse(rows: [Str]) -> Shape {
  var solid = List<Bool>(), anchors = List<Point>()
  for y, row in rows {
    if y >= max_side or row.size > max_side { fail DrawingProblem.too_large }
    for x, symbol in row.bytes {
      if symbol is not '#' | '.' | '@' | '+' { fail DrawingProblem.unknown_symbol }
      if symbol is '@' | '+' { anchors.push(Point { x, y }) }
      solid.push(symbol is '#' | '@')
    }

    if row.size != rows[0].size { fail DrawingProblem.ragged }
  }

  [anchor] = anchors else fail DrawingProblem.not_one_anchor
  if not solid.has(true) { fail DrawingProblem.nothing_solid }
  area = Area {
    left: -anchor.x,
    top: -anchor.y,
    right: rows[0].size - 1 - anchor.x,
    bottom: rows.size - 1 - anchor.y,
  }

  Shape { area, solid }
}

pub fn Shape.dot() -> Shape { Shape { area: Area.of_size(1, 1), solid: [true] } }

pub spec fn Shape.is_solid(self, x: Int, y: Int) -> Bool {
  opaque

  claim if result {
    @area.left <= x <= @area.right and @area.top <= y <= @area.bottom
  }

  @area.left <= x <= @area.right
    and @area.top <= y <= @area.bottom
    and @solid.get((y - @area.top) * (@area.right - @area.left + 1) + x - @area.left) == true
}

// Returns whether the pixel at this offset from the anchor is solid.
pub fn Shape.covers(self, offset: Point) -> Bool {
  claim result == @is_solid(offset.x, offset.y)

  @area.has(offset) and @solid[(offset.y - @area.top) * @area.width() + offset.x - @area.left]
}

fn Shape.each_pixel(self, visit: fn(Point)) {
  for y in @area.top..=@area.bottom {
    for x in @area.left..=@area.right {
      if @covers(Point { x, y }) { visit(Point { x, y }) }
    }
  }
}

// The places where the player's anchor can't be, around one spark. `area` bounds them, and is
// measured from the spark's anchor.
pub data Shadow { area: Area, pixels: Board }

// Smears a sprite by the player's shape. That's done once, so that from then on the player is a
// single pixel, and drawing a spark's danger is a single stamp.
pub fn Shadow.new(sprite: Shape, player: Shape) -> Shadow {
  var image = Board.new(sprite.area.width(), sprite.area.height())
  sprite.each_pixel(offset => image.add(offset.minus(sprite.area.corner())))

  area = Area {
    left: sprite.area.left - player.area.right,
    top: sprite.area.top - player.area.bottom,
    right: sprite.area.right - player.area.left,
    bottom: sprite.area.bottom - player.area.top,
  }

  var pixels = Board.new(area.width(), area.height())
  player.each_pixel(offset => {
    pixels.stamp(image, sprite.area.corner().minus(offset).minus(area.corner()))
  })

  Shadow { area, pixels }
}
