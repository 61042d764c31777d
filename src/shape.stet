// The hitbox of the player or of a spark.
part proofs/shape

import ./board { Board }
import ./geometry { Area, Point, max_side }
import ./hand { Margin, max_margin }
import ./rules { touches }

// No pixel is this far from its anchor, even in the largest drawing with the widest margin.
const max_reach = max_side + max_margin

// `area` bounds the shape, and is measured from its anchor. `solid` has its pixels in reading
// order.
pub type Shape { pub readonly area: Area, solid: List<Bool> }
  where -max_reach < area.left <= 0 <= area.right < max_reach,
    -max_reach < area.top <= 0 <= area.bottom < max_reach,
    solid.size == area.width() * area.height()

pub table DrawingProblem | message: Str {
  too_large              | "a drawing can be at most 4096 pixels wide and high"
  ragged                 | "all the rows of a drawing have to be the same length"
  unknown_symbol         | "a drawing can only have the symbols # . @ and +"
  not_one_anchor         | "a drawing needs exactly one anchor, which is @ if it's solid and + if it isn't"
  nothing_solid          | "a drawing needs at least one solid pixel"
}

// Reads a drawing. The anchor has to be drawn, because one that defaulted to the middle would move
// when a designer made the shape larger on one side.
pub fn Shape.parse(rows: [Str]) -> Shape {
  var solid = List<Bool>(), anchors = List<Point>()
  for y, row in rows {
    if y >= max_side or row.size > max_side { fail DrawingProblem.too_large }
    for x, symbol in row.bytes {
      if symbol is not '#' | '.' | '@' | '+' { fail DrawingProblem.unknown_symbol }
      if symbol is '@' | '+' { anchors.push(Point { x, y }) }
      solid.push(symbol is '#' | '@')
    }

    if row.size != rows[0].size { fail DrawingProblem.ragged }
  }

  [anchor] = anchors else fail DrawingProblem.not_one_anchor
  if not solid.has(true) { fail DrawingProblem.nothing_solid }
  area = Area {
    left: -anchor.x,
    top: -anchor.y,
    right: rows[0].size - 1 - anchor.x,
    bottom: rows.size - 1 - anchor.y,
  }

  Shape { area, solid }
}

pub fn Shape.dot() -> Shape { Shape { area: Area.of_size(1, 1), solid: [true] } }

pub spec fn Shape.is_solid(self, x: Int, y: Int) -> Bool {
  opaque

  claim if result {
    @area.left <= x <= @area.right and @area.top <= y <= @area.bottom
  }

  @area.left <= x <= @area.right
    and @area.top <= y <= @area.bottom
    and @solid.get((y - @area.top) * (@area.right - @area.left + 1) + x - @area.left) == true
}

// Returns whether the pixel at this offset from the anchor is solid.
pub fn Shape.covers(self, offset: Point) -> Bool {
  claim result == @is_solid(offset.x, offset.y)

  @area.has(offset) and @solid[(offset.y - @area.top) * @area.width() + offset.x - @area.left]
}

// Whether x,y is within `margin` of a solid pixel, along both axes.
pub spec fn Shape.is_near(self, margin: Int, x: Int, y: Int) -> Bool {
  any solid_x: Int {
    any solid_y: Int {
      @is_solid(solid_x, solid_y)
        and (x - solid_x).abs() <= margin
        and (y - solid_y).abs() <= margin
    }
  }
}

pub spec fn Shape.is_widened(self, drawn: Shape, margin: Int) -> Bool {
  every x: Int {
    every y: Int { @is_solid(x, y) == drawn.is_near(margin, x, y) }
  }
}

// Adds a margin to a drawing, by smearing it with a square.
pub fn Shape.widened(self, margin: Margin) -> Shape {
  claim result.is_widened(self, margin)

  if margin == 0 { return self }

  square = Shape.square(margin)
  shadow = Shadow.new(self, square)
  prove every x: Int {
    every y: Int { shadow.holds(x, y) == @is_near(margin, x, y) }
  } by {
    square_touches_near(self, square, margin, x, y)
  }

  shadow.to_shape()
}

fn Shadow.to_shape(self) -> Shape {
  proved require @pixels.has_size(@area.right - @area.left + 1, @area.bottom - @area.top + 1)
  claim every x: Int {
    every y: Int { result.is_solid(x, y) == @holds(x, y) }
  }

  Shadow { area, pixels } = self
  solid = List.filled_by(pixels.width * pixels.height, index => {
    pixels.has(Point { x: index % pixels.width, y: index / pixels.width })
  })

  Shape { area, solid }
}

spec fn Shape.is_square(self, radius: Int) -> Bool {
  every x: Int {
    every y: Int { @is_solid(x, y) == (x.abs() <= radius and y.abs() <= radius) }
  }
}

fn Shape.square(radius: Margin) -> Shape {
  claim result.is_square(radius)

  area = Area { left: -radius, top: -radius, right: radius, bottom: radius }
  Shape { area, solid: List.filled(area.width() * area.height(), true) }
}

// Returns a board that's as large as the shape's area, and has its solid pixels.
fn Shape.to_board(self) -> Board {
  claim result.is_trimmed() and result.has_size(@area.width(), @area.height())
  claim every x in 0..result.width {
    every y in 0..result.height {
      result.holds(x, y) == @is_solid(@area.left + x, @area.top + y)
    }
  }

  var image = Board.new(@area.width(), @area.height())
  for row in 0..image.height {
    invariant image.is_trimmed()
    invariant every x in 0..image.width {
      every y in 0..image.height {
        image.holds(x, y) == (y < row and @is_solid(@area.left + x, @area.top + y))
      }
    }

    for column in 0..image.width {
      invariant every x in 0..image.width {
        every y in 0..image.height {
          image.holds(x, y)
            == (is_before(x, y, column, row) and @is_solid(@area.left + x, @area.top + y))
        }
      }

      pixel = Point { x: column, y: row }
      if @covers(pixel.plus(@area.corner())) { image.add(pixel) }
    }
  }

  image
}

spec fn is_before(x: Int, y: Int, column: Int, row: Int) -> Bool {
  y < row or (y == row and x < column)
}

// The places where the player's anchor can't be, around one spark. `area` bounds them, and is
// measured from the spark's anchor.
pub data Shadow { area: Area, pixels: Board }

// Whether a player is hit when their anchor is dx,dy from the spark's.
pub spec fn Shadow.holds(self, dx: Int, dy: Int) -> Bool {
  @pixels.holds(dx - @area.left, dy - @area.top)
}

pub spec fn Shadow.is_of(self, sprite: Shape, player: Shape) -> Bool {
  @pixels.is_trimmed()
    and -2 * max_reach < min(@area.left, @area.top)
    and max(@area.right, @area.bottom) < 2 * max_reach
    and @pixels.has_size(@area.right - @area.left + 1, @area.bottom - @area.top + 1)
    and every dx: Int {
      every dy: Int { touches(player, sprite, dx, dy) == @holds(-dx, -dy) }
    }
}

// Smears a sprite by the player's shape. That's done once, so that from then on the player is a
// single pixel, and drawing a spark's danger is a single stamp.
pub fn Shadow.new(sprite: Shape, player: Shape) -> Shadow {
  claim result.is_of(sprite, player)

  image = sprite.to_board()
  area = Area {
    left: sprite.area.left - player.area.right,
    top: sprite.area.top - player.area.bottom,
    right: sprite.area.right - player.area.left,
    bottom: sprite.area.bottom - player.area.top,
  }

  var pixels = Board.new(area.width(), area.height())
  for y in player.area.top..player.area.bottom + 1 {
    invariant pixels.is_trimmed() and is_smeared(pixels, area, sprite, player, player.area.left, y)

    for x in player.area.left..player.area.right + 1 {
      invariant pixels.is_trimmed() and is_smeared(pixels, area, sprite, player, x, y)

      offset = Point { x, y }
      if player.covers(offset) {
        pixels.stamp(image, sprite.area.corner().minus(offset).minus(area.corner()))
      }
    }
  }

  prove every dx: Int {
    every dy: Int {
      touches(player, sprite, dx, dy) == pixels.holds(-dx - area.left, -dy - area.top)
    }
  }

  Shadow { area, pixels }
}

// Whether `pixels` is the shadow that the player's pixels before this column and row would have.
spec fn is_smeared(
  pixels: Board,
  area: Area,
  sprite: Shape,
  player: Shape,
  column: Int,
  row: Int,
) -> Bool {
  every x in 0..pixels.width {
    every y in 0..pixels.height {
      pixels.holds(x, y) == any part_x: Int {
        any part_y: Int {
          is_before(part_x, part_y, column, row)
            and player.is_solid(part_x, part_y)
            and sprite.is_solid(area.left + x + part_x, area.top + y + part_y)
        }
      }
    }
  }
}
