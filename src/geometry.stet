// Points and rectangles, in whole pixels. x grows to the right, and y grows downward.

pub const max_side = 4096

// The width or height of a field or a drawing.
pub type Side = Int where 1 <= it <= max_side

pub data Point { x: Int, y: Int }

pub Point is Shown {
  fn text(self) -> Text { "{@x},{@y}" }
}

pub fn Point.plus(self, other: Point) -> Point { Point { x: @x + other.x, y: @y + other.y } }
pub fn Point.minus(self, other: Point) -> Point { Point { x: @x - other.x, y: @y - other.y } }

// A rectangle. It includes all four of its edges.
pub data Area { left: Int, top: Int, right: Int, bottom: Int }

pub fn Area.of_size(width: Int, height: Int) -> Area {
  Area { left: 0, top: 0, right: width - 1, bottom: height - 1 }
}

pub fn Area.width(self) -> Int { @right - @left + 1 }
pub fn Area.height(self) -> Int { @bottom - @top + 1 }
pub fn Area.corner(self) -> Point { Point { x: @left, y: @top } }
pub fn Area.middle(self) -> Point { Point { x: (@left + @right) / 2, y: (@top + @bottom) / 2 } }

pub spec fn Area.holds(self, x: Int, y: Int) -> Bool {
  @left <= x <= @right and @top <= y <= @bottom
}

pub fn Area.has(self, point: Point) -> Bool {
  @left <= point.x <= @right and @top <= point.y <= @bottom
}

// Returns the area of every sum of a point of each.
pub inline fn Area.widened_by(self, other: Area) -> Area {
  Area {
    left: @left + other.left,
    top: @top + other.top,
    right: @right + other.right,
    bottom: @bottom + other.bottom,
  }
}
