// The square tiles by which a cabinet's table names a place to respawn.
import ./board { Board }
import ./geometry { Area, Point, Side }

// A tile's width and height, in pixels.
pub type TileSize = Int where 1 <= it <= 64

// Both are numbered from 0, at the top left.
pub data Tile { column: Int, row: Int }

pub spec fn Tile.has_middle(self, size: Int, pixel: Point) -> Bool {
  pixel.x == @column * size + size / 2 and pixel.y == @row * size + size / 2
}

// Whether an x or a y is halfway across its tile.
spec fn is_halfway(size: TileSize, offset: Int) -> Bool { offset % size == size / 2 }

// A field that's cut into tiles. `middles` has each tile's middle, unless that's off the field.
pub type Tiling { pub readonly size: TileSize, pub readonly middles: Board }
  claim @middles.is_trimmed()
  claim every x in 0..@middles.width {
    every y in 0..@middles.height {
      @middles.holds(x, y) == (is_halfway(@size, x) and is_halfway(@size, y))
    }
  }

pub fn Tiling.new(size: TileSize, width: Side, height: Side) -> Tiling {
  claim result.size == size and result.middles.has_size(width, height)

  // The middles are where these upright and level lines cross.
  var middles = Board.new(width, height), level = Board.new(width, height)
  for x in 0..width {
    invariant middles.is_trimmed() and every each in 0..width {
      every y in 0..height {
        middles.holds(each, y) == (each < x and is_halfway(size, each))
      }
    }

    if x % size == size / 2 {
      middles.add_area(Area { left: x, top: 0, right: x, bottom: height - 1 })
    }
  }

  for y in 0..height {
    invariant every x in 0..width {
      every each in 0..height {
        level.holds(x, each) == (each < y and is_halfway(size, each))
      }
    }

    if y % size == size / 2 {
      level.add_area(Area { left: 0, top: y, right: width - 1, bottom: y })
    }
  }

  middles.intersect(level)
  Tiling { size, middles }
}

// Returns the tile that a pixel of the field is in.
pub fn Tiling.tile_at(self, pixel: Point) -> Tile {
  claim if @middles.holds(pixel.x, pixel.y) { result.has_middle(@size, pixel) }

  Tile { column: pixel.x / @size, row: pixel.y / @size }
}
