// Draws many copies of one picture, a whole tile at a time. Nothing is cut off, since whatever
// hangs over the board's edge lands in its margin.
import ./board {
  Board, Stride, Tile, load, margin_rows, margin_strips, store, strip_width, tile_height,
}
import ./geometry { Area, Point }
import ./shape { Shadow }

const max_width = margin_strips * strip_width
const max_height = margin_rows

// A piece of a shadow that's small enough for a board's margin.
pub type Stamp {
  pub readonly area: Area,  // measured from the spark's anchor
  strips: Int where 1 <= it <= margin_strips,
  tiles: Int where 1 <= it <= 6,  // how many it can touch, from top to bottom
  words: List<u32>,  // Each strip begins with a blank tile, and is filled up with blank rows.
}

pub fn cut(shadow: Shadow) -> List<Stamp> {
  var stamps = List<Stamp>()
  for left in 0..shadow.pixels.width by max_width {
    for top in 0..shadow.pixels.height by max_height {
      stamps.push(Stamp.new(shadow, Point { x: left, y: top }))
    }
  }

  stamps
}

fn Stamp.new(shadow: Shadow, from: Point) -> Stamp {
  width = min(shadow.pixels.width - from.x, max_width)
  height = min(shadow.pixels.height - from.y, max_height)
  strips = width.ceil_div(strip_width)
  tiles = (height + tile_height - 1).ceil_div(tile_height)
  var words = List<u32>()
  for strip in 0..strips {
    words.grow_by(tile_height, 0)
    words.extend(shadow.pixels.strip(from.x / strip_width + strip)[from.y..from.y + height])
    words.grow_by(tiles * tile_height - height, 0)
  }

  corner = shadow.area.corner().plus(from)
  Stamp { area: Area.of_size(width, height).moved_by(corner), strips, tiles, words }
}

pub const max_places = 64

// Where copies of a stamp go. Only the places that have their bit set in `used` count.
pub data Places {
  used: u64 = 0,
  tiles: [u32; max_places] = [0; max_places],    // the index of the word that begins the first tile
  columns: [u32; max_places] = [0; max_places],  // how far into that tile the stamp begins
  rows: [u32; max_places] = [0; max_places],
}

// Sets sixteen places from `first` on. They're given by the stamp's bottom right corner, so that a
// stamp that touches the board has no negative numbers.
pub inline fn Places.set(edit self, first: Int, stamp: Stamp, stride: Stride, xs: Tile, ys: Tile) {
  require 0 <= first <= max_places - tile_height

  to_left = u32(max_width + 1 - stamp.area.width())
  to_top = u32(max_height + 1 - stamp.area.height())
  for k in 0..tile_height {
    // These only wrap in a place that isn't used.
    (left, top) = (xs[k] +% to_left, ys[k] +% to_top)
    @tiles[first + k] = left / strip_width *% u32(stride) +% top / tile_height * tile_height
    @columns[first + k] = left % strip_width
    @rows[first + k] = top % tile_height
  }
}

// Adds the stamp at each place. It may set bits beyond the board's width, so trim the board after.
pub inline fn Stamp.press(self, places: Places, edit board: Board) {
  // Each size has its own copy of the loop, which is unrolled.
  match (@strips, @tiles) {
    (1, 2) => @press_sized(1, 2, places, edit board)
    (1, _) => @press_sized(1, @tiles, places, edit board)
    (2, _) => @press_sized(2, @tiles, places, edit board)
    else => @press_sized(3, @tiles, places, edit board)
  }
}

inline fn Stamp.press_sized(self, strips: Int, tiles: Int, places: Places, edit board: Board) {
  stride = board.stride
  image_stride = (tiles + 1) * tile_height
  image = @words[..strips * image_stride]
  edit words = board.words[..]
  var waiting = places.used
  while waiting != 0 {
    place = waiting.trailing_zeros()
    waiting &= waiting - 1
    corner = Int(places.tiles[place])
    shift = Int(places.columns[place] % strip_width)
    first_row = tile_height - Int(places.rows[place] % tile_height)
    edit target = words[corner..corner + strips * stride + tiles * tile_height]
    for tile in 0..tiles {
      var carry: Tile = [0; tile_height]
      for strip in 0..strips {
        picture = load<tile_height>(image, strip * image_stride + first_row + tile * tile_height)
        var moved: Tile = [0; tile_height]
        for k in 0..tile_height {
          moved[k] = carry[k] | (picture[k] <<% shift)
          carry[k] = picture[k].rotate_left(shift) ^ (picture[k] <<% shift)
        }

        add_tile(edit target, strip * stride + tile * tile_height, moved)
      }

      add_tile(edit target, strips * stride + tile * tile_height, carry)
    }
  }
}

inline fn add_tile(edit words: [u32], at: Int, added: Tile) {
  var tile = load<tile_height>(words, at)
  for k in 0..tile_height { tile[k] |= added[k] }
  store(edit words, at, tile)
}
