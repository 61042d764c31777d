// Draws many copies of one picture, a whole tile at a time. Nothing is cut off, since whatever
// hangs over the board's edge lands in its margin.
import ./board {
  Board, Stride, Tile, load, margin_rows, margin_strips, store, strip_width, tile_height,
}
import ./geometry { Point }
import ./shape { Shadow }

const max_width = margin_strips * strip_width
const max_height = margin_rows

// A piece of a shadow that's small enough for a board's margin.
pub type Stamp {
  pub readonly corner: Point,  // its top left, measured from the spark's anchor
  pub readonly width: Int where 1 <= it <= max_width,
  pub readonly height: Int where 1 <= it <= max_height,
  strips: Int where 1 <= it <= margin_strips,
  tiles: Int where 1 <= it <= 6,  // how many it can touch, from top to bottom
  words: List<u32>,  // Each strip begins with a blank tile, and is filled up with blank rows.
}

pub fn cut(shadow: Shadow) -> List<Stamp> {
  var stamps = List<Stamp>()
  for left in 0..shadow.pixels.width by max_width {
    for top in 0..shadow.pixels.height by max_height {
      stamps.push(Stamp.new(shadow, Point { x: left, y: top }))
    }
  }

  stamps
}

fn Stamp.new(shadow: Shadow, from: Point) -> Stamp {
  width = min(shadow.pixels.width - from.x, max_width)
  height = min(shadow.pixels.height - from.y, max_height)
  strips = width.ceil_div(strip_width)
  tiles = (height + tile_height - 1).ceil_div(tile_height)
  var words = List<u32>()
  for strip in 0..strips {
    words.grow_by(tile_height, 0)
    words.extend(shadow.pixels.strip(from.x / strip_width + strip)[from.y..from.y + height])
    words.grow_by(tiles * tile_height - height, 0)
  }

  Stamp { corner: shadow.area.corner().plus(from), width, height, strips, tiles, words }
}

pub const max_places = 64

// Where copies of a stamp go, on each of n boards. A place is the index of the word that has the
// stamp's top left corner, times 32, plus that corner's bit. Place 0 is out of sight in the margin.
pub data Places<n> {
  used: u64 = 0,      // a bit for each copy that's in sight on any of the boards
  spilling: u64 = 0,  // those that touch one more strip than the stamp has, on any of the boards
  on_board: [[u32; max_places]; n] = [[0; max_places]; n],
}

// Returns the place of a stamp whose bottom right corner is at x,y. That's at most a stamp's size
// beyond the board's own, and for any other numbers the result means nothing.
pub inline fn Stamp.place(self, stride: Stride, x: u32, y: u32) -> u32 {
  left = x +% u32(max_width + 1 - @width)
  top = y +% u32(max_height + 1 - @height)
  (left / strip_width *% u32(stride) +% top) *% strip_width +% left % strip_width
}

pub inline fn Stamp.spills_at(self, place: u32) -> Bool {
  place % strip_width > u32(strip_width - 1 - (@width - 1) % strip_width)
}

// Adds the stamp at each place. It may set bits beyond the boards' width, so trim them after.
//
// Sparks that overlap have to wait for each other's tiles to be stored. Taking several boards in
// turn gives the processor other work to do meanwhile.
pub simd fn Stamp.press<n>(self, places: Places<n>, edit boards: [Board]) {
  require boards.size == n

  // Each size has its own copy of the loop, which is unrolled.
  match (@strips, @tiles) {
    (1, 2) => @press_sized(1, 2, places, edit boards)
    (1, _) => @press_sized(1, @tiles, places, edit boards)
    (2, _) => @press_sized(2, @tiles, places, edit boards)
    else => @press_sized(3, @tiles, places, edit boards)
  }
}

inline fn Stamp.press_sized<n>(
  self,
  strips: Int,
  tiles: Int,
  places: Places<n>,
  edit boards: [Board],
) {
  stride = boards[0].stride
  image = @words[..strips * (tiles + 1) * tile_height]
  each_bit(places.used & ~places.spilling, copy_number => {
    for index in 0..n {
      press_once(
        image,
        strips,
        tiles,
        false,
        places.on_board[index][copy_number],
        stride,
        edit boards[index].words,
      )
    }
  })

  each_bit(places.spilling, copy_number => {
    for index in 0..n {
      press_once(
        image,
        strips,
        tiles,
        true,
        places.on_board[index][copy_number],
        stride,
        edit boards[index].words,
      )
    }
  })
}

inline fn each_bit(mask: u64, visit: fn(Int)) {
  var waiting = mask
  while waiting != 0 {
    visit(waiting.trailing_zeros())
    waiting &= waiting - 1
  }
}

inline fn press_once(
  image: [u32],
  strips: Int,
  tiles: Int,
  spills: Bool,
  place: u32,
  stride: Stride,
  edit words: [u32],
) {
  (word, shift) = (Int(place) / strip_width, Int(place) % strip_width)
  (corner, first_row) = (word / tile_height * tile_height, tile_height - word % tile_height)
  if corner + strips * stride + tiles * tile_height > words.size {
    panic("a stamp stays within the margin")
  }

  for tile in 0..tiles {
    at = corner + tile * tile_height
    var carry: Tile = [0; tile_height]
    for strip in 0..strips {
      picture = load<tile_height>(image, (strip * (tiles + 1) + tile) * tile_height + first_row)
      var moved: Tile = [0; tile_height]
      for k in 0..tile_height {
        moved[k] = carry[k] | (picture[k] <<% shift)
        carry[k] = picture[k].rotate_left(shift) ^ (picture[k] <<% shift)
      }

      add_tile(edit words, at + strip * stride, moved)
    }

    if spills { add_tile(edit words, at + strips * stride, carry) }
  }
}

inline fn add_tile(edit words: [u32], at: Int, added: Tile) {
  var tile = load<tile_height>(words, at)
  for k in 0..tile_height { tile[k] |= added[k] }
  store(edit words, at, tile)
}
