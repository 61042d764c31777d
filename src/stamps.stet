// Draws many copies of one picture, a whole patch at a time. Nothing is cut off, since whatever
// hangs over the board's edge lands in its padding.
part proofs/stamps

import ./board {
  Board, Stride, Patch, has_bit, load, padding_rows, padding_strips, store, strip_start,
  strip_width, patch_height,
}
import ./geometry { Point }
import ./shape { Shadow }

const max_width = padding_strips * strip_width
const max_height = padding_rows

// A piece of a shadow that's small enough for a board's padding.
pub type Stamp {
  pub readonly corner: Point,  // its top left, measured from the spark's anchor
  pub readonly width: Int where 1 <= it <= max_width,
  pub readonly height: Int where 1 <= it <= max_height,
  strips: Int where 1 <= it <= padding_strips,
  patches: Int where 1 <= it <= 6,  // how many it can touch, from top to bottom
  words: List<u32>,  // Each strip begins with a blank patch, and is filled up with blank rows.
}
  claim @strips == @width.ceil_div(strip_width)
    and @height + patch_height - 1 <= @patches * patch_height
  claim every x: Int {
    every y: Int {
      if is_drawn(@words, @strips, @patches, x, y) { x < @width and 0 <= y < @height }
    }
  }

// Whether it has the pixel that's x,y from its top left.
pub spec fn Stamp.holds(self, x: Int, y: Int) -> Bool {
  opaque

  claim if result { 0 <= x < @width and 0 <= y < @height }

  is_drawn(@words, @strips, @patches, x, y)
}

// Whether the stamps add up to the shadow.
pub spec fn are_pieces(stamps: [Stamp], shadow: Shadow) -> Bool {
  (every stamp in stamps { shadow.area.holds(stamp.corner.x, stamp.corner.y) }) and every dx: Int {
    every dy: Int { shadow.holds(dx, dy) == any_holds(stamps, dx, dy) }
  }
}

pub spec fn any_holds(stamps: [Stamp], dx: Int, dy: Int) -> Bool {
  any stamp in stamps { stamp.holds(dx - stamp.corner.x, dy - stamp.corner.y) }
}

pub fn cut(shadow: Shadow) -> List<Stamp> {
  proved require shadow.pixels.is_trimmed(),
    shadow.pixels.has_size(
      shadow.area.right - shadow.area.left + 1,
      shadow.area.bottom - shadow.area.top + 1,
    )
  claim are_pieces(result, shadow)

  var stamps = List<Stamp>()
  for column in 0..shadow.pixels.width.ceil_div(max_width) {
    for row in 0..shadow.pixels.height.ceil_div(max_height) {
      invariant are_first_pieces(stamps, shadow, column, row)

      stamps.push(Stamp.new(shadow, Point { x: column * max_width, y: row * max_height }))
    }
  }

  stamps
}

fn Stamp.new(shadow: Shadow, from: Point) -> Stamp {
  proved require shadow.pixels.is_trimmed(), from.x >= 0, from.x % strip_width == 0, from.y >= 0
  claim result.corner.x == shadow.area.left + from.x and result.corner.y == shadow.area.top + from.y
  claim every x in 0..max_width {
    every y in 0..max_height {
      result.holds(x, y) == shadow.pixels.holds(from.x + x, from.y + y)
    }
  }

  width = min(shadow.pixels.width - from.x, max_width)
  height = min(shadow.pixels.height - from.y, max_height)
  strips = width.ceil_div(strip_width)
  patches = (height + patch_height - 1).ceil_div(patch_height)
  var words = List<u32>()
  for strip in 0..strips {
    invariant words.size == strip * (patches + 1) * patch_height
    invariant every done in 0..strip {
      every y in -patch_height..patches * patch_height {
        image_word(words, patches, done, y)
          == if 0 <= y < height {
            shadow.pixels.word(from.x / strip_width + done, from.y + y)
          } else {
            0
          }
      }
    }

    words.grow_by(patch_height, 0)
    words.extend(shadow.pixels.strip(from.x / strip_width + strip)[from.y..from.y + height])
    words.grow_by(patches * patch_height - height, 0)
  }

  Stamp { corner: shadow.area.corner().plus(from), width, height, strips, patches, words }
}

pub const max_places = 64

// Where copies of a stamp go, on each of n boards. A place is the index of the word that has the
// stamp's top left corner, times 32, plus that corner's bit. Place 0 is out of sight in the
// padding.
pub data Places<n> {
  used: u64 = 0,      // a bit for each copy that's in sight on any of the boards
  spilling: u64 = 0,  // those that touch one more strip than the stamp has, on any of the boards
  on_board: [[u32; max_places]; n] = [[0; max_places]; n],
}

// Whether a copy of the stamp at this place has the board's pixel x,y.
pub spec fn Stamp.covers(self, stride: Stride, place: u32, x: Int, y: Int) -> Bool {
  @holds(x - left_of(stride, place), y - top_of(stride, place))
}

// Whether one of the copies that `mask` has a bit for covers x,y.
pub spec fn Stamp.any_covers(
  self,
  stride: Stride,
  mask: u64,
  places: [u32; max_places],
  x: Int,
  y: Int,
) -> Bool {
  any number in 0..max_places {
    has_copy(mask, number) and @covers(stride, places[number], x, y)
  }
}

// Whether `spilling` is right for this stamp.
pub spec fn Places.suit<n>(self, stamp: Stamp) -> Bool {
  every number in 0..max_places {
    is_used = has_copy(@used, number)
    if has_copy(@spilling, number) {
      is_used
    } else {
      not is_used or every index in 0..n { not stamp.spills_at(@on_board[index][number]) }
    }
  }
}

// Returns the place of a stamp whose bottom right corner is at x,y. That's at most a stamp's size
// beyond the board's own, and for any other numbers the result means nothing.
pub inline fn Stamp.place(self, stride: Stride, x: u32, y: u32) -> u32 {
  claim if x < 1 << 13 and y + 1 - @height < stride - padding_rows {
    left_of(stride, result) == x + 1 - @width and top_of(stride, result) == y + 1 - @height
  }

  left = x +% u32(max_width + 1 - @width)
  top = y +% u32(max_height + 1 - @height)
  (left / strip_width *% u32(stride) +% top) *% strip_width +% left % strip_width
}

pub inline fn Stamp.spills_at(self, place: u32) -> Bool {
  place % strip_width > u32(strip_width - 1 - (@width - 1) % strip_width)
}

// Adds the stamp at each place. It may set bits beyond the boards' width, so trim them after.
//
// Sparks that overlap have to wait for each other's patches to be stored. Taking several boards in
// turn gives the processor other work to do meanwhile.
pub simd fn Stamp.press<n>(self, places: Places<n>, edit boards: [Board]) {
  require boards.size == n
  proved require places.suit(self)
  claim @is_pressed(places, places.used, old boards, boards)

  // Each size has its own copy of the loop, which is unrolled.
  match (@strips, @patches) {
    (1, 2) => @press_sized(1, 2, places, edit boards)
    (1, _) => @press_sized(1, @patches, places, edit boards)
    (2, _) => @press_sized(2, @patches, places, edit boards)
    else => @press_sized(3, @patches, places, edit boards)
  }
}

inline fn Stamp.press_sized<n>(
  self,
  strips: Int,
  patches: Int,
  places: Places<n>,
  edit boards: [Board],
) {
  proved require strips == @strips, patches == @patches, boards.size == n, places.suit(self)
  claim @is_pressed(places, places.used, old boards, boards)

  stride = boards[0].stride
  image = @words[..strips * (patches + 1) * patch_height]
  @press_each(
    image,
    strips,
    patches,
    false,
    places,
    places.used & ~places.spilling,
    stride,
    edit boards,
  )
  @press_each(image, strips, patches, true, places, places.spilling, stride, edit boards)
}

// Presses the copies that `mask` has a bit for.
inline fn Stamp.press_each<n>(
  self,
  image: [u32],
  strips: Int,
  patches: Int,
  spills: Bool,
  places: Places<n>,
  mask: u64,
  stride: Stride,
  edit boards: [Board],
) {
  proved require @has_image(image, strips, patches), boards.size == n, stride == boards[0].stride
  proved require spills or every number in 0..max_places {
    every index in 0..n {
      if has_copy(mask, number) { not @spills_at(places.on_board[index][number]) }
    }
  }

  claim @is_pressed(places, mask, old boards, boards)

  var waiting = mask
  spec var done = 0
  while waiting != 0 {
    invariant 0 <= done <= max_places and every number in 0..max_places {
      has_copy(waiting, number) == (number >= done and has_copy(mask, number))
    }

    invariant every index in 0..n {
      @has_pressed(stride, mask, places.on_board[index], done, (old boards)[index], boards[index])
    }

    proof lowest_copy(waiting)
    number = waiting.trailing_zeros()
    for index in 0..n {
      invariant every each in 0..n {
        @has_pressed(
          stride,
          mask,
          places.on_board[each],
          if each < index { number + 1 } else { number },
          (old boards)[each],
          boards[each],
        )
      }

      @press_once(
        image,
        strips,
        patches,
        spills,
        places.on_board[index][number],
        stride,
        edit boards[index],
      )
    }

    waiting &= waiting - 1
    spec done = number + 1
  }
}

inline fn Stamp.press_once(
  self,
  image: [u32],
  strips: Int,
  patches: Int,
  spills: Bool,
  place: u32,
  stride: Stride,
  edit board: Board,
) {
  proved require @has_image(image, strips, patches), spills or not @spills_at(place)
  claim if board.stride == stride {
    every x in 0..board.width {
      every y in 0..board.height {
        board.holds(x, y) == ((old board).holds(x, y) or @covers(stride, place, x, y))
      }
    }
  }

  spec pressing = Pressing { stamp: self, stride, place, before: board.words }
  edit words = board.words[..]
  (word, shift) = (Int(place) / strip_width, Int(place) % strip_width)
  (corner, first_row) = (word / patch_height * patch_height, patch_height - word % patch_height)
  if corner + strips * stride + patches * patch_height > words.size {
    panic("a stamp stays within the padding")
  }

  for patch in 0..patches {
    invariant pressing.has_reached(words, patch, 0)

    at = corner + patch * patch_height
    var carry: Patch = [0; patch_height]
    for strip in 0..strips {
      invariant pressing.has_reached(words, patch, strip)
        and pressing.is_patch(carry, patch, strip, shift)

      picture =
        load<patch_height>(image, (strip * (patches + 1) + patch) * patch_height + first_row)
      proof loads_picture(self, image, strip, patch, first_row, picture)
      moved = shifted_patch(picture, shift, edit carry)
      spec before = words
      add_patch(edit words, at + strip * stride, moved)
      proof adds_patch(pressing, before, words, patch, strip, at + strip * stride, moved)
    }

    spec before_spill = words
    if spills { add_patch(edit words, at + strips * stride, carry) }
    proof if spills {
      adds_patch(pressing, before_spill, words, patch, strips, at + strips * stride, carry)
    }
  }

  proof if board.stride == stride { ends(pressing, old board, board) }
}

// Moves a patch's pixels to the right. `carry` has those that come in from the patch on its left,
// and then those that go out.
inline fn shifted_patch(picture: Patch, shift: Int, edit carry: Patch) -> Patch {
  require 0 <= shift < strip_width
  claim every k in 0..patch_height {
    every bit in 0..32 {
      has_bit(result[k], bit) == (has_bit((old carry)[k], bit) or has_bit(picture[k], bit - shift))
    }
  }

  claim every k in 0..patch_height {
    every bit in 0..32 {
      has_bit(carry[k], bit) == has_bit(picture[k], strip_width + bit - shift)
    }
  }

  var moved: Patch = [0; patch_height]
  for k in 0..patch_height {
    moved[k] = carry[k] | (picture[k] <<% shift)
    carry[k] = picture[k].rotate_left(shift) ^ (picture[k] <<% shift)
  }

  moved
}

inline fn add_patch(edit words: [u32], at: Int, added: Patch) {
  claim has_added(old words, words, at, added)

  var patch = load<patch_height>(words, at)
  for k in 0..patch_height { patch[k] |= added[k] }
  store(edit words, at, patch)
}
