// Why pressing a stamp adds its pixels to a board, and no others.
part of stamps

spec fn image_word(words: [u32], patches: Int, strip: Int, y: Int) -> u32 {
  // There are at most three strips, and cases are easier for a proof than a product.
  rows = (patches + 1) * patch_height
  start = if strip == 0 { 0 } else if strip == 1 { rows } else { 2 * rows }
  words.get(start + patch_height + y) else 0
}

spec fn is_drawn(words: [u32], strips: Int, patches: Int, x: Int, y: Int) -> Bool {
  0 <= x < strips * strip_width
    and -patch_height <= y < patches * patch_height
    and has_bit(image_word(words, patches, x / strip_width, y), x % strip_width)
}

spec fn Stamp.has_image(self, image: [u32], strips: Int, patches: Int) -> Bool {
  strips == @strips and patches == @patches and image.is_prefix_of(@words)
}

// Whether the stamps are the shadow's pieces before this column and row of them.
spec fn are_first_pieces(stamps: [Stamp], shadow: Shadow, column: Int, row: Int) -> Bool {
  (every stamp in stamps { shadow.area.holds(stamp.corner.x, stamp.corner.y) }) and every dx: Int {
    every dy: Int {
      (x, y) = (dx - shadow.area.left, dy - shadow.area.top)
      is_cut = x < column * max_width or (x < (column + 1) * max_width and y < row * max_height)
      any_holds(stamps, dx, dy) == (is_cut and shadow.holds(dx, dy))
    }
  }
}

pub spec fn has_copy(mask: u64, number: Int) -> Bool {
  0 <= number < 64 and (mask >> number) & 1 == 1
}

proof fn lowest_copy(mask: u64) {
  require mask != 0

  spec lowest = mask.trailing_zeros()
  claim has_copy(mask, lowest) by bits
  claim every bit in 0..64 {
    if bit < lowest { not has_copy(mask, bit) }
  } by bits

  claim every bit in 0..64 {
    has_copy(mask & (mask -% 1), bit) == (has_copy(mask, bit) and bit != lowest)
  } by bits
}

// The strip, the row and the column of the pixel that a place stands for.
spec fn strip_of(stride: Stride, place: u32) -> Int {
  opaque

  claim if place == 0 { result == -padding_strips }

  Int(place) / strip_width / stride - padding_strips
}

pub spec fn top_of(stride: Stride, place: u32) -> Int {
  opaque

  claim -padding_rows <= result < stride - padding_rows

  Int(place) / strip_width % stride - padding_rows
}

pub spec fn left_of(stride: Stride, place: u32) -> Int {
  strip_of(stride, place) * strip_width + Int(place) % strip_width
}

// Whether the boards have gained just the copies in `mask`. They have to have the same stride.
pub spec fn Stamp.is_pressed<n>(
  self,
  places: Places<n>,
  mask: u64,
  before: [Board],
  after: [Board],
) -> Bool {
  before.size == n and after.size == n and every index in 0..n {
    (was, now) = (before[index], after[index])
    now.is_like(was)
      and if was.stride == before[0].stride {
        every x in 0..was.width {
          every y in 0..was.height {
            now.holds(x, y)
              == (was.holds(x, y) or @any_covers(was.stride, mask, places.on_board[index], x, y))
          }
        }
      }
  }
}

// Whether one board has gained just the copies in `mask` that are numbered below `end`.
spec fn Stamp.has_pressed(
  self,
  stride: Stride,
  mask: u64,
  places: [u32; max_places],
  end: Int,
  was: Board,
  now: Board,
) -> Bool {
  now.is_like(was)
    and if was.stride == stride {
      every x in 0..was.width {
        every y in 0..was.height {
          now.holds(x, y)
            == (was.holds(x, y) or any number in 0..max_places {
              number < end and has_copy(mask, number) and @covers(stride, places[number], x, y)
            })
        }
      }
    }
}

spec fn has_added(before: [u32], after: [u32], at: Int, added: Patch) -> Bool {
  after.size == before.size and every i in 0..after.size {
    after[i] == if at <= i < at + patch_height { before[i] | added[i - at] } else { before[i] }
  }
}

// One copy of a stamp, on its way onto a board's words.
spec data Pressing { stamp: Stamp, stride: Stride, place: u32, before: List<u32> }

// The stamp's row that's at the top of one of the patches which it touches.
spec fn Pressing.first_row(self, patch: Int) -> Int {
  patch * patch_height - Int(@place) / strip_width % patch_height
}

// Whether these are the pixels that go on one of those patches, in its first `columns`.
spec fn Pressing.is_patch(self, words: Patch, patch: Int, strip: Int, columns: Int) -> Bool {
  every k in 0..patch_height {
    every bit in 0..32 {
      has_bit(words[k], bit)
        == (bit < columns
          and @stamp.holds(
            strip * strip_width + bit - Int(@place) % strip_width,
            @first_row(patch) + k,
          ))
    }
  }
}

// Whether it has been added to the patches before this one, in reading order.
spec fn Pressing.has_reached(self, words: [u32], patch: Int, strip: Int) -> Bool {
  opaque
  top = top_of(@stride, @place) + @first_row(patch)
  words.size == @before.size and every each: Size {
    every y in 0..@stride - padding_rows {
      i = strip_start(@stride, each) + y
      is_done = y < top or (y < top + patch_height and each < strip_of(@stride, @place) + strip)
      if 0 <= i < words.size {
        every bit in 0..32 {
          has_bit(words[i], bit)
            == (has_bit(@before[i], bit)
              or (is_done and @stamp.covers(@stride, @place, each * strip_width + bit, y)))
        }
      }
    }
  }
}

proof fn loads_picture(
  stamp: Stamp,
  image: [u32],
  strip: Int,
  patch: Int,
  first_row: Int,
  picture: Patch,
) {
  spec at = (strip * (stamp.patches + 1) + patch) * patch_height + first_row

  require image.is_prefix_of(stamp.words),
    0 <= strip < stamp.strips,
    0 <= patch < stamp.patches,
    0 < first_row <= patch_height
  require 0 <= at <= image.size - patch_height
    and every k in 0..patch_height { picture[k] == image[at + k] }

  claim every k in 0..patch_height {
    every bit in 0..32 {
      has_bit(picture[k], bit)
        == stamp.holds(strip * strip_width + bit, (patch - 1) * patch_height + first_row + k)
    }
  }
}

// A patch can run on into the next strip's rows, but only where the stamp is blank.
proof fn adds_patch(
  pressing: Pressing,
  before: [u32],
  after: [u32],
  patch: Int,
  strip: Int,
  at: Int,
  added: Patch,
) {
  require pressing.has_reached(before, patch, strip),
    pressing.is_patch(added, patch, strip, 32),
    has_added(before, after, at, added)
  require at
    == Int(pressing.place) / strip_width + pressing.first_row(patch) + strip * pressing.stride
  claim pressing.has_reached(after, patch, strip + 1)

  finds_word(pressing.stride, pressing.place, strip)
}

proof fn finds_word(stride: Stride, place: u32, strip: Int) {
  claim Int(place) / strip_width + strip * stride
    == strip_start(stride, strip_of(stride, place) + strip) + top_of(stride, place)
}

proof fn ends(pressing: Pressing, was: Board, now: Board) {
  require pressing.has_reached(now.words, pressing.stamp.patches, 0),
    was.words == pressing.before,
    now.is_like(was),
    now.stride == pressing.stride
  claim every x in 0..now.width {
    every y in 0..now.height {
      now.holds(x, y)
        == (was.holds(x, y) or pressing.stamp.covers(pressing.stride, pressing.place, x, y))
    }
  }
}
