// A bitboard: a set of pixels, with one bit for each.
//
// The board is cut into upright strips that are 32 pixels wide, and each strip has a word for each
// row, from the top down. So moving a picture up or down only changes an index, and moving it
// sideways shifts a run of words by one amount. Sixteen words of a strip make a patch, which is one
// cache line and one vector.
part proofs/board

import ./geometry { Area, Point }

pub const strip_width = 32
pub const patch_height = 16

// The padding around a board, which lets the hot loops read and write past its edges.
pub const padding_strips = 3
pub const padding_rows = 80

pub type Length = Int where 1 <= it <= 1 << 16
pub type Stride = Int where 1 <= it <= 1 << 17
pub type Patch = [u32; patch_height]

// Bit 0 of a word is its leftmost pixel. The last strip's bits beyond the board's width are 0.
//
// The padding isn't part of the set, and may hold anything, so don't compare boards with `==`.
pub type Board {
  pub readonly width: Length,
  pub readonly height: Length,
  pub readonly stride: Stride,  // the words from one strip to the next
  pub words: List<u32>,
}
  where stride == stride_for(height),
    words.size
      == ((width + strip_width - 1) / strip_width + 2 * padding_strips) * stride + padding_rows

// With an odd number of patches to a strip, those that are side by side don't compete for a cache
// set.
inline fn stride_for(height: Length) -> Stride {
  claim height + padding_rows <= result < height + padding_rows + 2 * patch_height
  claim result % patch_height == 0

  ((height + padding_rows).ceil_div(patch_height) | 1) * patch_height
}

pub fn Board.new(width: Length, height: Length) -> Board {
  claim result.has_size(width, height) and result.is_blank()
  claim every word in result.words { word == 0 }

  stride = stride_for(height)
  strips = width.ceil_div(strip_width) + 2 * padding_strips
  Board { width, height, stride, words: List.filled(strips * stride + padding_rows, u32(0)) }
}

// Whether the set has this pixel.
pub spec fn Board.holds(self, x: Int, y: Int) -> Bool {
  0 <= x < @width and 0 <= y < @height and has_bit(@word(x / strip_width, y), x % strip_width)
}

pub spec fn Board.word(self, strip: Int, y: Int) -> u32 {
  @words.get(strip_start(@stride, strip) + y) else 0
}

pub spec fn Board.has_size(self, width: Int, height: Int) -> Bool {
  @width == width and @height == height
}

pub spec fn Board.is_like(self, other: Board) -> Bool { @has_size(other.width, other.height) }

// How many of a strip's bits are on the board.
pub spec fn Board.bits_in(self, strip: Int) -> Int {
  min(@width - strip * strip_width, strip_width)
}

// Whether the bits beyond the board's width are 0.
pub spec fn Board.is_trimmed(self) -> Bool {
  last = @strip_count() - 1
  every y in 0..@height {
    every bit in @width - last * strip_width..32 { not has_bit(@word(last, y), bit) }
  }
}

pub spec fn Board.is_blank(self) -> Bool {
  every strip in 0..@strip_count() {
    every y in 0..@height { @word(strip, y) == 0 }
  }
}

// Returns where one row of a strip is in `words`. Both can be in the padding.
pub inline fn Board.index(self, strip: Int, y: Int) -> Int {
  claim result == strip_start(@stride, strip) + y

  (strip + padding_strips) * @stride + padding_rows + y
}

pub inline fn load<n>(words: [u32], at: Int) -> [u32; n] {
  require 0 <= at <= words.size - n

  claim every k in 0..n { result[k] == words[at + k] }

  var rows = [u32(0); n]
  for k in 0..n { rows[k] = words[at + k] }
  rows
}

pub inline fn store<n>(edit words: [u32], at: Int, rows: [u32; n]) {
  require 0 <= at <= words.size - n

  claim every i in 0..words.size {
    words[i] == if at <= i < at + n { rows[i - at] } else { (old words)[i] }
  }

  for k in 0..n { words[at + k] = rows[k] }
}

pub spec fn has_bit(word: u32, bit: Int) -> Bool { 0 <= bit < 32 and (word >> bit) & 1 == 1 }

// Returns the bits of a strip's word that stand for the columns from `left` to `right`.
pub inline fn column_mask(strip: Int, left: Int, right: Int) -> u32 {
  claim every bit in 0..32 {
    has_bit(result, bit) == (left <= strip * strip_width + bit <= right)
  }

  low = max(left - strip * strip_width, 0)
  high = min(right - strip * strip_width, 31)
  if low > high { return 0 }
  bit_range(low, high)
}

inline fn bit_range(low: Int, high: Int) -> u32 {
  require 0 <= low <= high < 32
  claim every bit in 0..32 { has_bit(result, bit) == (low <= bit <= high) } by bits

  (u32.max_value() <<% low) & (u32.max_value() >> (31 - high))
}

pub inline fn Board.strip_count(self) -> Int { (@width + strip_width - 1) / strip_width }

pub inline fn Board.strip(self, strip: Int) -> edit [u32] {
  @words[@index(strip, 0)..@index(strip, @height)]
}

// A strip, and enough of the padding below it to make whole patches.
pub inline fn Board.patches(self, strip: Int) -> edit [u32] {
  @words[@index(strip, 0)..@index(strip, @height.round_up(patch_height))]
}

pub fn Board.area(self) -> Area { Area.of_size(@width, @height) }

pub fn Board.has(self, point: Point) -> Bool {
  claim result == @holds(point.x, point.y)

  @area().has(point)
    and (@strip(point.x / strip_width)[point.y] >> (point.x % strip_width)) & 1 == 1
}

pub fn Board.is_empty(self) -> Bool {
  claim result == @is_blank()

  for strip in 0..@strip_count() {
    if @strip(strip).any(word => word != 0) { return false }
  }

  true
}

pub simd fn Board.count(self) -> Int {
  var total = 0
  for strip in 0..@strip_count() {
    var in_strip: u32 = 0  // This is at most 2^21.
    for word in @strip(strip) { in_strip = in_strip +% u32(word.count_ones()) }
    total += in_strip
  }

  total
}

// Returns the smallest area that has every set pixel, or none if there aren't any.
pub simd fn Board.bounds(self) -> Area? {
  var area = Area { left: @width, top: @height, right: -1, bottom: -1 }
  for strip in 0..@strip_count() {
    words = @strip(strip)
    var columns: u32 = 0
    for word in words { columns |= word }
    if columns == 0 { continue }

    area.left = min(area.left, strip * strip_width + columns.trailing_zeros())
    area.right = strip * strip_width + columns.bit_width() - 1
    if words[..area.top].find_where(word => word != 0) is some(y) { area.top = y }
    if words.find_last_where(word => word != 0) is some(y) { area.bottom = max(area.bottom, y) }
  }

  if area.right < 0 { none } else { area }
}

// Returns the set pixel that's nearest to `target`. A tie goes to the first in reading order.
pub fn Board.nearest(self, target: Point) -> Point? {
  require 0 <= target.y < @height
  claim if @is_trimmed() and result is some(point) { @holds(point.x, point.y) }

  // It looks at the rows from the target's outward, until they're all too far.
  var best: Point? = none, least = (Int.max_value(), 0)
  for away in 0..@height {
    invariant if @is_trimmed() and best is some(point) { @holds(point.x, point.y) }

    if away * away > least.0 { break }
    for y in [target.y - away, target.y + away] {
      if not (0 <= y < @height) { continue }
      @each_run(y, (left, right) => {
        invariant if @is_trimmed() and best is some(point) { @holds(point.x, point.y) }

        x = target.x.clamp(left, right)
        rank = ((x - target.x).pow(2) + away * away, y)
        if rank < least { (best, least) = (Point { x, y }, rank) }
      })
    }
  }

  best
}

// Cuts the set pixels into rectangles that don't overlap, in reading order. A run of pixels joins
// the one above it if they have the same ends.
pub fn Board.areas(self) -> List<Area> {
  var areas = List<Area>(), latest = Map<(Int, Int), Int>()
  for y in 0..@height {
    @each_run(y, (left, right) => {
      if latest.get((left, right)) is some(index) and areas[index].bottom == y - 1 {
        areas[index].bottom = y
      } else {
        latest[(left, right)] = areas.size
        areas.push(Area { left, top: y, right, bottom: y })
      }
    })
  }

  areas
}

// Calls `visit` with the first and last column of each run of set pixels in a row.
fn Board.each_run(self, y: Int, visit: fn(Int, Int)) {
  var run_start: Int? = none
  for strip in 0..@strip_count() {
    invariant @is_in_run(run_start, strip * strip_width, y)

    word = @strip(strip)[y]
    var edges = word ^ ((word <<% 1) | u32(Int(run_start is not none)))
    spec var done = 0
    while edges != 0 {
      invariant 0 <= done <= 32 and @is_in_run(run_start, strip * strip_width + done, y)
      invariant if @is_trimmed() {
        every bit in 0..32 {
          has_bit(edges, bit) == (done <= bit and @is_edge(strip * strip_width + bit, y))
        }
      }

      proof lowest_bit(edges)
      proof run_goes_on(self, run_start, strip, done, edges.trailing_zeros(), y)
      spec done = edges.trailing_zeros() + 1
      x = strip * strip_width + edges.trailing_zeros()
      if run_start.take() is some(left) { visit(left, x - 1) } else { run_start = x }
      edges &= edges - 1
    }

    proof run_goes_on(self, run_start, strip, done, strip_width, y)
  }

  if run_start is some(left) { visit(left, @width - 1) }
}

pub simd fn Board.clear(edit self) {
  claim @is_blank()

  for strip in 0..@strip_count() {
    invariant every done in 0..strip {
      every y in 0..@height { @word(done, y) == 0 }
    }

    edit words = @words[@index(strip, 0)..@index(strip, @height.round_up(patch_height))]
    clear_patches(edit words)
  }
}

inline fn clear_patches(edit words: [u32]) {
  claim every i in 0..words.size / patch_height * patch_height { words[i] == 0 }

  for at in 0..words.size / patch_height {
    store(edit words, at * patch_height, [u32(0); patch_height])
  }
}

pub fn Board.add(edit self, point: Point) {
  claim every x: Int {
    every y: Int {
      @holds(x, y) == ((old self).holds(x, y) or (x == point.x and y == point.y))
    }
  }

  claim if (old self).is_trimmed() { @is_trimmed() }

  @add_area(Area { left: point.x, top: point.y, right: point.x, bottom: point.y })
}

pub fn Board.add_area(edit self, area: Area) {
  require 0 <= area.left <= area.right < @width, 0 <= area.top <= area.bottom < @height
  claim every x: Int {
    every y: Int { @holds(x, y) == ((old self).holds(x, y) or area.holds(x, y)) }
  }

  claim if (old self).is_trimmed() { @is_trimmed() }

  for strip in area.left / strip_width..area.right / strip_width + 1 {
    invariant every each in 0..@strip_count() {
      every y in 0..@height {
        every bit in 0..32 {
          has_bit(@word(each, y), bit)
            == (has_bit((old self).word(each, y), bit)
              or (each < strip and area.holds(each * strip_width + bit, y)))
        }
      }
    }

    mask = column_mask(strip, area.left, area.right)
    @mask_rows(strip, area.top, area.bottom + 1, ~mask, mask)
  }
}

// In the rows of a strip from `top` up to `end`, keeps only the `kept` bits, and then flips some.
inline fn Board.mask_rows(edit self, strip: Int, top: Int, end: Int, kept: u32, flipped: u32) {
  claim every each in 0..@strip_count() {
    every y in 0..@height {
      every bit in 0..32 {
        had = has_bit((old self).word(each, y), bit)
        has_bit(@word(each, y), bit)
          == if each == strip and top <= y < end {
            (had and has_bit(kept, bit)) != has_bit(flipped, bit)
          } else {
            had
          }
      }
    }
  }

  for edit word in @strip(strip)[top..end] { word = (word & kept) ^ flipped }
}

// Removes a word's pixels from `count` rows, where the first has its bit 0 at `corner`. Whatever
// falls outside the board is ignored.
pub inline fn Board.remove_rows(edit self, corner: Point, count: Int, word: u32) {
  claim every x: Int {
    every y: Int {
      @holds(x, y)
        == ((old self).holds(x, y)
          and not (corner.y <= y < corner.y + count and has_bit(word, x - corner.x)))
    }
  }

  claim if (old self).is_trimmed() { @is_trimmed() }

  (top, end) = (max(corner.y, 0), min(corner.y + count, @height))
  if top >= end { return }

  for part in 0..2 {
    invariant every each in 0..@strip_count() {
      every y in 0..@height {
        every bit in 0..32 {
          is_removed = each < corner.x.floor_div(strip_width) + part
            and top <= y < end
            and has_bit(word, each * strip_width + bit - corner.x)
          has_bit(@word(each, y), bit)
            == (has_bit((old self).word(each, y), bit) and not is_removed)
        }
      }
    }

    strip = corner.x.floor_div(strip_width) + part
    if not (0 <= strip < @strip_count()) { continue }
    @mask_rows(strip, top, end, ~shifted_part(word, corner.x.floor_mod(strip_width), part), 0)
  }
}

// Moves a word's pixels to the right. Returns those that are then in this strip, if `part` is 0, or
// in the next.
inline fn shifted_part(word: u32, shift: Int, part: Int) -> u32 {
  require 0 <= shift < strip_width, 0 <= part < 2
  claim every bit in 0..32 {
    has_bit(result, bit) == has_bit(word, part * strip_width + bit - shift)
  } by bits

  if part == 0 { word <<% shift } else { (word >> 1) >> (31 - shift) }
}

// Swaps the set and the unset pixels.
pub simd fn Board.invert(edit self) {
  claim every x in 0..@width {
    every y in 0..@height { @holds(x, y) == not (old self).holds(x, y) }
  }

  claim @is_trimmed()

  for strip in 0..@strip_count() {
    invariant every x in 0..@width {
      every y in 0..@height {
        @holds(x, y) == ((old self).holds(x, y) != (x / strip_width < strip))
      }
    }

    @mask_rows(strip, 0, @height, u32.max_value(), u32.max_value())
  }

  @trim()
}

// Drops any bits that have been set beyond the board's width.
pub inline fn Board.trim(edit self) {
  claim every x: Int {
    every y: Int { @holds(x, y) == (old self).holds(x, y) }
  }

  claim @is_trimmed()

  last = @strip_count() - 1
  inside = column_mask(last, 0, @width - 1)
  if inside == u32.max_value() { return }

  @mask_rows(last, 0, @height, inside, 0)
}

// Keeps only the pixels that `other` has too.
pub simd fn Board.intersect(edit self, other: Board) {
  claim every x: Int {
    every y: Int {
      @holds(x, y) == ((old self).holds(x, y) and other.holds(x, y))
    }
  }

  claim if (old self).is_trimmed() { @is_trimmed() }

  @keep_where(other, true)
}

// Removes the pixels that `other` has.
pub simd fn Board.subtract(edit self, other: Board) {
  claim every x: Int {
    every y: Int {
      @holds(x, y) == ((old self).holds(x, y) and not other.holds(x, y))
    }
  }

  claim if (old self).is_trimmed() { @is_trimmed() }

  @keep_where(other, false)
}

// Adds the pixels that `other` has.
pub simd fn Board.unite(edit self, other: Board) {
  require other.width == @width, other.height == @height
  claim every x: Int {
    every y: Int {
      @holds(x, y) == ((old self).holds(x, y) or other.holds(x, y))
    }
  }

  claim if (old self).is_trimmed() and other.is_trimmed() { @is_trimmed() }

  for strip in 0..@strip_count() {
    invariant every each in 0..@strip_count() {
      every y in 0..@height {
        every bit in 0..32 {
          has_bit(@word(each, y), bit)
            == (has_bit((old self).word(each, y), bit)
              or (each < strip and has_bit(other.word(each, y), bit)))
        }
      }
    }

    edit ours = @strip(strip)
    theirs = other.strip(strip)[..ours.size]
    for y in 0..ours.size { ours[y] |= theirs[y] }
  }
}

inline fn Board.keep_where(edit self, other: Board, is_set: Bool) {
  require other.width == @width, other.height == @height
  claim @is_filtered(old self, other, is_set, @strip_count())

  for strip in 0..@strip_count() {
    invariant @is_filtered(old self, other, is_set, strip)

    edit ours = @strip(strip)
    theirs = other.strip(strip)[..ours.size]
    for y in 0..ours.size {
      ours[y] &= if is_set { theirs[y] } else { ~theirs[y] }
    }
  }
}

// Adds an image with its top left corner at `corner`. Whatever falls outside the board is cut off.
pub inline fn Board.stamp(edit self, image: Board, corner: Point) {
  claim if image.is_trimmed() {
    every x in 0..@width {
      every y in 0..@height {
        @holds(x, y) == ((old self).holds(x, y) or image.holds(x - corner.x, y - corner.y))
      }
    }
  }

  claim if image.is_trimmed() and (old self).is_trimmed() { @is_trimmed() }

  first_row = max(0, -corner.y)
  end_row = min(image.height, @height - corner.y)
  if first_row >= end_row { return }

  top = corner.y + first_row
  shift = corner.x.floor_mod(strip_width)
  for part in 0..image.strip_count() {
    invariant not image.is_trimmed() or every each in 0..@strip_count() {
      every y in 0..@height {
        every bit in 0..32 {
          x = each * strip_width + bit
          is_added = x < @width
            and x - corner.x < part * strip_width
            and image.holds(x - corner.x, y - corner.y)
          has_bit(@word(each, y), bit) == (has_bit((old self).word(each, y), bit) or is_added)
        }
      }
    }

    rows = image.strip(part)[first_row..end_row]
    prove not image.is_trimmed() or every y in 0..rows.size {
      every bit in 0..32 {
        has_bit(rows[y], bit) == image.holds(part * strip_width + bit, first_row + y)
      }
    }

    strip = corner.x.floor_div(strip_width) + part
    @add_rows(strip, top, rows, shift, 0)

    spills_over = shift > 0 and shift + image.width - part * strip_width > strip_width
    if spills_over { @add_rows(strip + 1, top, rows, shift, 1) }
  }
}

// Adds one `shifted_part` of each row to a strip, from `top` down.
inline fn Board.add_rows(edit self, strip: Int, top: Int, rows: [u32], shift: Int, part: Int) {
  require 0 <= shift < strip_width, 0 <= part < 2
  claim every each in 0..@strip_count() {
    every y in 0..@height {
      every bit in 0..32 {
        is_added = each == strip
          and top <= y < top + rows.size
          and bit < @bits_in(strip)
          and has_bit(rows[y - top], part * strip_width + bit - shift)
        has_bit(@word(each, y), bit) == (has_bit((old self).word(each, y), bit) or is_added)
      }
    }
  }

  if not (0 <= strip < @strip_count()) { return }

  inside = column_mask(strip, 0, @width - 1)
  edit words = @strip(strip)[top..top + rows.size]
  for y in 0..rows.size { words[y] |= shifted_part(rows[y], shift, part) & inside }
}
