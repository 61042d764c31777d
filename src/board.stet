// A bitboard: a set of pixels, with one bit for each.
//
// The board is cut into upright strips that are 64 pixels wide, and each strip has a word for each
// row, from the top down. So moving a picture up or down only changes an index, and moving it
// sideways shifts a run of words by one amount. Both make loops that can be vectorized.
import ./geometry { Area, Point }

pub const strip_width = 64

// Less than this isn't worth handing to another core. An arcade screen has 1,152 words.
const words_per_job = 4096

pub type Length = Int where 1 <= it <= 1 << 16

// Bit 0 of a word is its leftmost pixel. The bits beyond the board's width are always 0.
pub type Board { pub readonly width: Length, pub readonly height: Length, words: List<u64> }

pub fn Board.new(width: Length, height: Length) -> Board {
  Board { width, height, words: List.filled(width.ceil_div(strip_width) * height, u64(0)) }
}

pub spec fn has_bit(word: u64, bit: Int) -> Bool { 0 <= bit < 64 and (word >> bit) & 1 == 1 }

// Returns the bits of a strip's word that stand for the columns from `left` to `right`.
pub inline fn column_mask(strip: Int, left: Int, right: Int) -> u64 {
  claim every bit in 0..64 {
    has_bit(result, bit) == (left <= strip * strip_width + bit <= right)
  }

  low = max(left - strip * strip_width, 0)
  high = min(right - strip * strip_width, 63)
  if low > high { return 0 }
  bit_range(low, high)
}

inline fn bit_range(low: Int, high: Int) -> u64 {
  require 0 <= low <= high < 64
  claim every bit in 0..64 { has_bit(result, bit) == (low <= bit <= high) } by bits

  (u64.max_value() <<% low) & (u64.max_value() >> (63 - high))
}

pub inline fn Board.strip_count(self) -> Int { (@width + strip_width - 1) / strip_width }

pub inline fn Board.strip(self, strip: Int) -> [u64] {
  @words[strip * @height..(strip + 1) * @height]
}

pub fn Board.area(self) -> Area { Area.of_size(@width, @height) }

pub fn Board.has(self, point: Point) -> Bool {
  @area().has(point)
    and (@strip(point.x / strip_width)[point.y] >> (point.x % strip_width)) & 1 == 1
}

pub fn Board.is_empty(self) -> Bool { @words.all(word => word == 0) }

pub simd fn Board.count(self) -> Int {
  var total = 0
  for word in @words { total = total +% word.count_ones() }  // This is at most 2^32.
  total
}

// Returns the smallest area that has every set pixel, or none if there aren't any.
pub simd fn Board.bounds(self) -> Area? {
  var area = Area { left: @width, top: @height, right: -1, bottom: -1 }
  for strip in 0..@strip_count() {
    words = @strip(strip)
    var columns: u64 = 0
    for word in words { columns |= word }
    if columns == 0 { continue }

    area.left = min(area.left, strip * strip_width + columns.trailing_zeros())
    area.right = strip * strip_width + columns.bit_width() - 1
    if words[..area.top].find_where(word => word != 0) is some(y) { area.top = y }
    if words.find_last_where(word => word != 0) is some(y) { area.bottom = max(area.bottom, y) }
  }

  if area.right < 0 { none } else { area }
}

// Returns the set pixel that's nearest to `target`. A tie goes to the first in reading order.
pub fn Board.nearest(self, target: Point) -> Point? {
  var best: Point? = none, least = Int.max_value()
  for y in 0..@height {
    @each_run(y, (left, right) => {
      x = target.x.clamp(left, right)
      distance = (x - target.x).pow(2) + (y - target.y).pow(2)
      if distance < least { (best, least) = (Point { x, y }, distance) }
    })
  }

  best
}

// Cuts the set pixels into rectangles that don't overlap, in reading order. A run of pixels joins
// the one above it if they have the same ends.
pub fn Board.areas(self) -> List<Area> {
  var areas = List<Area>(), latest = Map<(Int, Int), Int>()
  for y in 0..@height {
    @each_run(y, (left, right) => {
      if latest.get((left, right)) is some(index) and areas[index].bottom == y - 1 {
        areas[index].bottom = y
      } else {
        latest[(left, right)] = areas.size
        areas.push(Area { left, top: y, right, bottom: y })
      }
    })
  }

  areas
}

// Calls `visit` with the first and last column of each run of set pixels in a row.
fn Board.each_run(self, y: Int, visit: fn(Int, Int)) {
  var run_start: Int? = none
  for strip in 0..@strip_count() {
    word = @strip(strip)[y]
    var edges = word ^ ((word <<% 1) | u64(Int(run_start is not none)))
    while edges != 0 {
      x = strip * strip_width + edges.trailing_zeros()
      if run_start.take() is some(left) { visit(left, x - 1) } else { run_start = x }
      edges &= edges - 1
    }
  }

  if run_start is some(left) { visit(left, @width - 1) }
}

pub fn Board.clear(edit self) { @words.fill(0) }

pub fn Board.add(edit self, point: Point) {
  @add_area(Area { left: point.x, top: point.y, right: point.x, bottom: point.y })
}

pub fn Board.add_area(edit self, area: Area) {
  require 0 <= area.left <= area.right < @width, 0 <= area.top <= area.bottom < @height

  for strip in area.left / strip_width..=area.right / strip_width {
    mask = column_mask(strip, area.left, area.right)
    for y in area.top..=area.bottom { @words[strip * @height + y] |= mask }
  }
}

// Has `fill` rewrite the board, on all cores if it's large. Each call gets the number of a strip,
// and the words of one or more strips from there on. Bits beyond the board's width are dropped.
pub inline fn Board.rewrite_strips(edit self, fill: pure fn(Int, edit [u64])) {
  height = @height
  @words.parallel_chunks(words_per_job.round_up(height), (start, edit words) => {
    fill(start / height, edit words)
  })

  last = @strip_count() - 1
  inside = column_mask(last, 0, @width - 1)
  for edit word in @words[last * height..] { word &= inside }
}

// Keeps only the pixels that `other` has too.
pub simd fn Board.intersect(edit self, other: Board) {
  require other.width == @width, other.height == @height, other.words.size == @words.size

  for i in 0..@words.size { @words[i] &= other.words[i] }
}

// Removes the pixels that `other` has.
pub simd fn Board.subtract(edit self, other: Board) {
  require other.width == @width, other.height == @height, other.words.size == @words.size

  for i in 0..@words.size { @words[i] &= ~other.words[i] }
}

// Adds an image with its top left corner at `corner`. Whatever falls outside the board is cut off.
pub inline fn Board.stamp(edit self, image: Board, corner: Point) {
  first_row = max(0, -corner.y)
  end_row = min(image.height, @height - corner.y)
  if first_row >= end_row { return }

  top = corner.y + first_row
  shift = corner.x.floor_mod(strip_width)
  for part in 0..image.strip_count() {
    rows = image.strip(part)[first_row..end_row]
    strip = corner.x.floor_div(strip_width) + part
    @add_rows(strip, top, rows, word => word <<% shift)

    spills_over = shift > 0 and shift + image.width - part * strip_width > strip_width
    if spills_over {
      @add_rows(strip + 1, top, rows, word => word >> (strip_width - shift))
    }
  }
}

inline fn Board.add_rows(edit self, strip: Int, top: Int, rows: [u64], shifted: fn(u64) -> u64) {
  if not (0 <= strip < @strip_count()) { return }

  inside = column_mask(strip, 0, @width - 1)
  start = strip * @height + top
  edit words = @words[start..start + rows.size]
  for y in 0..rows.size { words[y] |= shifted(rows[y]) & inside }
}
