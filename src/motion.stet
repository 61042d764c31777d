// Moves a whole board of positions by every legal input at once, with shifts and masks.
//
// Away from the walls, every push has an opposite, so a step backward in time is the same as a step
// forward. They differ only at a wall, where a whole band of positions lands on one line.
import ./board { Board, Length, column_mask, has_bit }
import ./joystick { Speed, Step }

// Going forward finds where the positions can lead, and going backward finds what can lead to them.
pub type Flow = forward | backward

// `blank` stands in for the strips beyond the left and right edges.
pub type Motion { speeds: List<Speed>, blank: List<u64> }

pub fn Motion.new(speeds: [Speed], height: Length) -> Motion {
  Motion { speeds, blank: List.filled(height, u64(0)) }
}

// Sets `out` to the positions that are one input away from `positions`.
pub fn Motion.step(self, flow: Flow, positions: Board, edit out: Board) {
  require positions.height == @blank.size
  require out.width == positions.width, out.height == positions.height

  out.rewrite_strips((first, edit words) => @step_strips(flow, positions, first, edit words))
}

// Each strip is finished before the next is begun, so that it stays in the cache.
simd fn Motion.step_strips(self, flow: Flow, positions: Board, first: Int, edit out: [u64]) {
  height = positions.height
  var sideways = List.filled(height, u64(0))
  for index in 0..out.size / height {
    strip = first + index
    here = positions.strip(strip)
    edit words = out[index * height..(index + 1) * height]
    words.copy_from(here)
    for speed in @speeds {
      spread_sideways(flow, positions, strip, @blank, speed.straight, edit words)
      spread_upright(flow, here, speed.straight, edit words)

      // The four diagonals are a push left or right, and then a push up or down.
      sideways.fill(0)
      spread_sideways(flow, positions, strip, @blank, speed.diagonal, edit sideways)
      spread_upright(flow, sideways, speed.diagonal, edit words)
    }
  }
}

// A run of columns or of rows, including both ends.
data Span { first: Int, last: Int }

// Calls `link(from, to)` for each of an axis's two walls. If any position in `from` is set, then
// all of those in `to` are one push away.
inline fn each_wall(flow: Flow, length: Length, step: Step, link: fn(Span, Span)) {
  depth = min(step, length)
  for is_far in [false, true] {
    at = if is_far { length - 1 } else { 0 }
    wall = Span { first: at, last: at }
    band = Span { first: max(at - depth + 1, 0), last: min(at + depth - 1, length - 1) }
    match flow {
      :forward => link(band, wall)
      :backward => link(wall, band)
    }
  }
}

// Adds to `out` the part of one strip that's a push left or right away from `positions`.
inline fn spread_sideways(
  flow: Flow,
  positions: Board,
  strip: Int,
  blank: [u64],
  step: Step,
  edit out: [u64],
) {
  if step == 0 { return }

  here = positions.strip(strip)[..out.size]
  left = (if strip > 0 { positions.strip(strip - 1) } else { blank })[..out.size]
  right = (if strip + 1 < positions.strip_count() {
    positions.strip(strip + 1)
  } else {
    blank
  })[..out.size]

  for y in 0..out.size {
    out[y] |= shifted_both_ways(left[y], here[y], right[y], step)
  }

  each_wall(flow, positions.width, step, (from, to) => {
    targets = column_mask(strip, to.first, to.last)
    if targets == 0 { return }

    for source in from.first / board.strip_width..=from.last / board.strip_width {
      tested = column_mask(source, from.first, from.last)
      words = positions.strip(source)[..out.size]
      for y in 0..out.size {
        out[y] |= if words[y] & tested != 0 { targets } else { 0 }
      }
    }
  })
}

// Returns the pixels of the word `here` that have a set pixel `step` to their left or right.
inline fn shifted_both_ways(left: u64, here: u64, right: u64, step: Step) -> u64 {
  require step > 0
  claim every x in 0..64 {
    has_bit(result, x)
      == (is_set(left, here, right, x - step) or is_set(left, here, right, x + step))
  } by bits

  (here <<% step) | (left >> (64 - step)) | (here >> step) | (right <<% (64 - step))
}

// Reads three words as one row of pixels, from -64 to 127.
spec fn is_set(left: u64, here: u64, right: u64, x: Int) -> Bool {
  has_bit(left, x + 64) or has_bit(here, x) or has_bit(right, x - 64)
}

// Adds to `out` the positions that are a push up or down away from those in `words`.
inline fn spread_upright(flow: Flow, words: [u64], step: Step, edit out: [u64]) {
  require words.size == out.size

  if step == 0 { return }

  for y in step..out.size { out[y] |= words[y - step] }
  for y in step..out.size { out[y - step] |= words[y] }

  each_wall(flow, out.size, step, (from, to) => {
    var columns: u64 = 0
    for y in from.first..=from.last { columns |= words[y] }
    for y in to.first..=to.last { out[y] |= columns }
  })
}
