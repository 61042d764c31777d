// Moves a whole board of positions by every legal input at once, with shifts and masks.
//
// Away from the walls, every push has an opposite, so a step backward in time is the same as a step
// forward. They differ only at a wall, where a whole band of positions lands on one line.
import ./board { Board, Length, column_mask, has_bit, strip_width }
import ./fused { Strokes }
import ./joystick { Speed, Step }

// Going forward finds where the positions can lead, and going backward finds what can lead to them.
pub type Flow = forward | backward

// What becomes of the board that a step reads. Clearing it on the way is cheaper than afterward.
pub type Source = kept | cleared

// `blank` stands in for the strips beyond the left and right edges.
pub type Motion { speeds: List<Speed>, strokes: Strokes?, blank: List<u32> }

pub fn Motion.new(speeds: [Speed], height: Length) -> Motion {
  Motion { speeds, strokes: Strokes.of(speeds), blank: List.filled(height, u32(0)) }
}

// Replaces the hit positions in `board` with the unhit ones that are one input away from
// `positions`. Going forward, it returns how many those are. Going backward, it returns how many
// other unhit ones there are, which are the doomed ones. The margin of `positions` may change.
pub fn Motion.advance(
  self,
  flow: Flow,
  edit positions: Board,
  edit board: Board,
  source: Source = :kept,
) -> Int {
  if @strokes is some(strokes) and fused.fits(positions) {
    return match flow {
      :forward => strokes.forward(edit positions, edit board, source)
      :backward => strokes.backward(edit positions, edit board, source)
    }
  }

  count = @plain_advance(flow, positions, edit board)
  if source is :cleared { positions.clear() }
  count
}

pub simd fn Motion.plain_advance(self, flow: Flow, positions: Board, edit board: Board) -> Int {
  require positions.height == @blank.size
  require board.width == positions.width, board.height == positions.height

  unhit = board.width * board.height - board.count()
  var spread = copy @blank, sideways = copy @blank

  // Each strip is finished before the next is begun, so that it stays in the cache.
  for strip in 0..positions.strip_count() {
    here = positions.strip(strip)
    spread.copy_from(here)
    for speed in @speeds {
      spread_sideways(flow, positions, strip, @blank, speed.straight, edit spread)
      spread_upright(flow, here, speed.straight, edit spread)

      // The four diagonals are a push left or right, and then a push up or down.
      sideways.fill(0)
      spread_sideways(flow, positions, strip, @blank, speed.diagonal, edit sideways)
      spread_upright(flow, sideways, speed.diagonal, edit spread)
    }

    edit words = board.strip(strip)[..spread.size]
    for y in 0..spread.size { words[y] = spread[y] & ~words[y] }
  }

  board.trim()
  if flow is :forward { board.count() } else { unhit - board.count() }
}

// A run of columns or of rows, including both ends.
data Span { first: Int, last: Int }

// Calls `link(from, to)` for each of an axis's two walls. If any position in `from` is set, then
// all of those in `to` are one push away.
inline fn each_wall(flow: Flow, length: Length, step: Step, link: fn(Span, Span)) {
  depth = min(step, length)
  for is_far in [false, true] {
    at = if is_far { length - 1 } else { 0 }
    wall = Span { first: at, last: at }
    band = Span { first: max(at - depth + 1, 0), last: min(at + depth - 1, length - 1) }
    match flow {
      :forward => link(band, wall)
      :backward => link(wall, band)
    }
  }
}

// Adds to `out` the part of one strip that's a push left or right away from `positions`.
inline fn spread_sideways(
  flow: Flow,
  positions: Board,
  strip: Int,
  blank: [u32],
  step: Step,
  edit out: [u32],
) {
  if step == 0 { return }

  for offset in [-step, step] {
    source = strip + offset.floor_div(strip_width)
    left = strip_or_blank(positions, source, blank)[..out.size]
    right = strip_or_blank(positions, source + 1, blank)[..out.size]
    skipped = offset.floor_mod(strip_width)
    for y in 0..out.size { out[y] |= straddling(left[y], right[y], skipped) }
  }

  each_wall(flow, positions.width, step, (from, to) => {
    targets = column_mask(strip, to.first, to.last)
    if targets == 0 { return }

    for source in from.first / strip_width..=from.last / strip_width {
      tested = column_mask(source, from.first, from.last)
      words = positions.strip(source)[..out.size]
      for y in 0..out.size {
        out[y] |= if words[y] & tested != 0 { targets } else { 0 }
      }
    }
  })
}

inline fn strip_or_blank(positions: Board, strip: Int, blank: [u32]) -> [u32] {
  if 0 <= strip < positions.strip_count() { positions.strip(strip) } else { blank }
}

// Reads two words as one row of pixels, and returns the word that follows the first `skipped`.
inline fn straddling(left: u32, right: u32, skipped: Int) -> u32 {
  require 0 <= skipped < 32
  claim every x in 0..32 {
    has_bit(result, x) == (has_bit(left, x + skipped) or has_bit(right, x + skipped - 32))
  } by bits

  (left >> skipped) | ((right <<% 1) <<% (31 - skipped))
}

// Adds to `out` the positions that are a push up or down away from those in `words`.
inline fn spread_upright(flow: Flow, words: [u32], step: Step, edit out: [u32]) {
  require words.size == out.size

  if step == 0 { return }

  for y in step..out.size { out[y] |= words[y - step] }
  for y in step..out.size { out[y - step] |= words[y] }

  each_wall(flow, out.size, step, (from, to) => {
    var columns: u32 = 0
    for y in from.first..=from.last { columns |= words[y] }
    for y in to.first..=to.last { out[y] |= columns }
  })
}
