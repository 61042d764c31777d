// Moves a whole board of positions by every legal input at once, with shifts and masks.
//
// Away from the walls, every push has an opposite, so a step backward in time is the same as a step
// forward. They differ only at a wall, where a whole band of positions lands on one line.
part push, proofs/motion

import ./board { Board, Length, column_mask, has_bit, load, store, strip_width, patch_height }
import ./fused { Strokes }
import ./joystick { Input, Speed, Step, is_legal, max_step, stopped }

// Going forward finds where the positions can lead, and going backward finds what can lead to them.
pub type Flow = forward | backward

// What becomes of the board that a step reads. Clearing it on the way is cheaper than afterward.
pub type Source = kept | cleared

// `blank` stands in for the strips beyond the left and right edges.
pub type Motion { pub readonly speeds: List<Speed>, strokes: Strokes?, blank: List<u32> }
  claim every word in @blank { word == 0 }
  claim if @strokes is some(strokes) { strokes.stand_for(@speeds) }

pub fn Motion.new(speeds: [Speed], height: Length) -> Motion {
  Motion { speeds, strokes: Strokes.of(speeds), blank: List.filled(height, u32(0)) }
}

// Whether a player who heads for x,y ends up on one of the positions.
pub spec fn lands_on(positions: Board, x: Int, y: Int) -> Bool {
  positions.holds(stopped(x, positions.width), stopped(y, positions.height))
}

// Whether some legal input leads from x,y to one of the positions.
pub spec fn leads_to(speeds: [Speed], positions: Board, x: Int, y: Int) -> Bool {
  opaque
  any input: Input {
    is_legal(speeds, input) and lands_on(positions, x + input.dx(), y + input.dy())
  }
}

// Whether `earlier` has exactly the unhit positions that can lead to one of `later`.
pub spec fn is_step_back(speeds: [Speed], later: Board, hits: Board, earlier: Board) -> Bool {
  every x in 0..later.width {
    every y in 0..later.height {
      earlier.holds(x, y) == (not hits.holds(x, y) and leads_to(speeds, later, x, y))
    }
  }
}

// Replaces the hit positions in `board` with the unhit ones that are one input away from
// `positions`. Going forward, it returns how many those are. Going backward, it returns how many
// other unhit ones there are, which are the doomed ones. The padding of `positions` may change.
pub fn Motion.advance(
  self,
  flow: Flow,
  edit positions: Board,
  edit board: Board,
  source: Source = :kept,
) -> Int {
  claim if flow is :backward and (old positions).is_trimmed() {
    is_step_back(@speeds, old positions, old board, board) and board.is_trimmed()
  }

  claim if flow is :backward {
    if source is :cleared {
      positions.is_blank()
    } else {
      fused.has_same_rows(positions, old positions, 0)
    }
  }

  if @strokes is some(strokes) and fused.fits(positions) {
    return match flow {
      :forward => strokes.forward(edit positions, edit board, source)
      :backward => strokes.backward(edit positions, edit board, source)
    }
  }

  count = @plain_advance(flow, positions, edit board)
  if source is :cleared { positions.clear() }
  count
}

pub simd fn Motion.plain_advance(self, flow: Flow, positions: Board, edit board: Board) -> Int {
  require positions.height == @blank.size
  require board.width == positions.width, board.height == positions.height
  spec is_covered = flow is :backward and positions.is_trimmed()
  claim if is_covered { is_step_back(@speeds, positions, old board, board) }
  claim board.is_trimmed()

  unhit = board.width * board.height - board.count()
  var spread = copy @blank, sideways = copy @blank

  // Each strip is finished before the next is begun, so that it stays in the cache.
  for strip in 0..positions.strip_count() {
    invariant if is_covered {
      every x in 0..board.width {
        every y in 0..board.height {
          board.holds(x, y)
            == if x / strip_width < strip {
              not (old board).holds(x, y) and leads_to(@speeds, positions, x, y)
            } else {
              (old board).holds(x, y)
            }
        }
      }
    }

    @spread_strip(flow, positions, strip, edit sideways, edit spread)
    keep_unhit(spread, strip, edit board)
  }

  board.trim()
  if flow is :forward { board.count() } else { unhit - board.count() }
}

// Sets `spread` to the part of one strip that's an input away from `positions`. If this is inline,
// a whole run is a tenth slower.
simd fn Motion.spread_strip(
  self,
  flow: Flow,
  positions: Board,
  strip: Int,
  edit sideways: [u32],
  edit spread: [u32],
) {
  require 0 <= strip < positions.strip_count(),
    spread.size == positions.height,
    sideways.size == spread.size
  spec is_covered = flow is :backward and positions.is_trimmed()
  claim if is_covered {
    every y in 0..spread.size {
      every bit in 0..positions.bits_in(strip) {
        has_bit(spread[y], bit) == leads_to(@speeds, positions, strip * strip_width + bit, y)
      }
    }
  }

  here = positions.strip(strip)
  spread.copy_from(here)
  for done, speed in @speeds {
    invariant if is_covered {
      every y in 0..spread.size {
        every bit in 0..positions.bits_in(strip) {
          has_bit(spread[y], bit)
            == leads_by_first(@speeds, done, positions, strip * strip_width + bit, y)
        }
      }
    }

    @spread_speed(flow, positions, strip, speed, edit sideways, edit spread)
  }
}

// Adds to `spread` the part of one strip that's a push at this speed away from `positions`.
inline fn Motion.spread_speed(
  self,
  flow: Flow,
  positions: Board,
  strip: Int,
  speed: Speed,
  edit sideways: [u32],
  edit spread: [u32],
) {
  require 0 <= strip < positions.strip_count(),
    spread.size == positions.height,
    sideways.size == spread.size
  claim if flow is :backward and positions.is_trimmed() {
    every y in 0..spread.size {
      every bit in 0..positions.bits_in(strip) {
        has_bit(spread[y], bit)
          == (has_bit((old spread)[y], bit)
            or pushes_onto(speed, positions, strip * strip_width + bit, y))
      }
    }
  }

  spread_sideways(flow, positions, strip, @blank, speed.straight, edit spread)
  spread_upright(flow, positions.strip(strip), speed.straight, edit spread)

  // The four diagonals are a push left or right, and then a push up or down.
  sideways.fill(0)
  spread_sideways(flow, positions, strip, @blank, speed.diagonal, edit sideways)
  spread_upright(flow, sideways, speed.diagonal, edit spread)
}

// Replaces the hit positions in one strip with the unhit ones that `spread` has.
inline fn keep_unhit(spread: [u32], strip: Int, edit board: Board) {
  require 0 <= strip < board.strip_count(), spread.size == board.height
  claim every each in 0..board.strip_count() {
    every y in 0..board.height {
      board.word(each, y)
        == if each == strip {
          spread[y] & ~(old board).word(each, y)
        } else {
          (old board).word(each, y)
        }
    }
  }

  edit words = board.strip(strip)[..spread.size]
  for y in 0..spread.size { words[y] = spread[y] & ~words[y] }
}

// A run of columns or of rows, including both ends.
data Extent { first: Int, last: Int }

// Calls `link(from, to)` for each of an axis's two walls. If any position in `from` is set, then
// all of those in `to` are one push away.
inline fn each_wall(flow: Flow, length: Length, step: Step, link: fn(Extent, Extent)) {
  for is_far in [false, true] { at_wall(flow, length, step, is_far, link) }
}

// The same for one wall.
inline fn at_wall(flow: Flow, length: Length, step: Int, is_far: Bool, link: fn(Extent, Extent)) {
  depth = min(step, length)
  at = if is_far { length - 1 } else { 0 }
  wall = Extent { first: at, last: at }
  band = Extent { first: max(at - depth + 1, 0), last: min(at + depth - 1, length - 1) }
  match flow {
    :forward => link(band, wall)
    :backward => link(wall, band)
  }
}

// Adds to `out` the part of one strip that's a push left or right away from `positions`.
inline fn spread_sideways(
  flow: Flow,
  positions: Board,
  strip: Int,
  blank: [u32],
  step: Step,
  edit out: [u32],
) {
  require 0 <= strip < positions.strip_count(), out.size == positions.height
  proved require every word in blank { word == 0 }
  claim if flow is :backward and positions.is_trimmed() {
    every y in 0..out.size {
      every bit in 0..positions.bits_in(strip) {
        x = strip * strip_width + bit
        is_added =
          step > 0 and (lands_on(positions, x - step, y) or lands_on(positions, x + step, y))
        has_bit(out[y], bit) == (has_bit((old out)[y], bit) or is_added)
      }
    }
  }

  if step == 0 { return }

  add_shifted(positions, strip, blank, -step, edit out)
  add_shifted(positions, strip, blank, step, edit out)
  each_wall(
    flow,
    positions.width,
    step,
    (from, to) => link_columns(positions, strip, from, to, edit out),
  )
}

// Adds to `out` each pixel of one strip that has a position `offset` to its right.
inline fn add_shifted(positions: Board, strip: Int, blank: [u32], offset: Int, edit out: [u32]) {
  proved require out.size == positions.height, every word in blank { word == 0 }
  claim if positions.is_trimmed() {
    every y in 0..out.size {
      every bit in 0..32 {
        has_bit(out[y], bit)
          == (has_bit((old out)[y], bit) or positions.holds(strip * strip_width + bit + offset, y))
      }
    }
  }

  source = strip + offset.floor_div(strip_width)
  left = strip_or_blank(positions, source, blank)[..out.size]
  right = strip_or_blank(positions, source + 1, blank)[..out.size]
  skipped = offset.floor_mod(strip_width)
  for y in 0..out.size { out[y] |= straddling(left[y], right[y], skipped) }
}

// In each row that has a position in the columns `from`, adds one strip's part of the columns `to`.
inline fn link_columns(positions: Board, strip: Int, from: Extent, to: Extent, edit out: [u32]) {
  proved require out.size == positions.height, 0 <= from.first <= from.last < positions.width
  claim if from.first == from.last {
    every y in 0..out.size {
      every bit in 0..32 {
        is_added =
          to.first <= strip * strip_width + bit <= to.last and positions.holds(from.first, y)
        has_bit(out[y], bit) == (has_bit((old out)[y], bit) or is_added)
      }
    }
  }

  targets = column_mask(strip, to.first, to.last)
  if targets == 0 { return }

  for source in from.first / strip_width..from.last / strip_width + 1 {
    invariant if from.first == from.last {
      every y in 0..out.size {
        out[y]
          == if source > from.first / strip_width and positions.holds(from.first, y) {
            (old out)[y] | targets
          } else {
            (old out)[y]
          }
      }
    }

    tested = column_mask(source, from.first, from.last)
    words = positions.strip(source)[..out.size]
    prove if from.first == from.last { tested == u32(1) << (from.first % 32) }
    prove if from.first == from.last {
      every y in 0..out.size { (words[y] & tested != 0) == positions.holds(from.first, y) }
    }

    for y in 0..out.size {
      out[y] |= if words[y] & tested != 0 { targets } else { 0 }
    }
  }
}

inline fn strip_or_blank(positions: Board, strip: Int, blank: [u32]) -> [u32] {
  if 0 <= strip < positions.strip_count() { positions.strip(strip) } else { blank }
}

// Reads two words as one row of pixels, and returns the word that follows the first `skipped`.
inline fn straddling(left: u32, right: u32, skipped: Int) -> u32 {
  require 0 <= skipped < 32
  claim every x in 0..32 {
    has_bit(result, x) == (has_bit(left, x + skipped) or has_bit(right, x + skipped - 32))
  } by bits

  (left >> skipped) | ((right <<% 1) <<% (31 - skipped))
}

// Adds to `out` the positions that are a push up or down away from those in `words`.
inline fn spread_upright(flow: Flow, words: [u32], step: Step, edit out: [u32]) {
  require words.size == out.size
  claim if flow is :backward {
    every y in 0..out.size {
      every bit in 0..32 {
        (above, below) = (words[stopped(y - step, out.size)], words[stopped(y + step, out.size)])
        is_added = step > 0 and (has_bit(above, bit) or has_bit(below, bit))
        has_bit(out[y], bit) == (has_bit((old out)[y], bit) or is_added)
      }
    }
  }

  if step == 0 { return }

  for y in step..out.size { out[y] |= words[y - step] }
  for y in step..out.size { out[y - step] |= words[y] }
  each_wall(flow, out.size, step, (from, to) => link_rows(words, from, to, edit out))
}

// In each column that has a position in the rows `from`, adds the rows `to`.
inline fn link_rows(words: [u32], from: Extent, to: Extent, edit out: [u32]) {
  proved require 0 <= from.first < words.size
  claim if from.first == from.last {
    every y in 0..out.size {
      out[y]
        == if to.first <= y <= to.last { (old out)[y] | words[from.first] } else { (old out)[y] }
    }
  }

  var columns: u32 = 0
  for y in from.first..from.last + 1 {
    invariant if from.first == from.last {
      columns == if y == from.first { 0 } else { words[from.first] }
    }

    columns |= words[y]
  }

  for y in to.first..to.last + 1 { out[y] |= columns }
}
