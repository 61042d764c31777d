// Steps a board for the usual kind of joystick, in one pass that also takes out the hit positions
// and counts. motion.stet has the plain version, which works for any joystick.
//
// The pass goes along a band of patches from left to right. Pushes up and down are loads from a few
// rows away, and pushes sideways are shifts, whose overflow is carried to the next patch in a
// vector.
part proofs/fused

import ./board {
  Board, Patch, column_mask, has_bit, load, store, strip_start, strip_width, patch_height,
}
import ./geometry { max_side }
import ./joystick { Speed, stopped }
import ./motion { Flow, Source, lands_on, leads_by_first, leads_to, pushes_onto }

// Going along two patches at once halves the jumps between strips, which miss the cache.
const band_height = 2 * patch_height

type Shift = Int where 1 <= it < strip_width

// A joystick that can push by `even` in all eight directions, and has one more speed.
pub type Strokes { even: Shift, straight: Shift, diagonal: Shift }

// Whether the speeds allow exactly these strokes' pushes.
pub spec fn Strokes.stand_for(self, speeds: [Speed]) -> Bool {
  even = Speed { straight: @even, diagonal: @even }
  speeds.has(even) and any other in speeds {
    other.straight == @straight
      and @diagonal == (if other.diagonal == 0 { @even } else { other.diagonal })
      and every speed in speeds { speed == even or speed == other }
  }
}

// Returns none if these speeds need the plain version.
pub fn Strokes.of(speeds: [Speed]) -> Strokes? {
  claim if result is some(strokes) { strokes.stand_for(speeds) }

  even = try speeds.first_where(speed => speed.diagonal == speed.straight)
  other = speeds.first_where(speed => speed != even) else even
  if speeds.any(speed => speed != even and speed != other) { return none }

  // Pushes that the even speed has already stand in for missing diagonals.
  diagonal = if other.diagonal == 0 { even.diagonal } else { other.diagonal }
  Strokes {
    even: try Shift.of(even.straight),
    straight: try Shift.of(other.straight),
    diagonal: try Shift.of(diagonal),
  }
}

// The first and last strips each have code for their wall, so they can't be the same one.
pub fn fits(positions: Board) -> Bool { strip_width < positions.width <= max_side }

inline fn Strokes.reach_in_patches(self) -> Int {
  max(@even, max(@straight, @diagonal)).ceil_div(patch_height)
}

// Replaces the hit positions in `board` with the unhit ones that can lead to one of `later`.
// Returns how many unhit ones can't. It overwrites the padding of `later`.
pub simd fn Strokes.backward(self, edit later: Board, edit board: Board, source: Source) -> Int {
  require fits(later), board.width == later.width, board.height == later.height
  claim if (old later).is_trimmed() { @has_stepped(old later, old board, board, board.height) }
  claim if source is :cleared { later.is_blank() }
  claim if source is :kept { has_same_rows(later, old later, 0) }

  @extend_walls(edit later)
  fill_last_band(edit board)

  spec padded = later
  var doomed = [u32(0); band_height]
  for band in 0..(board.height + band_height - 1) / band_height {
    invariant is_cleared_above(later, padded, source, (band - 1) * band_height)
    invariant if (old later).is_trimmed() {
      @has_stepped(old later, old board, board, band * band_height)
    }

    top = band * band_height
    proof if (old later).is_trimmed() { sees_the_same(self, old later, later, top) }
    @step_band_back(edit later, source, top, edit board, edit doomed)
  }

  if source is :cleared { clear_last_band(edit later) }
  total(doomed)
}

// A push past a wall lands on the wall, so it's as if the wall's row went on forever.
inline fn Strokes.extend_walls(self, edit later: Board) {
  claim every strip in 0..later.strip_count() {
    every y in -@reach()..later.height + @reach() {
      later.word(strip, y) == (old later).word(strip, stopped(y, later.height))
    }
  }

  for strip in 0..later.strip_count() {
    invariant every each in 0..later.strip_count() {
      every y in -@reach()..later.height + @reach() {
        if each < strip or 0 <= y < later.height {
          later.word(each, y) == (old later).word(each, stopped(y, later.height))
        }
      }
    }

    top = later.words[later.index(strip, 0)]
    bottom = later.words[later.index(strip, later.height - 1)]
    pad(edit later, strip, @reach_in_patches(), top, bottom)
  }
}

inline fn Strokes.step_band_back(
  self,
  edit later: Board,
  source: Source,
  top: Int,
  edit board: Board,
  edit doomed: [u32; band_height],
) {
  proved require fits(later), board.is_like(later), 0 <= top < board.height
  spec band = Band { strokes: self, later: old later, top }
  claim band.has_cleared(later, source, later.strip_count())
  claim if band.is_ready() { band.has_kept(old board, board, board.strip_count()) }

  @spread_band<band_height>(:backward, edit later, source, top, (strip, at, spread, inside) => {
    invariant if band.is_ready() { band.has_kept(old board, board, strip) }

    spec before = board
    keep_safe(at, spread, inside, edit board.words, edit doomed)
    proof if band.is_ready() {
      keeps_one_more(band, old board, before, board, strip, spread, inside)
    }
  })
}

// Replaces the hit positions in one patch with the unhit ones that `spread` has, and counts the
// rest.
inline fn keep_safe(
  at: Int,
  spread: [u32; band_height],
  inside: u32,
  edit words: [u32],
  edit doomed: [u32; band_height],
) {
  claim is_kept_at(at, spread, inside, old words, words)

  var patch = load<band_height>(words, at)
  for k in 0..band_height {
    doomed[k] = doomed[k] +% u32((inside & ~patch[k] & ~spread[k]).count_ones())
    patch[k] = inside & ~patch[k] & spread[k]
  }

  store(edit words, at, patch)
}

// Replaces the hit positions in `board` with the unhit ones that one of `earlier` can lead to.
// Returns how many those are. It overwrites the padding of `earlier`.
pub simd fn Strokes.forward(self, edit earlier: Board, edit board: Board, source: Source) -> Int {
  require fits(earlier), board.width == earlier.width, board.height == earlier.height

  for strip in 0..earlier.strip_count() { pad(edit earlier, strip, 2 * @reach_in_patches(), 0, 0) }

  fill_last_band(edit board)

  // A push past the top or the bottom lands on that wall. These are found first, while the board
  // still has the hits.
  var landed = [[u32(0); max_side / strip_width]; 2]
  walls = [0, board.height - 1]
  for beyond in 0..@reach_in_patches() {
    for side in 0..2 {
      top = if side == 0 {
        -(beyond + 1) * patch_height
      } else {
        board.height + beyond * patch_height
      }

      @spread_band<patch_height>(:forward, edit earlier, :kept, top, (strip, _, spread, inside) => {
        var columns: u32 = 0
        for k in 0..patch_height { columns |= spread[k] }
        landed[side][strip] |= columns & inside & ~board.words[board.index(strip, walls[side])]
      })
    }
  }

  var alive = [u32(0); band_height]
  for top in 0..board.height by band_height {
    @spread_band<band_height>(:forward, edit earlier, source, top, (_, at, spread, inside) => {
      var patch = load<band_height>(board.words, at)
      for k in 0..band_height {
        patch[k] = inside & ~patch[k] & spread[k]
        alive[k] = alive[k] +% u32(patch[k].count_ones())
      }

      store(edit board.words, at, patch)
    })
  }

  if source is :cleared { clear_last_band(edit earlier) }
  var count = total(alive)
  for side in 0..2 {
    for strip in 0..board.strip_count() {
      edit word = board.words[board.index(strip, walls[side])]
      count += (landed[side][strip] & ~word).count_ones()
      word |= landed[side][strip]
    }
  }

  count
}

// A lane counts at most a field's 2^24 pixels, so it never wraps.
inline fn total(counts: [u32; band_height]) -> Int {
  var sum = 0
  for k in 0..band_height { sum += counts[k] }
  sum
}

// Sets the padding above and below a strip, for this many patches.
inline fn pad(edit positions: Board, strip: Int, patches: Int, above: u32, below: u32) {
  proved require 0 <= strip < positions.strip_count()
  claim if 0 <= patches <= 2 {
    is_padded(positions, old positions, strip, patches * patch_height, above, below)
  }

  (first, end) = (positions.index(strip, 0), positions.index(strip, positions.height))
  for patch in 0..patches {
    invariant if 0 <= patches <= 2 {
      is_padded(positions, old positions, strip, patch * patch_height, above, below)
    }

    store(edit positions.words, first - (patch + 1) * patch_height, [above; patch_height])
    store(edit positions.words, end + patch * patch_height, [below; patch_height])
  }
}

// Marks the rows of the last band that are below the field as hit, so that they don't count.
inline fn fill_last_band(edit hits: Board) {
  claim has_same_rows(hits, old hits, 0)

  if hits.height % band_height == 0 { return }
  for strip in 0..hits.strip_count() {
    store(edit hits.words, hits.index(strip, hits.height), [u32.max_value(); band_height])
  }
}

inline fn clear_last_band(edit positions: Board) {
  spec first_row = (old positions.height - 1) / band_height * band_height
  claim every strip in 0..positions.strip_count() {
    every y in 0..positions.height {
      positions.word(strip, y) == if y >= first_row { 0 } else { (old positions).word(strip, y) }
    }
  }

  top = (positions.height - 1).round_down(band_height)
  for strip in 0..positions.strip_count() {
    invariant every each in 0..positions.strip_count() {
      every y in 0..positions.height {
        positions.word(each, y)
          == if each < strip and y >= top { 0 } else { (old positions).word(each, y) }
      }
    }

    store(edit positions.words, positions.index(strip, top), [u32(0); band_height])
  }
}

// Finds what's one input away from `positions`, in the n rows from `top`. For each strip, it
// calls `keep` with the strip's number, the patch's index, the patch, and the columns on the field.
// If the source is cleared, that's done to the band above, which no later band reads.
inline fn Strokes.spread_band<n>(
  self,
  flow: Flow,
  edit positions: Board,
  source: Source,
  top: Int,
  keep: fn(Int, Int, [u32; n], u32),
) {
  spec band = Band { strokes: self, later: positions, top }
  spec is_backward =
    flow is :backward and n == band_height and fits(positions) and 0 <= top < positions.height
  spec is_covered = is_backward and band.is_ready()
  last = positions.strip_count() - 1
  var at = positions.index(0, top)

  // `pending` lacks only what comes from the strip on its right, and `carry` is for that strip.
  first = @lift<n>(positions.words, at)
  by_left_wall = match flow {
    :backward => @over_right(first.beyond_wall(1))
    :forward => mapped(@over_left(first), word => min(word, 1))
  }

  var pending = either(by_left_wall, @within(first)), carry = @over_right(first)
  proof if is_covered {
    lifts_strip(band, positions, 0, first)
    lifts_beyond(band, first, 0, 0, -1)
    carries(band, first.beyond_wall(1), -1)
    adds_own(band, by_left_wall, first, 0)
    carries(band, first, 0)
  }

  for strip in 1..last {
    invariant at == strip_start(positions.stride, strip - 1) + top
    invariant if is_backward { band.has_cleared(positions, source, strip - 1) }
    invariant if is_covered {
      band.gathers(pending, strip - 1, strip) and band.gathers(carry, strip, strip)
    }

    next = @lift<n>(positions.words, at + positions.stride)
    proof if is_covered {
      lifts_strip(band, positions, strip, next)
      finishes(band, pending, next, strip - 1)
      adds_own(band, carry, next, strip)
      carries(band, next, strip)
    }

    if source is :cleared { store(edit positions.words, at - n, [u32(0); n]) }
    keep(strip - 1, at, either(pending, @over_left(next)), u32.max_value())
    (pending, carry) = (either(carry, @within(next)), @over_right(next))
    at += positions.stride
  }

  // The right wall can be in the middle of a word.
  inside = column_mask(last, 0, positions.width - 1)
  wall = inside ^ (inside >> 1)
  var next = @lift<n>(positions.words, at + positions.stride)
  proof if is_covered {
    lifts_strip(band, positions, last, next)
    lifts_right_wall(band, next, inside, wall)
  }

  if flow is :backward { next = next.filled_past_wall(wall, inside) }
  proof if is_covered {
    finishes(band, pending, next, last - 1)
    adds_own(band, carry, next, last)
    finishes(band, either(carry, @within(next)), next.beyond_wall(wall), last)
  }

  keep(last - 1, at, either(pending, @over_left(next)), u32.max_value())
  pending = either(carry, @within(next))
  pending = either(pending, match flow {
    :backward => @over_left(next.beyond_wall(wall))
    :forward => {
      overflow = either(mapped(pending, word => word & ~inside), @over_right(next))
      mapped(overflow, word => if word != 0 { wall } else { 0 })
    }
  })

  keep(last, at + positions.stride, pending, inside)
  if source is :cleared {
    store(edit positions.words, at - n, [u32(0); n])
    store(edit positions.words, at + positions.stride - n, [u32(0); n])
  }
}

// A patch after the up-and-down part of each push. `even`, `straight` and `diagonal` have yet to be
// pushed sideways by that stroke, and `upright` is finished.
type Lifted<n> { even: [u32; n], straight: [u32; n], diagonal: [u32; n], upright: [u32; n] }

inline fn Strokes.lift<n>(self, words: [u32], at: Int) -> Lifted<n> {
  require strip_width <= at <= words.size - strip_width - n
  claim @is_lift(words, at, result)

  here = load<n>(words, at)
  Lifted {
    even: either(here, either(load<n>(words, at - @even), load<n>(words, at + @even))),
    straight: here,
    diagonal: either(load<n>(words, at - @diagonal), load<n>(words, at + @diagonal)),
    upright: either(load<n>(words, at - @straight), load<n>(words, at + @straight)),
  }
}

// Returns the positions that end up in their own patch.
inline fn Strokes.within<n>(self, lifted: Lifted<n>) -> [u32; n] {
  claim every k in 0..n {
    every bit in 0..32 {
      has_bit(result[k], bit)
        == (has_bit(lifted.upright[k], bit)
          or has_bit(lifted.even[k], bit)
          or @is_pushed(lifted, k, bit, 1)
          or @is_pushed(lifted, k, bit, -1))
    }
  }

  rightward = @pushed(lifted, (word, step) => word <<% step)
  leftward = @pushed(lifted, (word, step) => word >> step)
  either(either(either(lifted.upright, lifted.even), leftward), rightward)
}

// These return the positions that end up in the patch on the left, or on the right.
inline fn Strokes.over_left<n>(self, lifted: Lifted<n>) -> [u32; n] {
  claim every k in 0..n {
    every bit in 0..32 {
      has_bit(result[k], bit) == @is_pushed(lifted, k, bit - strip_width, -1)
    }
  }

  @pushed(lifted, (word, step) => word <<% (strip_width - step))
}

inline fn Strokes.over_right<n>(self, lifted: Lifted<n>) -> [u32; n] {
  claim every k in 0..n {
    every bit in 0..32 {
      has_bit(result[k], bit) == @is_pushed(lifted, k, bit + strip_width, 1)
    }
  }

  @pushed(lifted, (word, step) => word >> (strip_width - step))
}

inline fn Strokes.pushed<n>(self, lifted: Lifted<n>, push: fn(u32, Shift) -> u32) -> [u32; n] {
  var patch: [u32; n] = [0; n]
  for k in 0..n {
    patch[k] = push(lifted.even[k], @even)
      | push(lifted.straight[k], @straight)
      | push(lifted.diagonal[k], @diagonal)
  }

  patch
}

// Returns a patch beyond a wall, in which each column is the wall's. `wall` has that column's bit.
inline fn Lifted.beyond_wall<n>(self, wall: u32) -> Lifted<n> { @filled_past_wall(wall, 0) }

// Copies the wall's column to those that aren't `inside`, and keeps the others.
inline fn Lifted.filled_past_wall<n>(self, wall: u32, inside: u32) -> Lifted<n> {
  claim every k in 0..n {
    result.even[k] == filled(@even[k], wall, inside)
      and result.straight[k] == filled(@straight[k], wall, inside)
      and result.diagonal[k] == filled(@diagonal[k], wall, inside)
      and result.upright[k] == @upright[k]
  }

  @mapped(word => filled(word, wall, inside))
}

inline fn filled(word: u32, wall: u32, inside: u32) -> u32 {
  if word & wall != 0 { word | ~inside } else { word & inside }
}

inline fn Lifted.mapped<n>(self, f: fn(u32) -> u32) -> Lifted<n> {
  Lifted {
    even: mapped(@even, f),
    straight: mapped(@straight, f),
    diagonal: mapped(@diagonal, f),
    upright: @upright,
  }
}

inline fn mapped<n>(patch: [u32; n], f: fn(u32) -> u32) -> [u32; n] {
  var out: [u32; n] = [0; n]
  for k in 0..n { out[k] = f(patch[k]) }
  out
}

inline fn either<n>(a: [u32; n], b: [u32; n]) -> [u32; n] {
  claim every k in 0..n { result[k] == a[k] | b[k] }

  var out: [u32; n] = [0; n]
  for k in 0..n { out[k] = a[k] | b[k] }
  out
}
