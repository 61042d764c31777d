// Steps a board for the usual kind of joystick, in one pass that also takes out the hit positions
// and counts. motion.stet has the plain version, which works for any joystick.
//
// The pass goes along a band of tiles from left to right. Pushes up and down are loads from a few
// rows away, and pushes sideways are shifts, whose overflow is carried to the next tile in a
// vector.
import ./board { Board, Tile, column_mask, load, store, strip_width, tile_height }
import ./geometry { max_side }
import ./joystick { Speed }
import ./motion { Flow, Source }

// Going along two tiles at once halves the jumps between strips, which miss the cache.
const band_height = 2 * tile_height

type Shift = Int where 1 <= it < strip_width

// A joystick that can push by `even` in all eight directions, and has one more speed.
pub type Strokes { even: Shift, straight: Shift, diagonal: Shift }

// Returns none if these speeds need the plain version.
pub fn Strokes.of(speeds: [Speed]) -> Strokes? {
  even = try speeds.first_where(speed => speed.diagonal == speed.straight)
  other = speeds.first_where(speed => speed != even) else even
  if speeds.any(speed => speed != even and speed != other) { return none }

  // Pushes that the even speed has already stand in for missing diagonals.
  diagonal = if other.diagonal == 0 { even.diagonal } else { other.diagonal }
  Strokes {
    even: try Shift.of(even.straight),
    straight: try Shift.of(other.straight),
    diagonal: try Shift.of(diagonal),
  }
}

// The first and last strips each have code for their wall, so they can't be the same one.
pub fn fits(positions: Board) -> Bool { strip_width < positions.width <= max_side }

inline fn Strokes.reach_in_tiles(self) -> Int {
  max(@even, max(@straight, @diagonal)).ceil_div(tile_height)
}

// Replaces the hit positions in `board` with the unhit ones that can lead to one of `later`.
// Returns how many unhit ones can't. It overwrites the margin of `later`.
pub simd fn Strokes.backward(self, edit later: Board, edit board: Board, source: Source) -> Int {
  require fits(later), board.width == later.width, board.height == later.height

  // A push past a wall lands on the wall, so it's as if the wall's row went on forever.
  for strip in 0..later.strip_count() {
    top = later.words[later.index(strip, 0)]
    bottom = later.words[later.index(strip, later.height - 1)]
    pad(edit later, strip, @reach_in_tiles(), top, bottom)
    fill_last_band(edit board, strip)
  }

  var doomed = [u32(0); band_height]
  for top in 0..board.height by band_height {
    @spread_band<band_height>(:backward, edit later, source, top, (_, at, spread, inside) => {
      var tile = load<band_height>(board.words, at)
      for k in 0..band_height {
        doomed[k] = doomed[k] +% u32((inside & ~tile[k] & ~spread[k]).count_ones())
        tile[k] = inside & ~tile[k] & spread[k]
      }

      store(edit board.words, at, tile)
    })
  }

  if source is :cleared { clear_last_band(edit later) }
  total(doomed)
}

// Replaces the hit positions in `board` with the unhit ones that one of `earlier` can lead to.
// Returns how many those are. It overwrites the margin of `earlier`.
pub simd fn Strokes.forward(self, edit earlier: Board, edit board: Board, source: Source) -> Int {
  require fits(earlier), board.width == earlier.width, board.height == earlier.height

  for strip in 0..earlier.strip_count() {
    pad(edit earlier, strip, 2 * @reach_in_tiles(), 0, 0)
    fill_last_band(edit board, strip)
  }

  // A push past the top or the bottom lands on that wall. These are found first, while the board
  // still has the hits.
  var landed = [[u32(0); max_side / strip_width]; 2]
  walls = [0, board.height - 1]
  for beyond in 0..@reach_in_tiles() {
    for side in 0..2 {
      top = if side == 0 {
        -(beyond + 1) * tile_height
      } else {
        board.height + beyond * tile_height
      }

      @spread_band<tile_height>(:forward, edit earlier, :kept, top, (strip, _, spread, inside) => {
        var columns: u32 = 0
        for k in 0..tile_height { columns |= spread[k] }
        landed[side][strip] |= columns & inside & ~board.words[board.index(strip, walls[side])]
      })
    }
  }

  var alive = [u32(0); band_height]
  for top in 0..board.height by band_height {
    @spread_band<band_height>(:forward, edit earlier, source, top, (_, at, spread, inside) => {
      var tile = load<band_height>(board.words, at)
      for k in 0..band_height {
        tile[k] = inside & ~tile[k] & spread[k]
        alive[k] = alive[k] +% u32(tile[k].count_ones())
      }

      store(edit board.words, at, tile)
    })
  }

  if source is :cleared { clear_last_band(edit earlier) }
  var count = total(alive)
  for side in 0..2 {
    for strip in 0..board.strip_count() {
      edit word = board.words[board.index(strip, walls[side])]
      count += (landed[side][strip] & ~word).count_ones()
      word |= landed[side][strip]
    }
  }

  count
}

// A lane counts at most a field's 2^24 pixels, so it never wraps.
inline fn total(counts: [u32; band_height]) -> Int {
  var sum = 0
  for k in 0..band_height { sum += counts[k] }
  sum
}

// Sets the margin above and below a strip, for this many tiles.
inline fn pad(edit positions: Board, strip: Int, tiles: Int, above: u32, below: u32) {
  (first, end) = (positions.index(strip, 0), positions.index(strip, positions.height))
  for tile in 0..tiles {
    store(edit positions.words, first - (tile + 1) * tile_height, [above; tile_height])
    store(edit positions.words, end + tile * tile_height, [below; tile_height])
  }
}

// Marks the rows of a strip's last band that are below the field as hit, so that they don't count.
inline fn fill_last_band(edit hits: Board, strip: Int) {
  if hits.height % band_height == 0 { return }
  store(edit hits.words, hits.index(strip, hits.height), [u32.max_value(); band_height])
}

inline fn clear_last_band(edit positions: Board) {
  top = (positions.height - 1).round_down(band_height)
  for strip in 0..positions.strip_count() {
    store(edit positions.words, positions.index(strip, top), [u32(0); band_height])
  }
}

// Finds what's one input away from `positions`, in the n rows from `top`. For each strip, it
// calls `keep` with the strip's number, the tile's index, the tile, and the columns on the field.
// If the source is cleared, that's done to the band above, which no later band reads.
inline fn Strokes.spread_band<n>(
  self,
  flow: Flow,
  edit positions: Board,
  source: Source,
  top: Int,
  keep: fn(Int, Int, [u32; n], u32),
) {
  last = positions.strip_count() - 1
  var at = positions.index(0, top)

  // `pending` lacks only what comes from the strip on its right, and `carry` is for that strip.
  first = @lift<n>(positions.words, at)
  var pending = @within(first), carry = @over_right(first)
  pending = either(pending, match flow {
    :backward => @over_right(first.mapped(word => if word & 1 != 0 { u32.max_value() } else { 0 }))
    :forward => mapped(@over_left(first), word => min(word, 1))
  })

  for strip in 1..last {
    next = @lift<n>(positions.words, at + positions.stride)
    if source is :cleared { store(edit positions.words, at - n, [u32(0); n]) }
    keep(strip - 1, at, either(pending, @over_left(next)), u32.max_value())
    (pending, carry) = (either(carry, @within(next)), @over_right(next))
    at += positions.stride
  }

  // The right wall can be in the middle of a word.
  inside = column_mask(last, 0, positions.width - 1)
  wall = inside ^ (inside >> 1)
  var next = @lift<n>(positions.words, at + positions.stride)
  if flow is :backward {
    next = next.mapped(word => if word & wall != 0 { word | ~inside } else { word })
  }

  keep(last - 1, at, either(pending, @over_left(next)), u32.max_value())
  pending = either(carry, @within(next))
  pending = either(pending, match flow {
    :backward => @over_left(next.mapped(word => if word & wall != 0 { u32.max_value() } else { 0 }))
    :forward => {
      overflow = either(mapped(pending, word => word & ~inside), @over_right(next))
      mapped(overflow, word => if word != 0 { wall } else { 0 })
    }
  })

  keep(last, at + positions.stride, pending, inside)
  if source is :cleared {
    store(edit positions.words, at - n, [u32(0); n])
    store(edit positions.words, at + positions.stride - n, [u32(0); n])
  }
}

// A tile after the up-and-down part of each push. `even`, `straight` and `diagonal` have yet to be
// pushed sideways by that stroke, and `upright` is finished.
type Lifted<n> { even: [u32; n], straight: [u32; n], diagonal: [u32; n], upright: [u32; n] }

inline fn Strokes.lift<n>(self, words: [u32], at: Int) -> Lifted<n> {
  require strip_width <= at <= words.size - strip_width - n

  here = load<n>(words, at)
  Lifted {
    even: either(here, either(load<n>(words, at - @even), load<n>(words, at + @even))),
    straight: here,
    diagonal: either(load<n>(words, at - @diagonal), load<n>(words, at + @diagonal)),
    upright: either(load<n>(words, at - @straight), load<n>(words, at + @straight)),
  }
}

// Returns the positions that end up in their own tile.
inline fn Strokes.within<n>(self, lifted: Lifted<n>) -> [u32; n] {
  rightward = @pushed(lifted, (word, step) => word <<% step)
  leftward = @pushed(lifted, (word, step) => word >> step)
  either(either(either(lifted.upright, lifted.even), leftward), rightward)
}

// These return the positions that end up in the tile on the left, or on the right.
inline fn Strokes.over_left<n>(self, lifted: Lifted<n>) -> [u32; n] {
  @pushed(lifted, (word, step) => word <<% (strip_width - step))
}

inline fn Strokes.over_right<n>(self, lifted: Lifted<n>) -> [u32; n] {
  @pushed(lifted, (word, step) => word >> (strip_width - step))
}

inline fn Strokes.pushed<n>(self, lifted: Lifted<n>, push: fn(u32, Shift) -> u32) -> [u32; n] {
  var tile: [u32; n] = [0; n]
  for k in 0..n {
    tile[k] = push(lifted.even[k], @even)
      | push(lifted.straight[k], @straight)
      | push(lifted.diagonal[k], @diagonal)
  }

  tile
}

inline fn Lifted.mapped<n>(self, f: fn(u32) -> u32) -> Lifted<n> {
  Lifted {
    even: mapped(@even, f),
    straight: mapped(@straight, f),
    diagonal: mapped(@diagonal, f),
    upright: @upright,
  }
}

inline fn mapped<n>(tile: [u32; n], f: fn(u32) -> u32) -> [u32; n] {
  var out: [u32; n] = [0; n]
  for k in 0..n { out[k] = f(tile[k]) }
  out
}

inline fn either<n>(a: [u32; n], b: [u32; n]) -> [u32; n] {
  var out: [u32; n] = [0; n]
  for k in 0..n { out[k] = a[k] | b[k] }
  out
}
