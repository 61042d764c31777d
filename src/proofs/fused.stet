// Why the fused pass backward finds what each input would, one by one.
part of fused

spec fn Strokes.reach(self) -> Int { max(@even, max(@straight, @diagonal)) }

// What each part of a `Lifted` says of the pixel x,y.
spec fn Strokes.even_at(self, later: Board, x: Int, y: Int) -> Bool {
  lands_on(later, x, y) or lands_on(later, x, y - @even) or lands_on(later, x, y + @even)
}

spec fn Strokes.diagonal_at(self, later: Board, x: Int, y: Int) -> Bool {
  lands_on(later, x, y - @diagonal) or lands_on(later, x, y + @diagonal)
}

spec fn Strokes.upright_at(self, later: Board, x: Int, y: Int) -> Bool {
  lands_on(later, x, y - @straight) or lands_on(later, x, y + @straight)
}

// Whether an input leads from x,y to one of `later`, of those that head for a column before `end`.
spec fn Strokes.leads_before(self, later: Board, x: Int, y: Int, end: Int) -> Bool {
  opaque
  (x < end and (@even_at(later, x, y) or @upright_at(later, x, y)))
    or (x - @even < end and @even_at(later, x - @even, y))
    or (x + @even < end and @even_at(later, x + @even, y))
    or (x - @straight < end and lands_on(later, x - @straight, y))
    or (x + @straight < end and lands_on(later, x + @straight, y))
    or (x - @diagonal < end and @diagonal_at(later, x - @diagonal, y))
    or (x + @diagonal < end and @diagonal_at(later, x + @diagonal, y))
}

// No push goes further than the next strip, so this is about every input.
pub spec fn Strokes.leads(self, later: Board, x: Int, y: Int) -> Bool {
  @leads_before(later, x, y, (x / strip_width + 2) * strip_width)
}

pub proof fn strokes_are_inputs(strokes: Strokes, speeds: [Speed], later: Board, x: Int, y: Int) {
  about strokes.stand_for(speeds), leads_to(speeds, later, x, y)
  claim if strokes.stand_for(speeds) { strokes.leads(later, x, y) == leads_to(speeds, later, x, y) }

  motion.inputs_are_pushes(speeds, later, x, y)
}

// Whether the rows above `end` have the unhit positions that lead to `later`, and the rest have
// hits.
pub spec fn Strokes.has_stepped(self, later: Board, hits: Board, board: Board, end: Int) -> Bool {
  every strip in 0..board.strip_count() {
    every y in 0..board.height {
      every bit in 0..32 {
        (x, is_hit) = (strip * strip_width + bit, has_bit(hits.word(strip, y), bit))
        has_bit(board.word(strip, y), bit)
          == if y < end { x < board.width and not is_hit and @leads(later, x, y) } else { is_hit }
      }
    }
  }
}

pub spec fn has_same_rows(board: Board, other: Board, first: Int) -> Bool {
  every strip in 0..board.strip_count() {
    every y in max(first, 0)..board.height { board.word(strip, y) == other.word(strip, y) }
  }
}

spec fn is_cleared_above(board: Board, before: Board, source: Source, end: Int) -> Bool {
  every strip in 0..board.strip_count() {
    every y in -band_height..board.height + band_height {
      board.word(strip, y) == if source is :cleared and y < end { 0 } else { before.word(strip, y) }
    }
  }
}

spec fn is_padded(
  board: Board,
  before: Board,
  strip: Int,
  rows: Int,
  above: u32,
  below: u32,
) -> Bool {
  every each in 0..board.strip_count() {
    every y in -band_height..board.height + band_height {
      is_above = each == strip and -rows <= y < 0
      is_below = each == strip and board.height <= y < board.height + rows
      board.word(each, y)
        == if is_above { above } else if is_below { below } else { before.word(each, y) }
    }
  }
}

spec fn is_kept_at(
  at: Int,
  spread: [u32; band_height],
  inside: u32,
  before: [u32],
  after: [u32],
) -> Bool {
  before.size == after.size and every i in 0..after.size {
    after[i]
      == if at <= i < at + band_height { inside & ~before[i] & spread[i - at] } else { before[i] }
  }
}

// One pass from left to right, along the rows from `top` of the board `later`.
spec data Band { strokes: Strokes, later: Board, top: Int }

// Whether the rows that the band reads are trimmed, and repeat the wall's row in the padding.
spec fn Band.is_ready(self) -> Bool {
  opaque
  every strip in 0..@later.strip_count() {
    every y in @top - @strokes.reach()..@later.height + @strokes.reach() {
      every bit in 0..32 {
        x = strip * strip_width + bit
        has_bit(@later.word(strip, y), bit) == (x < @later.width and lands_on(@later, x, y))
      }
    }
  }
}

// Whether the band above has been cleared in the first `done` strips, if it's meant to be.
spec fn Band.has_cleared(self, board: Board, source: Source, done: Int) -> Bool {
  every strip in 0..board.strip_count() {
    every y in -band_height..board.height + band_height {
      is_cleared = source is :cleared and strip < done and @top - band_height <= y < @top
      board.word(strip, y) == if is_cleared { 0 } else { @later.word(strip, y) }
    }
  }
}

// Whether the band's first `done` strips have their answer, and the rest of the board has hits.
spec fn Band.has_kept(self, hits: Board, board: Board, done: Int) -> Bool {
  every strip in 0..board.strip_count() {
    every y in 0..board.height {
      every bit in 0..32 {
        (x, is_hit) = (strip * strip_width + bit, has_bit(hits.word(strip, y), bit))
        is_safe = x < board.width and not is_hit and @strokes.leads(@later, x, y)
        has_bit(board.word(strip, y), bit)
          == if strip < done and @top <= y < @top + band_height { is_safe } else { is_hit }
      }
    }
  }
}

spec fn Strokes.is_lift<n>(self, words: [u32], at: Int, lifted: Lifted<n>) -> Bool {
  strip_width <= at <= words.size - strip_width - n and every k in 0..n {
    lifted.even[k] == words[at + k] | (words[at + k - @even] | words[at + k + @even])
      and lifted.straight[k] == words[at + k]
      and lifted.diagonal[k] == words[at + k - @diagonal] | words[at + k + @diagonal]
      and lifted.upright[k] == words[at + k - @straight] | words[at + k + @straight]
  }
}

// Whether a shift brings a pixel to this bit of lane k. `sign` is 1 for right, and -1 for left.
spec fn Strokes.is_pushed<n>(self, lifted: Lifted<n>, k: Int, bit: Int, sign: Int) -> Bool {
  0 <= k < n
    and (has_bit(lifted.even[k], bit - sign * @even)
      or has_bit(lifted.straight[k], bit - sign * @straight)
      or has_bit(lifted.diagonal[k], bit - sign * @diagonal))
}

// Whether this is a strip's lifted patch, with nothing from column `end` on.
spec fn Band.lifts_before<n>(self, lifted: Lifted<n>, strip: Int, end: Int) -> Bool {
  opaque
  every k in 0..min(n, @later.height - @top) {
    every bit in 0..32 {
      (x, y) = (strip * strip_width + bit, @top + k)
      has_bit(lifted.even[k], bit) == (x < end and @strokes.even_at(@later, x, y))
        and has_bit(lifted.straight[k], bit) == (x < end and lands_on(@later, x, y))
        and has_bit(lifted.diagonal[k], bit) == (x < end and @strokes.diagonal_at(@later, x, y))
        and if 0 <= x < @later.width {
          has_bit(lifted.upright[k], bit) == @strokes.upright_at(@later, x, y)
        }
    }
  }
}

spec fn Band.lifts<n>(self, lifted: Lifted<n>, strip: Int) -> Bool {
  @lifts_before(lifted, strip, (strip + 1) * strip_width)
}

// Whether a strip's patch has the positions that lead to `later` in the strips before `end`.
spec fn Band.gathers<n>(self, patch: [u32; n], strip: Int, end: Int) -> Bool {
  opaque
  every k in 0..min(n, @later.height - @top) {
    every bit in 0..@later.bits_in(strip) {
      has_bit(patch[k], bit)
        == @strokes.leads_before(@later, strip * strip_width + bit, @top + k, end * strip_width)
    }
  }
}

// Clearing the bands further up doesn't change what this one sees.
proof fn sees_the_same(strokes: Strokes, whole: Board, later: Board, top: Int) {
  require whole.is_trimmed(), later.is_like(whole), 0 <= top < later.height
  require every strip in 0..later.strip_count() {
    every y in top - strokes.reach()..later.height + strokes.reach() {
      later.word(strip, y) == whole.word(strip, stopped(y, later.height))
    }
  }

  claim Band { strokes, later, top }.is_ready()
  claim every x in 0..later.width {
    every y in top..later.height { strokes.leads(later, x, y) == strokes.leads(whole, x, y) }
  }

  prove every x in -strip_width..later.width + strip_width {
    every y in top - strokes.reach()..later.height + strokes.reach() {
      lands_on(later, x, y) == lands_on(whole, x, y)
    }
  }

  prove every x in 0..later.width {
    every y in top..later.height { strokes.leads(later, x, y) == strokes.leads(whole, x, y) }
  }
}

proof fn lifts_strip<n>(band: Band, board: Board, strip: Int, lifted: Lifted<n>) {
  require band.is_ready(),
    board.is_like(band.later),
    0 <= strip < board.strip_count(),
    band.top >= 0
  require every y in -band_height..board.height + band_height {
    board.word(strip, y) == band.later.word(strip, y)
  }

  require band.strokes.is_lift(board.words, strip_start(board.stride, strip) + band.top, lifted)

  spec end = min((strip + 1) * strip_width, board.width)
  claim band.lifts_before(lifted, strip, end)

  start = strip_start(board.stride, strip)
  prove every i in max(start + band.top - band.strokes.reach(), 0)..min(
    start + board.height + band.strokes.reach(),
    board.words.size,
  ) {
    every bit in 0..32 {
      x = strip * strip_width + bit
      has_bit(board.words[i], bit) == (x < end and lands_on(band.later, x, i - start))
    }
  }
}

// `outside` is the strip on the far side of a wall that's in `strip`.
proof fn lifts_beyond<n>(band: Band, lifted: Lifted<n>, strip: Int, wall_bit: Int, outside: Int) {
  require band.lifts(lifted, strip), 0 <= wall_bit < 32
  require (outside == -1 and strip == 0 and wall_bit == 0)
    or (outside == strip + 1 and strip * strip_width + wall_bit == band.later.width - 1)

  spec beyond = lifted.beyond_wall(u32(1) << wall_bit)
  claim band.lifts(beyond, outside)

  prove every k in 0..n {
    every bit in 0..32 {
      has_bit(beyond.even[k], bit) == has_bit(lifted.even[k], wall_bit)
        and has_bit(beyond.straight[k], bit) == has_bit(lifted.straight[k], wall_bit)
        and has_bit(beyond.diagonal[k], bit) == has_bit(lifted.diagonal[k], wall_bit)
    }
  }

  unfold band.lifts_before(lifted, strip, (strip + 1) * strip_width)
}

proof fn lifts_right_wall<n>(band: Band, lifted: Lifted<n>, inside: u32, wall: u32) {
  spec last = band.later.strip_count() - 1
  spec whole = lifted.filled_past_wall(wall, inside)

  require band.lifts_before(lifted, last, band.later.width), wall == inside ^ (inside >> 1)
  require every bit in 0..32 { has_bit(inside, bit) == (bit < band.later.bits_in(last)) }

  claim band.lifts(whole, last) and band.lifts(whole.beyond_wall(wall), last + 1)

  wall_bit = band.later.bits_in(last) - 1
  top_bit_of_mask(inside, wall_bit)
  prove band.lifts(whole, last) by {
    fills_from(wall_bit, inside)
    unfold band.lifts_before(lifted, last, band.later.width)
    unfold band.lifts_before(whole, last, (last + 1) * strip_width)
  }

  lifts_beyond(band, whole, last, wall_bit, last + 1)
}

proof fn top_bit_of_mask(mask: u32, top: Int) {
  require 0 <= top < 32, every bit in 0..32 { has_bit(mask, bit) == (bit <= top) }
  claim mask ^ (mask >> 1) == u32(1) << top by bits
}

proof fn fills_from(wall_bit: Int, inside: u32) {
  require 0 <= wall_bit < 32
  claim every word: u32 {
    every bit in 0..32 {
      has_bit(filled(word, u32(1) << wall_bit, inside), bit)
        == if has_bit(inside, bit) { has_bit(word, bit) } else { has_bit(word, wall_bit) }
    }
  }
}

// A strip's answer comes in three parts: from the strip on its left, its own, and that on its
// right.
proof fn carries<n>(band: Band, lifted: Lifted<n>, strip: Int) {
  require band.lifts(lifted, strip)
  claim band.gathers(band.strokes.over_right(lifted), strip + 1, strip + 1)
}

proof fn adds_own<n>(band: Band, carry: [u32; n], lifted: Lifted<n>, strip: Int) {
  require band.gathers(carry, strip, strip), band.lifts(lifted, strip), strip >= 0

  spec patch = either(carry, band.strokes.within(lifted))
  claim band.gathers(patch, strip, strip + 1)

  unfold band.lifts_before(lifted, strip, (strip + 1) * strip_width)
  unfold band.gathers(carry, strip, strip)
  unfold band.gathers(patch, strip, strip + 1)
}

proof fn finishes<n>(band: Band, pending: [u32; n], lifted: Lifted<n>, strip: Int) {
  require band.gathers(pending, strip, strip + 1), band.lifts(lifted, strip + 1)

  spec patch = either(pending, band.strokes.over_left(lifted))
  claim band.gathers(patch, strip, strip + 2)

  unfold band.lifts_before(lifted, strip + 1, (strip + 2) * strip_width)
  unfold band.gathers(pending, strip, strip + 1)
  unfold band.gathers(patch, strip, strip + 2)
}

proof fn keeps_one_more(
  band: Band,
  hits: Board,
  before: Board,
  after: Board,
  strip: Int,
  spread: [u32; band_height],
  inside: u32,
) {
  require before.is_like(band.later),
    after.is_like(before),
    0 <= strip < before.strip_count(),
    0 <= band.top < before.height
  require band.has_kept(hits, before, strip), band.gathers(spread, strip, strip + 2)
  require every bit in 0..32 { has_bit(inside, bit) == (bit < before.bits_in(strip)) }
  require is_kept_at(
    strip_start(before.stride, strip) + band.top,
    spread,
    inside,
    before.words,
    after.words,
  )
  claim band.has_kept(hits, after, strip + 1)

  prove every each in 0..before.strip_count() {
    every y in 0..before.height {
      after.word(each, y)
        == if each == strip and band.top <= y < band.top + band_height {
          inside & ~before.word(each, y) & spread[y - band.top]
        } else {
          before.word(each, y)
        }
    }
  }
}
