// Moves a whole board of positions by one input, as a hold needs.
part of motion

// A strip is pushed sideways into a column, which has this many rows beyond each wall.
const overhang = max_step + 1 + patch_height

// Sets `board` to the unhit positions that are this input away from `positions`.
pub simd fn push(flow: Flow, input: Input, positions: Board, hits: Board, edit board: Board) {
  require board.width == positions.width, board.height == positions.height
  require hits.width == positions.width, hits.height == positions.height
  require input.dx().abs() <= max_step, input.dy().abs() <= max_step
  claim board.is_trimmed()
  claim if flow is :backward {
    every x in 0..board.width {
      every y in 0..board.height {
        board.holds(x, y)
          == (not hits.holds(x, y) and lands_on(positions, x + input.dx(), y + input.dy()))
      }
    }
  }

  (dx, dy) = (input.dx(), input.dy())
  var column = List.filled(positions.height + 2 * overhang, u32(0))
  for strip in 0..positions.strip_count() {
    invariant every each in 0..strip {
      every y in 0..board.height {
        every bit in 0..32 {
          x = each * strip_width + bit
          is_set = has_bit(board.word(each, y), bit)
          if x >= board.width {
            not is_set
          } else {
            flow is :forward
              or is_set
                == (not has_bit(hits.word(each, y), bit) and lands_on(positions, x + dx, y + dy))
          }
        }
      }
    }

    push_sideways(flow, positions, strip, dx, edit column[overhang..])
    top = push_upright(flow, positions.height, dy, edit column)
    store_unhit(column[top..], hits, strip, edit board)
  }
}

// Begins `out` with the part of one strip that's a push of `dx` away from `positions`.
inline fn push_sideways(flow: Flow, positions: Board, strip: Int, dx: Int, edit out: [u32]) {
  proved require 0 <= strip < positions.strip_count()
  claim out.size >= positions.height
  claim if flow is :backward {
    every y in 0..positions.height {
      every bit in 0..positions.bits_in(strip) {
        has_bit(out[y], bit) == lands_on(positions, strip * strip_width + bit + dx, y)
      }
    }
  }

  shift_strip(positions, strip, if flow is :backward { dx } else { -dx }, edit out)
  if dx == 0 { return }

  edit rows = out[..positions.height]
  at_wall(flow, positions.width, dx.abs(), dx > 0, (from, to) => {
    link_columns(positions, strip, from, to, edit rows)
  })
}

// Begins `out` with each pixel of one strip that has a position `offset` to its right.
inline fn shift_strip(positions: Board, strip: Int, offset: Int, edit out: [u32]) {
  claim out.size >= positions.height and every y in 0..positions.height {
    every bit in 0..32 {
      has_bit(out[y], bit) == positions.holds(strip * strip_width + bit + offset, y)
    }
  }

  source = strip + offset.floor_div(strip_width)
  skipped = offset.floor_mod(strip_width)
  lefts = positions.patches(source)
  rights = positions.patches(source + 1)[..lefts.size]
  left_inside = column_mask(source, 0, positions.width - 1)
  right_inside = column_mask(source + 1, 0, positions.width - 1)
  combine_patches(lefts, rights, edit out[..lefts.size], (left, right) => {
    straddling(left & left_inside, right & right_inside, skipped)
  })
}

// Returns where to read the column from, for the rows that are a push of `dy` away from its own.
inline fn push_upright(flow: Flow, height: Length, dy: Int, edit column: [u32]) -> Int {
  proved require column.size == height + 2 * overhang, dy.abs() <= max_step
  claim 0 <= result <= 2 * overhang
  claim if flow is :backward {
    every y in 0..height {
      column[result + y] == (old column)[overhang + stopped(y + dy, height)]
    }
  }

  (top, bottom) = (overhang, overhang + height - 1)
  (above, below) = if flow is :backward { (column[top], column[bottom]) } else { (0, 0) }
  for beyond in 1..dy.abs() + 1 {
    invariant every y in top - beyond + 1..bottom + beyond {
      column[y] == if y < top { above } else if y > bottom { below } else { (old column)[y] }
    }

    column[top - beyond] = above
    column[bottom + beyond] = below
  }

  if flow is :backward { return top + dy }

  wall = if dy > 0 { bottom } else { top }
  var landed: u32 = 0
  for y in min(wall - dy, wall)..max(wall - dy, wall) + 1 { landed |= column[y] }
  column[wall - dy] = landed
  top - dy
}

// Sets one strip of the board to the unhit positions that `rows` begins with.
inline fn store_unhit(rows: [u32], hits: Board, strip: Int, edit board: Board) {
  proved require 0 <= strip < board.strip_count(), hits.is_like(board), rows.size >= board.height
  claim every each in 0..board.strip_count() {
    every y in 0..board.height {
      every bit in 0..32 {
        has_bit(board.word(each, y), bit)
          == if each == strip {
            bit < board.bits_in(strip)
              and has_bit(rows[y], bit)
              and not has_bit(hits.word(strip, y), bit)
          } else {
            has_bit((old board).word(each, y), bit)
          }
      }
    }
  }

  inside = column_mask(strip, 0, board.width - 1)
  edit words = board.patches(strip)
  combine_patches(rows[..words.size], hits.patches(strip)[..words.size], edit words, (row, hit) => {
    row & inside & ~hit
  })
}

// Going a whole patch at a time is twice as fast as a plain loop, on a strip of a few hundred rows.
inline fn combine_patches(
  firsts: [u32],
  seconds: [u32],
  edit out: [u32],
  combine: fn(u32, u32) -> u32,
) {
  proved require firsts.size == out.size, seconds.size == out.size, out.size % patch_height == 0
  claim every y in 0..out.size { out[y] == combine(firsts[y], seconds[y]) }

  for at in 0..out.size / patch_height {
    invariant every y in 0..at * patch_height { out[y] == combine(firsts[y], seconds[y]) }

    var patch = load<patch_height>(firsts, at * patch_height)
    second = load<patch_height>(seconds, at * patch_height)
    for k in 0..patch_height { patch[k] = combine(patch[k], second[k]) }
    store(edit out, at * patch_height, patch)
  }
}
