// What a checkpoint's bytes mean, and why packing gives them the right meaning.
part of checkpoint

// The row of the latest entry, and the word that it left.
spec data Cursor { strip: Int = 0, y: Int = 0, word: u32 = 0 }

spec data Entry { gap: Int, difference: u32, size: Int }

// Any bytes that may come after those written so far.
spec data Rest { bytes: List<u8> }

// `present` has a bit for each of a difference's bytes that's stored.
spec fn bytes_before(present: u8, index: Int) -> Int {
  claim 0 <= result <= 4

  Int(index > 0 and present & 1 != 0)
    + Int(index > 1 and present & 2 != 0)
    + Int(index > 2 and present & 4 != 0)
    + Int(index > 3 and present & 8 != 0)
}

spec fn byte_of(present: u8, bytes: [u8], first: Int, index: Int) -> u8 {
  if has_bit(present, index) { bytes.get(first + bytes_before(present, index)) else 0 } else { 0 }
}

// The low `count` bytes of the difference that's stored from `first` on.
spec fn joined_bytes(present: u8, bytes: [u8], first: Int, count: Int) -> u32 {
  if not (0 < count <= 4) { return 0 }
  joined_bytes(present, bytes, first, count - 1)
    | (u32(byte_of(present, bytes, first, count - 1)) <<% (8 * (count - 1)))
}

spec fn first_entry(bytes: [u8]) -> Entry {
  opaque

  require bytes.size > 0
  claim result.size > 0

  (short_gap, present) = (Int(bytes[0] >> 4), bytes[0] & 15)
  gap = if short_gap == long_gap { Int(leb128.first(bytes[1..])) } else { short_gap }
  first = if short_gap == long_gap { 1 + leb128.end(bytes[1..], 0) } else { 1 }
  Entry {
    gap,
    difference: joined_bytes(present, bytes, first, 4),
    size: first + bytes_before(present, 4),
  }
}

spec fn Cursor.after(self, height: Length, gap: Int, difference: u32) -> Cursor {
  (y, word) = (@y + gap, @word ^ difference)
  if y <= height { return Cursor { strip: @strip, y, word } }
  Cursor { strip: @strip + y / (height + 1), y: y % (height + 1), word }
}

// Whether these entries lose x,y. Each word goes on down its strip until the next entry.
spec fn loses(bytes: [u8], height: Length, cursor: Cursor, x: Int, y: Int) -> Bool {
  decreases bytes.size

  if bytes.size == 0 or first_entry(bytes).size > bytes.size { return false }

  Entry { gap, difference, size } = first_entry(bytes)
  (cursor.y <= y < cursor.y + gap and has_bit(cursor.word, x - cursor.strip * strip_width))
    or loses(bytes[size..], height, cursor.after(height, gap, difference), x, y)
}

// Whether what has been added reads as this entry, whatever follows it.
spec fn adds_entry(before: [u8], after: [u8], gap: Int, difference: u32) -> Bool {
  opaque
  before.size < after.size and after[..before.size] == before and every rest: Rest {
    first_entry(after[before.size..] + rest.bytes)
      == Entry { gap, difference, size: after.size - before.size }
  }
}

spec fn written_gap(gap: Int) -> [u8] {
  if gap >= long_gap { leb128.encoding(gap) } else { [] }
}

proof fn entry_reads_back(
  before: [u8],
  after: [u8],
  gap: Int,
  difference: u32,
  head: u8,
  stored: [u8],
) {
  require 0 <= gap < 1 << 63,
    head >> 4 == min(gap, long_gap),
    after == before + [head] + written_gap(gap) + stored
  require stored.size == bytes_before(head & 15, 4)
  require every index in 0..4 {
    byte_of(head & 15, stored, 0, index) == difference.le_bytes()[index]
  }

  claim adds_entry(before, after, gap, difference)

  entry = [head] + written_gap(gap) + stored
  prove after[before.size..] == entry
  prove every rest: Rest {
    first_entry(entry + rest.bytes) == Entry { gap, difference, size: entry.size }
  } by {
    bytes = entry + rest.bytes
    joins_up(head & 15, bytes, 1 + written_gap(gap).size, difference)
  }
}

proof fn joins_up(present: u8, bytes: [u8], first: Int, word: u32) {
  require every index in 0..4 {
    byte_of(present, bytes, first, index) == word.le_bytes()[index]
  }

  claim joined_bytes(present, bytes, first, 4) == word
}

// The two boards that are being packed.
spec data Frame { hits: Board, kept: Board }

spec fn Frame.lost(self, strip: Int, y: Int) -> u32 {
  opaque

  claim if not (0 <= y < @hits.height) { result == 0 }

  if not (0 <= y < @hits.height and 0 <= strip < @hits.strip_count()) { return 0 }
  column_mask(strip, 0, @hits.width - 1) & ~(@hits.word(strip, y) | @kept.word(strip, y))
}

spec fn Frame.changes_at(self, strip: Int, y: Int) -> Bool {
  @lost(strip, y) != @lost(strip, y - 1)
}

spec fn Frame.is_lost_before(self, strip: Int, row: Int, x: Int, y: Int) -> Bool {
  is_before = x / strip_width < strip or (x / strip_width == strip and y < row)
  is_before and has_bit(@lost(x / strip_width, y), x % strip_width)
}

// Whether the bytes lose just what they should before the cursor, and leave a reader at it.
spec fn Frame.is_written(self, bytes: [u8], cursor: Cursor) -> Bool {
  opaque
  every rest: Rest {
    every x in 0..@hits.width {
      every y in 0..@hits.height {
        loses(bytes + rest.bytes, @hits.height, Cursor {}, x, y)
          == (@is_lost_before(cursor.strip, cursor.y, x, y)
            or loses(rest.bytes, @hits.height, cursor, x, y))
      }
    }
  }
}

// Whether every row before this one has been dealt with. Those from the cursor on all have its
// word, so they need no entry. `previous` is the cursor's row, counted through all the strips.
spec fn Frame.is_packed(
  self,
  bytes: [u8],
  previous: Int,
  cursor: Cursor,
  strip: Int,
  row: Int,
) -> Bool {
  opaque
  @is_written(bytes, cursor)
    and previous == cursor.strip * (@hits.height + 1) + cursor.y
    and 0 <= cursor.y <= @hits.height
    and (if cursor.strip == strip {
      cursor.y <= row
    } else {
      0 <= cursor.strip < strip and cursor.word == 0
    })
    and cursor.word == @lost(strip, row - 1)
    and every each in cursor.strip..strip + 1 {
      every y in 0..@hits.height {
        if (each > cursor.strip or y >= cursor.y) and (each < strip or y < row) {
          @lost(each, y) == cursor.word
        }
      }
    }
}

proof fn skips_rows(
  frame: Frame,
  bytes: [u8],
  previous: Int,
  cursor: Cursor,
  strip: Int,
  top: Int,
  first: Int,
  end: Int,
) {
  require first <= end, frame.is_packed(bytes, previous, cursor, strip, top + first)
  require every k in first..end { not frame.changes_at(strip, top + k) }
  decreases end - first
  claim frame.is_packed(bytes, previous, cursor, strip, top + end)

  if first < end {
    skips_rows(frame, bytes, previous, cursor, strip, top, first, end - 1)
  }
}

proof fn packs_row(
  frame: Frame,
  before: [u8],
  after: [u8],
  previous: Int,
  cursor: Cursor,
  strip: Int,
  row: Int,
) {
  spec height = frame.hits.height
  spec number = strip * (height + 1) + row
  spec difference = frame.lost(strip, row - 1) ^ frame.lost(strip, row)
  spec next = Cursor { strip, y: row, word: frame.lost(strip, row) }

  require strip >= 0,
    frame.is_packed(before, previous, cursor, strip, row),
    frame.changes_at(strip, row)
  require adds_entry(before, after, number - previous, difference)

  claim frame.is_packed(after, number, next, strip, row + 1)

  board.divides_back(strip - cursor.strip, height + 1, row)
  writes_entry(frame, before, after, cursor, next, number - previous, difference)
}

proof fn writes_entry(
  frame: Frame,
  before: [u8],
  after: [u8],
  cursor: Cursor,
  next: Cursor,
  gap: Int,
  difference: u32,
) {
  require frame.is_written(before, cursor), adds_entry(before, after, gap, difference)
  require cursor.after(frame.hits.height, gap, difference) == next
  require every x in 0..frame.hits.width {
    every y in 0..frame.hits.height {
      is_added =
        cursor.y <= y < cursor.y + gap and has_bit(cursor.word, x - cursor.strip * strip_width)
      frame.is_lost_before(next.strip, next.y, x, y)
        == (frame.is_lost_before(cursor.strip, cursor.y, x, y) or is_added)
    }
  }

  claim frame.is_written(after, next)

  height = frame.hits.height
  prove every rest: Rest {
    every x in 0..frame.hits.width {
      every y in 0..height {
        loses(after + rest.bytes, height, Cursor {}, x, y)
          == (frame.is_lost_before(next.strip, next.y, x, y)
            or loses(rest.bytes, height, next, x, y))
      }
    }
  } by {
    longer = Rest { bytes: after[before.size..] + rest.bytes }
    prove loses(before + longer.bytes, height, Cursor {}, x, y)
      == (frame.is_lost_before(cursor.strip, cursor.y, x, y)
        or loses(longer.bytes, height, cursor, x, y))
  }
}

proof fn packs_all(frame: Frame, checkpoint: Checkpoint, previous: Int, cursor: Cursor) {
  spec hits = frame.hits

  require frame.kept.is_like(hits),
    frame.is_packed(checkpoint.bytes, previous, cursor, hits.strip_count(), 0)

  claim every x in 0..hits.width {
    every y in 0..hits.height {
      checkpoint.has_lost(hits.height, x, y) == not (hits.holds(x, y) or frame.kept.holds(x, y))
    }
  } by {
    unfold frame.is_written(checkpoint.bytes, cursor)
    nothing = Rest { bytes: [] }
    prove loses(checkpoint.bytes + nothing.bytes, hits.height, Cursor {}, x, y)
      == frame.is_lost_before(cursor.strip, cursor.y, x, y)
  }
}
