// One frame's positions, packed small.
//
// Nearly every position that isn't hit is safe, and can be reached too. The hits can be drawn
// again, so a checkpoint holds only the exceptions, which are called the lost positions. It goes
// down each strip, and has an entry for each word of them that differs from the one above.
//
// An entry begins with a byte. Its low four bits say which of the word's bytes differ, and its high
// four count the rows since the last entry, where 15 means that the count follows. Then come the
// differences.
part proofs/checkpoint

import leb128
import ./board { Board, Length, column_mask, has_bit, load, lowest_bit, strip_width, patch_height }
import ./geometry { Point }

const long_gap = 15

// Two checkpoints of the same frame are equal exactly if they have the same positions.
pub type Checkpoint { bytes: List<u8> }

pub Checkpoint is Equal

// Whether it has lost the position x,y, on a field of this height.
pub spec fn Checkpoint.has_lost(self, height: Length, x: Int, y: Int) -> Bool {
  opaque
  loses(@bytes, height, Cursor {}, x, y)
}

pub fn Checkpoint.nothing_lost() -> Checkpoint {
  claim every height: Length {
    every x: Int {
      every y: Int { not result.has_lost(height, x, y) }
    }
  }

  Checkpoint { bytes: [] }
}

pub fn Checkpoint.size(self) -> Int { @bytes.size }

// Packs the positions that are in neither board.
pub simd fn Checkpoint.new(hits: Board, kept: Board) -> Checkpoint {
  require hits.width == kept.width, hits.height == kept.height
  claim every x in 0..hits.width {
    every y in 0..hits.height {
      result.has_lost(hits.height, x, y) == not (hits.holds(x, y) or kept.holds(x, y))
    }
  }

  // `lost[y + 1]` is row y. It has blank rows on both sides, so that each strip stands alone.
  height = hits.height
  patches = height / patch_height + 1
  var lost = List.filled(patches * patch_height + 1, u32(0)), checkpoint = Checkpoint { bytes: [] }
  var previous = 0
  spec frame = Frame { hits, kept }
  spec var cursor = Cursor {}
  for strip in 0..hits.strip_count() {
    invariant lost[0] == 0 and every i in height + 1..lost.size { lost[i] == 0 }

    find_lost(hits, kept, strip, edit lost[1..height + 1])
    prove every i in 0..lost.size { lost[i] == frame.lost(strip, i - 1) }
    for patch in 0..patches {
      top = patch * patch_height
      var changed = changed_rows(lost, top)
      spec var done = 0
      while changed != 0 {
        invariant 0 <= done <= patch_height
          and frame.is_packed(checkpoint.bytes, previous, cursor, strip, top + done)
        invariant every k in 0..32 {
          has_bit(changed, k) == (done <= k < patch_height and frame.changes_at(strip, top + k))
        }

        proof lowest_bit(changed)
        y = top + changed.trailing_zeros()
        proof skips_rows(frame, checkpoint.bytes, previous, cursor, strip, top, done, y - top)
        changed &= changed - 1
        row = strip * (height + 1) + y
        spec before = checkpoint.bytes
        checkpoint.add_entry(row - previous, lost[y] ^ lost[y + 1])
        proof packs_row(frame, before, checkpoint.bytes, previous, cursor, strip, y)
        previous = row
        spec cursor = Cursor { strip, y, word: frame.lost(strip, y) }
        spec done = y - top + 1
      }

      proof skips_rows(frame, checkpoint.bytes, previous, cursor, strip, top, done, patch_height)
    }
  }

  proof packs_all(frame, checkpoint, previous, cursor)
  checkpoint.bytes.shrink_to_fit()
  checkpoint
}

inline fn find_lost(hits: Board, kept: Board, strip: Int, edit lost: [u32]) {
  proved require lost.size == hits.height
  claim every y in 0..lost.size { lost[y] == Frame { hits, kept }.lost(strip, y) }

  inside = column_mask(strip, 0, hits.width - 1)
  (hit_words, kept_words) = (hits.strip(strip)[..lost.size], kept.strip(strip)[..lost.size])
  for y in 0..lost.size { lost[y] = inside & ~(hit_words[y] | kept_words[y]) }
}

// Returns a bit for each word of a patch that differs from the next.
inline fn changed_rows(words: [u32], top: Int) -> u32 {
  require 0 <= top < words.size - patch_height
  claim every k in 0..32 {
    has_bit(result, k) == (k < patch_height and words[top + k] != words[top + k + 1])
  }

  (above, here) = (load<patch_height>(words, top), load<patch_height>(words, top + 1))
  var changed: u32 = 0
  for k in 0..patch_height {
    invariant every bit in 0..32 {
      has_bit(changed, bit) == (bit < k and above[bit] != here[bit])
    }

    changed |= if above[k] != here[k] { u32(1) << k } else { 0 }
  }

  changed
}

inline fn Checkpoint.add_entry(edit self, gap: Int, difference: u32) {
  claim adds_entry(old @bytes, @bytes, gap, difference)

  (differing, size, present) = nonzero_bytes(difference)
  head = (u8(min(gap, long_gap)) << 4) | present
  @bytes.push(head)
  if gap >= long_gap { leb128.put(edit @bytes, u64(gap)) }
  @bytes.extend(differing[..size])
  proof entry_reads_back(old @bytes, @bytes, gap, difference, head, differing[..size])
}

// Returns a word's bytes that aren't 0, how many they are, and a bit for each. Which they are is
// hard to predict, so they're gathered without a branch.
inline fn nonzero_bytes(word: u32) -> ([u8; 4], Int, u8) {
  claim result.2 < 16 and result.1 == bytes_before(result.2, 4)
  claim every index in 0..4 {
    byte_of(result.2, result.0, 0, index) == word.le_bytes()[index]
  }

  var differing = [u8(0); 4], size = 0, present: u8 = 0
  for index, byte in word.le_bytes() {
    differing[size] = byte
    size += Int(byte != 0)
    present |= u8(Int(byte != 0)) << index
  }

  (differing, size, present)
}

// Takes the lost positions out of a board, which can be a part of the field from `origin` on.
pub fn Checkpoint.remove_lost(self, field_height: Length, origin: Point, edit board: Board) {
  claim every x in 0..board.width {
    every y in 0..board.height {
      board.holds(x, y)
        == ((old board).holds(x, y) and not @has_lost(field_height, origin.x + x, origin.y + y))
    }
  }

  claim if (old board).is_trimmed() { board.is_trimmed() }

  var at = 0, word: u32 = 0, strip = 0, y = 0
  while at < @bytes.size {
    invariant every column in 0..board.width {
      every row in 0..board.height {
        (field_x, field_y) = (origin.x + column, origin.y + row)
        goes_later = loses(@bytes[at..], field_height, Cursor { strip, y, word }, field_x, field_y)
        (board.holds(column, row) and not goes_later)
          == ((old board).holds(column, row) and not @has_lost(field_height, field_x, field_y))
      }
    }

    spec rest = @bytes[at..]
    (gap, difference) = @read_entry(edit at)
    prove rest[first_entry(rest).size..] == @bytes[at..]
    if word != 0 {
      board.remove_rows(Point { x: strip * strip_width, y }.minus(origin), gap, word)
    }

    word ^= difference
    y += gap
    if y > field_height {
      (strip, y) = (strip + y / (field_height + 1), y % (field_height + 1))
    }
  }
}

// Returns an entry's gap and difference, and moves `at` past it.
inline fn Checkpoint.read_entry(self, edit at: Int) -> (Int, u32) {
  require 0 <= at < @bytes.size
  claim at <= @bytes.size
    and first_entry(@bytes[old at..])
      == Entry { gap: result.0, difference: result.1, size: at - old at }

  head = @bytes[at]
  var gap = Int(head >> 4), difference: u32 = 0
  at += 1
  if gap == long_gap {
    gap = Int(leb128.read(@bytes, edit at) else panic("a long gap is followed by its count"))
  }

  spec first = at - old at
  for index in 0..4 {
    invariant at == old at + first + bytes_before(head & 15, index) and at <= @bytes.size
    invariant difference == joined_bytes(head & 15, @bytes[old at..], first, index)

    if (head >> index) & 1 == 1 {
      difference |= u32(@bytes[at]) << (8 * index)
      at += 1
    }
  }

  (gap, difference)
}
