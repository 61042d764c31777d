// One frame's positions, packed small.
//
// Nearly every position that isn't hit is safe, and can be reached too. The hits can be drawn
// again, so a checkpoint holds only the exceptions, which are called the lost positions. It goes
// down each strip, and has an entry for each word of them that differs from the one above.
//
// An entry begins with a byte. Its low four bits say which of the word's bytes differ, and its high
// four count the rows since the last entry, where 15 means that the count follows. Then come the
// differences.
import leb128
import ./board { Board, column_mask, load, strip_width, tile_height }
import ./geometry { Point }

const long_gap = 15

// Two checkpoints of the same frame are equal exactly if they have the same positions.
pub type Checkpoint { bytes: List<u8> }

pub Checkpoint is Equal

pub fn Checkpoint.nothing_lost() -> Checkpoint { Checkpoint { bytes: [] } }

pub fn Checkpoint.size(self) -> Int { @bytes.size }

// Packs the positions that are in neither board.
pub simd fn Checkpoint.new(hits: Board, kept: Board) -> Checkpoint {
  require hits.width == kept.width, hits.height == kept.height

  // `lost[y + 1]` is row y. It has blank rows on both sides, so that each strip stands alone.
  height = hits.height
  tiles = height / tile_height + 1
  var lost = List.filled(tiles * tile_height + 1, u32(0)), checkpoint = Checkpoint.nothing_lost()
  var previous = 0
  for strip in 0..hits.strip_count() {
    inside = column_mask(strip, 0, hits.width - 1)
    (hit_words, kept_words) = (hits.strip(strip)[..height], kept.strip(strip)[..height])
    edit lost_words = lost[1..height + 1]
    for y in 0..height { lost_words[y] = inside & ~(hit_words[y] | kept_words[y]) }

    for tile in 0..tiles {
      top = tile * tile_height
      (above, here) = (load<tile_height>(lost, top), load<tile_height>(lost, top + 1))
      var changed: u32 = 0
      for k in 0..tile_height {
        changed |= if above[k] != here[k] { u32(1) << k } else { 0 }
      }

      while changed != 0 {
        y = top + changed.trailing_zeros()
        changed &= changed - 1
        row = strip * (height + 1) + y
        checkpoint.add_entry(row - previous, lost[y] ^ lost[y + 1])
        previous = row
      }
    }
  }

  checkpoint.bytes.shrink_to_fit()
  checkpoint
}

inline fn Checkpoint.add_entry(edit self, gap: Int, difference: u32) {
  // Which bytes differ is hard to predict, so they're gathered without a branch.
  var differing = [u8(0); 4], size = 0, present: u8 = 0
  for index, byte in difference.le_bytes() {
    differing[size] = byte
    size += Int(byte != 0)
    present |= u8(Int(byte != 0)) << index
  }

  @bytes.push((u8(min(gap, long_gap)) << 4) | present)
  if gap >= long_gap { leb128.put(edit @bytes, u64(gap)) }
  @bytes.extend(differing[..size])
}

// Takes the lost positions out of a board, which can be a part of the field from `origin` on.
pub fn Checkpoint.remove_lost(self, field_height: Int, origin: Point, edit board: Board) {
  var at = 0, word: u32 = 0, strip = 0, y = 0
  while at < @bytes.size {
    head = @bytes[at]
    var gap = Int(head >> 4)
    at += 1
    if gap == long_gap {
      gap = Int(leb128.read(@bytes, edit at) else panic("a long gap is followed by its count"))
    }

    if word != 0 {
      board.remove_rows(Point { x: strip * strip_width, y }.minus(origin), gap, word)
    }

    y += gap
    if y > field_height {
      (strip, y) = (strip + y / (field_height + 1), y % (field_height + 1))
    }

    for index in 0..4 {
      if (head >> index) & 1 == 1 {
        word ^= u32(@bytes[at]) << (8 * index)
        at += 1
      }
    }
  }
}
