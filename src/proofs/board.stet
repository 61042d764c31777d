// What proofs need to know about where a board's words are, and about a word's bits.
part of board

// Where a strip's row 0 is. It's opaque, so that other proofs see no multiplication.
pub spec fn strip_start(stride: Int, strip: Int) -> Int {
  opaque
  (strip + padding_strips) * stride + padding_rows
}

pub proof fn strips_are_apart(stride: Int, left: Int, right: Int) {
  about strip_start(stride, left), strip_start(stride, right)
  claim if stride > 0 and left < right {
    strip_start(stride, left) + stride <= strip_start(stride, right)
  }

  claim if left + 1 == right {
    strip_start(stride, left) + stride == strip_start(stride, right)
  }
}

pub proof fn strip_is_inside(board: Board, strip: Int, y: Int) {
  about board.word(strip, y)
  claim board.height + padding_rows <= board.stride
  claim if -padding_strips <= strip < board.strip_count() + padding_strips {
    padding_rows <= strip_start(board.stride, strip) <= board.words.size - board.stride
  }
}

// Whether the first `done` strips have kept only the bits that are `is_set` in `other`.
spec fn Board.is_filtered(self, before: Board, other: Board, is_set: Bool, done: Int) -> Bool {
  every strip in 0..@strip_count() {
    every y in 0..@height {
      every bit in 0..32 {
        has_bit(@word(strip, y), bit)
          == (has_bit(before.word(strip, y), bit)
            and (strip >= done or has_bit(other.word(strip, y), bit) == is_set))
      }
    }
  }
}

// What a loop over a word's set bits relies on.
pub proof fn lowest_bit(word: u32) {
  require word != 0

  spec lowest = word.trailing_zeros()
  claim has_bit(word, lowest) by bits
  claim every bit in 0..32 {
    if bit < lowest { not has_bit(word, bit) }
  } by bits

  claim every bit in 0..32 {
    has_bit(word & (word -% 1), bit) == (has_bit(word, bit) and bit != lowest)
  } by bits
}

// A strip and a row can be read back from their index.
pub proof fn divides_back(strip: Int, rows: Int, y: Int) {
  require strip >= 0, 0 <= y < rows
  claim (strip * rows + y) / rows == strip and (strip * rows + y) % rows == y
}

pub proof fn blank_holds_nothing(board: Board) {
  require board.is_trimmed()
  claim board.is_blank() == every x: Int {
    every y: Int { not board.holds(x, y) }
  }

  prove every strip in 0..board.strip_count() {
    every y in 0..board.height {
      word = board.word(strip, y)
      if word != 0 { board.holds(strip * strip_width + word.trailing_zeros(), y) }
    }
  }
}

spec fn Board.is_edge(self, x: Int, y: Int) -> Bool { @holds(x, y) != @holds(x - 1, y) }

// Whether the pixels from `start` up to `end` are set, or else the one before `end` isn't.
spec fn Board.is_in_run(self, start: Int?, end: Int, y: Int) -> Bool {
  if not @is_trimmed() { return true }

  left = start else return not @holds(end - 1, y)
  left < end and @holds(end - 1, y) and every x in left..end { @holds(x, y) }
}

proof fn run_goes_on(board: Board, start: Int?, strip: Int, first: Int, end: Int, y: Int) {
  require first <= end, board.is_in_run(start, strip * strip_width + first, y)
  require if board.is_trimmed() {
    every bit in first..end { not board.is_edge(strip * strip_width + bit, y) }
  }

  decreases end - first
  claim board.is_in_run(start, strip * strip_width + end, y)

  if first < end { run_goes_on(board, start, strip, first, end - 1, y) }
}
