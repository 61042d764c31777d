// A count for each pixel, kept as a board for each binary digit. So counts up to n take only log n
// boards. All the boards that one tally is given have to be the same size.
import ./board { Board }

// `odd` has the lowest digit of each count, and `halves` has the others.
pub type Tally = zeros | digits(odd: Board, halves: Tally)

pub spec fn Tally.at(self, x: Int, y: Int) -> Int {
  claim result >= 0

  match self {
    :zeros => 0
    :digits(odd, halves) => 2 * halves.at(x, y) + Int(odd.holds(x, y))
  }
}

// Adds one to the count of each of these pixels.
pub fn Tally.plus(take self, take pixels: Board) -> Tally {
  claim every x: Int {
    every y: Int {
      result.at(x, y) == (old self).at(x, y) + Int((old pixels).holds(x, y))
    }
  }

  if pixels.is_empty() { return self }

  match take self {
    :zeros => :digits(pixels, :zeros)
    :digits(odd, halves) => {
      var carry = copy pixels
      carry.intersect(odd)
      pixels.unite(odd)
      pixels.subtract(carry)
      :digits(pixels, halves.plus(carry))
    }
  }
}

// Sets the count of every other pixel to 0.
pub fn Tally.keep_only(edit self, pixels: Board) {
  claim every x: Int {
    every y: Int {
      @at(x, y) == if pixels.holds(x, y) { (old self).at(x, y) } else { 0 }
    }
  }

  if edit self is :digits(odd, halves) {
    odd.intersect(pixels)
    halves.keep_only(pixels)
  }
}

// Returns the pixels whose count is over the limit, and those of `ties` whose count equals it.
pub fn Tally.over(self, limit: Size, take ties: Board) -> Board {
  claim result.is_like(old ties)
  claim every x: Int {
    every y: Int {
      result.holds(x, y) == (@at(x, y) + Int((old ties).holds(x, y)) > limit)
    }
  }

  :digits(odd, halves) = self else {
    if limit > 0 { ties.clear() }
    return ties
  }

  // The lowest digit matters only where the others tie.
  if limit % 2 == 0 { ties.unite(odd) } else { ties.intersect(odd) }
  halves.over(limit / 2, ties)
}
