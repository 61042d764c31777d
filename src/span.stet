// Runs of consecutive frames, counted from a spark's birth.

// The ages from `first` up to `end`.
pub data Span { first: Int, end: Int }

pub spec fn Span.holds(self, age: Int) -> Bool { @first <= age < @end }

pub spec fn Span.is_within(self, first: Int, end: Int) -> Bool { first <= @first < @end <= end }

pub fn Span.length(self) -> Int { @end - @first }

// Returns the shortest span that has both.
pub fn Span.joined(self, other: Span) -> Span {
  Span { first: min(@first, other.first), end: max(@end, other.end) }
}

// Returns how many ages are between the two, which is negative if they overlap.
pub fn Span.gap_to(self, other: Span) -> Int { max(@first, other.first) - min(@end, other.end) }
