// Runs of consecutive numbers. A span's name says what they number: `sparks` within a swarm,
// `frames` of the stage, or `ages`, which are frames counted from a spark's birth.

// The numbers from `first` up to `end`, which isn't one of them.
pub data Span { first: Int, end: Int }

pub spec fn Span.holds(self, number: Int) -> Bool { @first <= number < @end }

pub spec fn Span.is_within(self, first: Int, end: Int) -> Bool { first <= @first < @end <= end }

pub fn Span.length(self) -> Int { @end - @first }

pub fn Span.is_empty(self) -> Bool { @end <= @first }

pub fn Span.overlaps(self, other: Span) -> Bool { @first < other.end and other.first < @end }

pub fn Span.intersection(self, other: Span) -> Span {
  Span { first: max(@first, other.first), end: min(@end, other.end) }
}

// Returns the shortest span that has both.
pub fn Span.joined(self, other: Span) -> Span {
  Span { first: min(@first, other.first), end: max(@end, other.end) }
}

// Returns how many numbers are between the two, which is negative if they overlap.
pub fn Span.gap_to(self, other: Span) -> Int { max(@first, other.first) - min(@end, other.end) }
