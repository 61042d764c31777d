// What's allowed for a human hand, which is neither as quick nor as exact as perfect play.

pub const max_margin = 63

// The fewest frames that an input is kept for.
pub type Hold = Int where 1 <= it <= 30

// The pixels that are added all around the player's shape.
pub type Margin = Int where 0 <= it <= max_margin

pub data Hand { hold: Hold = 1, margin: Margin = 0 }

pub spec fn Hand.is_within(self, other: Hand) -> Bool {
  @hold <= other.hold and @margin <= other.margin
}
