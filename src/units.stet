// The quantities that the library counts in. None of them can be negative.

// Whole currency units. A team that wants to share out cents counts everything in cents.
pub type Money = Int where it >= 0

// Ten-thousandths of a point, where a point is one currency unit risked at a multiplier of 1. Hours
// and multipliers have two decimal places each, so a contribution's stake needs no rounding.
pub type Stake = Int where it >= 0

// A stake as people read it.
pub type Points = Decimal(4)

// Hundredths of a currency unit. Work is valued in these, since hours needn't be whole.
pub type WorkValue = Int where it >= 0

pub type Hours = Decimal(2) where it >= 0

// How many points each currency unit that's risked earns.
pub type Multiplier = Decimal(2) where it >= 0

pub type Percent = Int where 0 <= it <= 100

// A result didn't fit in 64 bits.
pub data TooLarge {}

// Fails unless a total that was worked out in 128 bits can be stored.
pub fn storable(total: i128) -> Int {
  claim fails == not (Int.min_value() <= total <= Int.max_value())
  claim if succeeds { result == total }

  Int.of(total) else fail TooLarge {}
}
