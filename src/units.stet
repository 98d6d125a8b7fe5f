// The quantities that the library counts in. None of them can be negative.

// Whole currency units. A team that wants to share out cents counts everything in cents.
pub type Money = Int where it >= 0

// Ten-thousandths of a point, where a point is one currency unit risked at a multiplier of 1. Hours
// and multipliers have two decimal places each, so a contribution's stake needs no rounding.
pub type Stake = Int where it >= 0
