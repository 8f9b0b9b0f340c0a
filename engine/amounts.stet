import math { exact_sum }

// A chance, a rate or a length of time. Sums and products of these are never negative, which a
// proof can follow. It can't follow their sizes through a long sum, and so can't rule out the NaN
// that an overflow could lead to. An answer is checked for one as it leaves the package.
pub type Amount = F64 where not (it < 0.0)

// The prover only works out the sign of an expression that a `prove` line asks it about.
pub spec fn is_amount(value: F64) -> Bool { not (value < 0.0) }

// Returns the sum, rounded once. A proof can't follow the exact sum, so its sign is checked.
pub fn total_of(amounts: [Amount]) -> Amount {
  Amount.of(exact_sum(amounts)) else panic("a sum of amounts isn't negative")
}

// One stretch's rounding moves a total by about 1e-12, or by 1e-11 if thousands of large flows meet
// in one state. Only a bug could move it this far.
pub const greatest_drift = 1e-6

// The chance of being somewhere at a time, and the expected time that's been spent there so far.
pub data Tally { chance: Amount = 0.0, time: Amount = 0.0 }

pub spec fn Tally.covers(self, part: Tally) -> Bool {
  not (@chance < part.chance or @time < part.time)
}
