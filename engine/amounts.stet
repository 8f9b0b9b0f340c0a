import math { exact_sum }

// A chance, a rate or a length of time. Sums and products of these are never negative, which a
// proof can follow. It can't follow their sizes through a long sum, and so can't rule out the NaN
// that an overflow could lead to. An answer is checked for one as it leaves the package.
pub type Amount = F64 where not (it < 0.0)

// The prover only works out the sign of an expression that a `prove` line asks it about.
pub spec fn is_amount(value: F64) -> Bool { not (value < 0.0) }

// Returns the sum, rounded once. A proof can't follow the exact sum, so its sign is checked.
pub fn total_of(amounts: [Amount]) -> Amount {
  Amount.of(exact_sum(amounts)) else panic("a sum of amounts isn't negative")
}

// The most amounts that are added up one after another. The rounding of such a sum grows with its
// length, and can all go the same way.
pub const longest_run = 32

// Returns the sum, with rounding that hardly grows with the number of amounts. It's for a list that
// the user's model can make long, where `total_of` would be too slow or would hide it from a proof.
pub fn sum_by_halves<T: Any>(items: [T], amount_of: pure fn(T) -> Amount) -> Amount {
  claim every item in items { not (result < amount_of(item)) }
  decreases items.size

  if items.size > longest_run {
    half = items.size / 2
    return plus(sum_by_halves(items[..half], amount_of), sum_by_halves(items[half..], amount_of))
  }

  var sum: Amount = 0.0
  for item in items { sum = plus(sum, amount_of(item)) }
  sum
}

// A sum's sign takes a proof, which can't remove a guard in generic code.
fn plus(a: Amount, b: Amount) -> Amount {
  prove is_amount(a + b)
  a + b
}

// One stretch's rounding moves a total by at most about 1e-11. Only a bug could move it this far.
pub const greatest_drift = 1e-6

// The chance of being somewhere at a time, and the expected time that's been spent there so far.
pub data Tally { chance: Amount = 0.0, time: Amount = 0.0 }

pub spec fn Tally.covers(self, part: Tally) -> Bool {
  not (@chance < part.chance or @time < part.time)
}
