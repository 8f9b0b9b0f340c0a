// A chance, a rate or a length of time. Sums and products of these are never negative, which a
// proof can follow. It can't follow their sizes through a long sum, and so can't rule out the NaN
// that an overflow could lead to, which is why this doesn't say `it >= 0.0`.
pub type Amount = F64 where not (it < 0.0)

// One stretch's rounding moves a total by about 1e-12, or by 1e-11 if thousands of large flows meet
// in one state. Only a bug could move it this far.
pub const greatest_drift = 1e-6

// The chance of being somewhere at a time, and the expected time that's been spent there so far.
pub data Tally { chance: Amount = 0.0, time: Amount = 0.0 }

pub spec fn Tally.covers(self, part: Tally) -> Bool {
  not (@chance < part.chance or @time < part.time)
}
