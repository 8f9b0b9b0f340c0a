// A chance, a rate or a length of time. Sums and products of these are never negative, which a
// proof can follow. It can't follow their sizes through a long sum, and so can't rule out the NaN
// that an overflow could lead to, which is why this doesn't say `it >= 0.0`.
pub type Amount = F64 where not (it < 0.0)
