// Uniformization treats a model as jumping at the ticks of one steady random clock. The number of
// ticks in a stretch of time is a Poisson variable, and this module weighs each possible number.

import ./amounts { Amount, is_amount }

// How much the distribution after some number of ticks counts for.
pub data Weight {
  // The chance that the stretch ends after exactly this many ticks.
  at_end: Amount,
  // The chance that the stretch has at least this many ticks.
  reached: Amount,
  // The expected fraction of the stretch that passes between this tick and the next.
  time_share: Amount,
}

// The weights for 0, 1, 2 and more ticks, and a bound on the chance of the counts that were left
// out. With that bound, `at_end` adds up to one, and so does `time_share`.
pub data Weights { by_ticks: List<Weight>, left_out: Amount }

// Chances that are relative to the likeliest count's, and a bound on the sum of those beyond them.
data Tail { terms: List<Amount>, beyond: Amount }

// Weighs the counts of ticks, leaving out those whose chance is negligible beside the likeliest's.
// The terms are worked out from the likeliest count outward, since exp(-mean) can underflow.
pub fn weights(mean: Amount, negligible: Amount) -> Weights {
  mode: Size = mean.to_int(0, 1 << 48) else panic("a stretch has a modest number of ticks")
  below = tail(negligible, distance => ratio_below(mean, mode, distance))
  above = tail(negligible, distance => ratio_above(mean, mode, distance))

  skipped = Size.of(mode - below.terms.size) else panic("the terms end at zero ticks")
  var terms = List<Amount>.filled(skipped, 0.0)
  terms.extend(below.terms.reversed())
  terms.push(1.0)
  terms.extend(above.terms)

  left_out = below.beyond + above.beyond
  total = terms.sum() + left_out
  if not (total > 0.0) { panic("the likeliest count has a term of one") }

  var by_ticks = List<Weight>(), reached: Amount = 0.0, time_share: Amount = 0.0
  for ticks, term in reverse terms {
    at_end = term / total
    prove is_amount(at_end), is_amount(reached + at_end)
    reached += at_end

    // On average, n ticks cut the stretch into n + 1 equal parts.
    prove is_amount(time_share + at_end / F64(ticks + 1))
    time_share += at_end / F64(ticks + 1)
    by_ticks.push(Weight { at_end, reached, time_share })
  }

  by_ticks.reverse()
  prove is_amount(left_out / total)
  Weights { by_ticks, left_out: left_out / total }
}

fn ratio_below(mean: Amount, mode: Size, distance: Size) -> Amount {
  ratio = F64(max(mode - distance + 1, 0)) / max(mean, 1.0)
  prove is_amount(ratio)
  ratio
}

fn ratio_above(mean: Amount, mode: Size, distance: Size) -> Amount {
  ratio = mean / F64(mode + distance)
  prove is_amount(ratio)
  ratio
}

// Follows the terms away from the likeliest count. `ratio_at` gives each term's ratio to the one
// before it. The ratios only fall, so a geometric series bounds the terms that are left out.
fn tail(negligible: Amount, ratio_at: fn(Size) -> Amount) -> Tail {
  var terms = List<Amount>(), term: Amount = 1.0
  loop {
    ratio = ratio_at(terms.size + 1)
    prove is_amount(term * ratio)
    term *= ratio
    prove if ratio < 1.0 { is_amount(term / (1.0 - ratio)) }
    if term <= negligible and ratio < 1.0 { return Tail { terms, beyond: term / (1.0 - ratio) } }
    terms.push(term)
  }
}
