import math { exact_sum }

const means = [1e-320, 1e-9, 0.3, 1.0, 2.0, 17.5, 800.0, 8192.0]

fn textbook_chance(mean: F64, ticks: Int) -> F64 {
  (F64(ticks) * mean.ln() - mean - F64(ticks + 1).ln_gamma()).exp()
}

test "the weights are Poisson's, even where exp(-mean) underflows" {
  mean = each(means)
  for ticks, weight in weights(mean, 1e-30).by_ticks {
    expected = textbook_chance(mean, ticks)
    expect weight.at_end.is_near(expected, expected * 1e-10 + 1e-30)
  }
}

test "what's left out is bounded, and makes the weights up to one" {
  mean = each(means)
  Weights { by_ticks, left_out } = weights(mean, each(1e-3, 1e-30))
  missing = List.filled_by(20_000, ticks => {
    is_kept = by_ticks.get(ticks) is some(weight) and weight.at_end > 0.0
    if is_kept { 0.0 } else { textbook_chance(mean, ticks) }
  })

  expect missing.sum() <= left_out * 1.001
  expect (exact_sum(by_ticks.map(weight => weight.at_end)) + left_out).is_near(1.0, 1e-13)
  expect (exact_sum(by_ticks.map(weight => weight.time_share)) + left_out).is_near(1.0, 1e-13)
}

test "the time between two ticks is the chance of the second, over the mean" {
  by_ticks = weights(17.5, 1e-30).by_ticks
  for ticks in 1..by_ticks.size {
    expect by_ticks[ticks - 1].time_share.is_near(by_ticks[ticks].reached / 17.5, 1e-15)
  }
}

test "a clock that never ticks leaves nothing out" {
  only = Weight { at_end: 1.0, reached: 1.0, time_share: 1.0 }
  expect weights(0.0, 1e-30) == Weights { by_ticks: [only], left_out: 0.0 }
}
