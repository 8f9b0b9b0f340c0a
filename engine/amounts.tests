test "a sum by halves counts each amount once" {
  count = each(0..200)
  counts = List.filled_by(count, at => Size(at + 1))
  expect sum_by_halves(counts, term => F64(term)) == F64(count * (count + 1) / 2)
}

test "a sum by halves keeps many amounts that are each too small to change it" {
  amounts = List<Amount>.filled(1, 1.0) + List<Amount>.filled(100_000, 1e-16)
  expect sum_by_halves(amounts, amount => amount).is_near(1.0 + 1e-11, 4e-15)
}
