fn shares(pairs: [(Text, F64)]) -> List<(Text, F64)> {
  starts = pairs.map(((state, chance)) => Start { state, chance })
  chances_of(starts).map((state, share) => (state, F64(share)))
}

fn refusal(chances: [F64]) -> BadStarts? {
  starts = List.filled_by(chances.size, state => Start { state, chance: chances[state] })
  _ = chances_of(starts) catch problem { return problem }
  none
}

test "a state that's listed twice has the sum, and one with no chance is left out" {
  expect shares([("c", 0.0), ("a", 0.25), ("b", 0.5), ("d", -0.0), ("a", 0.25), ("b", 0.0)])
    == [("a", 0.5), ("b", 0.5)]
}

test "an empty list is refused, and so is a total that isn't one" {
  expect refusal([]) == :empty
  expect refusal([0.5, 0.25]) == :total(0.75) and refusal([0.75, 0.5]) == :total(1.25)
  expect refusal([0.0]) == :total(0.0)
  expect refusal([F64.max_value(), F64.max_value()]) == :total(F64.infinity())
}

test "the first bad chance is named, with its position, whatever the total" {
  expect refusal([1.25, -0.25]) == :chance(1, -0.25)
  expect refusal([0.5, F64.infinity()]) == :chance(1, F64.infinity())
  expect refusal([1.0, F64.nan()]) is some(:chance(1, chance)) and chance.is_nan()
  expect refusal([7.0, 0.0, -5e-324, F64.nan()]) == :chance(2, -5e-324)
}

test "a total that's within 1e-12 of one counts as one, and no other does" {
  side = each(1.0, -1.0)
  expect shares([("a", 1.0 + side * 1e-12)]) == [("a", 1.0)]
  expect shares([("a", 0.5 + side * 0.49e-12), ("b", 0.5 + side * 0.49e-12)])
    == [("a", 0.5), ("b", 0.5)]
  expect refusal([0.5, 0.5 + side * 1.001e-12]) is some(:total(_))
}

test "a great many chances are added up with one rounding" {
  listed: List<(Text, F64)> =
    List.filled_by(300_000, at => (if at < 100_000 { "a" } else { "b" }, 1.0 / 300_000.0))
  [(_, a), (_, b)] = shares(listed) else panic("there are two states")
  expect a.is_near(1.0 / 3.0, 2e-16) and b.is_near(2.0 / 3.0, 2e-16)
}

expect "{BadStarts.empty}" == "a model needs at least one starting state"

expect "{BadStarts.chance(1, -0.25)}"
  == "a start's chance has to be finite and 0 or more, but the one at position 1 is -0.25"

expect "{BadStarts.total(0.75)}"
  == "the starts' chances have to add up to 1, but they add up to 0.75"
