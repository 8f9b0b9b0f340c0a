// The first chance is state 1's.
fn leaks_of(chances: [F64]) -> List<Leak> {
  List.filled_by(chances.size, at => Leak { state: at + 1, chance: chances[at] })
}

fn branches_of(chances: [F64]) -> Branches {
  var branches = Branches.new()
  branches.note(leaks_of(chances))
  branches
}

// Raises a low bar of 0.001, where the careful bar is 0.2.
fn Branches.bar_for(edit self, chances: [F64], tolerance: F64 = 1e-9) -> F64 {
  @raise(0.001, 0.2, leaks_of(chances), tolerance)
}

test "the bar clears the greatest branch that's below the careful bar" {
  chances = [0.6, 0.25, 0.125, 0.02]
  var branches = branches_of(chances)
  expect branches.bar_for(chances) == 0.125 * 1.01
}

test "a branch that the tolerance can afford waits for any greater leak, and not for its twin" {
  chances = [0.3, 0.3, 0.25]
  var branches = branches_of(chances)
  expect branches.bar_for(chances, 0.24) == 0.001
  expect branches.bar_for(chances, each(0.25, 0.5)) == 0.25 * 1.01
}

test "a branch that's below the low bar already uses up no wait" {
  var branches = branches_of([0.6, 0.0009])
  expect branches.bar_for([0.6, 0.0009]) == 0.001 and branches.waits == 0
}

test "a leak that has changed, or wasn't noted, isn't a branch" {
  var branches = branches_of([0.6, 0.125])
  expect branches.bar_for([0.6, each(0.12499, 0.12501), 0.02]) == 0.001
  expect branches.bar_for([0.6, 0.125 + 1e-12]) > 0.125
}

test "a wide front has no branches" {
  chances = [0.6] + List.filled(each(63, 64), 0.005)
  var branches = branches_of(chances)
  expect (branches.bar_for(chances) > 0.005) == (chances.size == 64)
}

test "branches wait for at most five rounds, even if they're noted again" {
  var branches = Branches.new()
  for round in 1..10 {
    branches.note(leaks_of([0.6, 0.125]))
    expect (branches.bar_for([0.6, 0.125]) > 0.125) == (round <= 5)
  }
}
