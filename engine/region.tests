fn region_of_start(max_states: Int) -> Region {
  var region = Region.new(max_states)
  region.offer(0, 1.0)
  region
}

// The first chance is state 1's.
fn leaks_of(chances: [F64]) -> List<Leak> {
  List.filled_by(chances.size, at => Leak { state: at + 1, chance: chances[at] })
}

test "the last of the room goes to the greatest leaks, and a tie to the first" {
  var region = region_of_start(3)
  region.grow(leaks_of([0.2, 0.25, 0.3, 0.25]), 1e-9)
  expect region.explored.keys() == [0, 3, 2]
  expect region.is_full()
}

test "a leak that's far below the greatest waits for a later round" {
  var region = region_of_start(100)
  region.grow(leaks_of([0.001, 0.5, 0.2]), 1e-9)
  expect region.bar() == 0.05
  expect region.explored.keys() == [0, 2, 3]
}

test "a branch that's below a third of the greatest leak waits too" {
  var region = region_of_start(100)
  region.grow(leaks_of([0.001, 0.5, 0.1]), 1e-9)
  expect region.bar() == 0.101
  expect region.explored.keys() == [0, 2]
}

test "a leak that the tolerance can easily afford is left alone" {
  var region = region_of_start(1_000_000)
  region.grow(leaks_of([0.001, 0.5]), 0.1)
  expect region.explored.keys() == [0, 2]
}

test "the greatest leak is always explored" {
  var region = region_of_start(1_000_000)
  region.grow(leaks_of([1e-20]), 0.1)
  expect region.explored.keys() == [0, 1]
}

test "a round is bolder after one that added little, and more careful after one that added much" {
  var region = region_of_start(100)
  region.grow(leaks_of([0.5]), 1e-9)
  expect region.next_factor() > 100.0

  for state in 2..region.allowed_size { region.offer(state, 1.0) }
  expect region.next_factor() < 2.1
}

test "a round is bold after one whose likeliest path went on far past the allowance" {
  var region = region_of_start(100)
  region.grow(leaks_of([0.5]), 1e-9)
  for state in 2..30 { region.offer(state, 1.0) }
  expect region.next_factor() == least_factor

  for state in 30..50 { region.offer(state, 1.0) }
  expect region.next_factor() == greatest_factor
}

test "once a round's allowance is spent, the room is kept for leaks near the greatest" {
  var region = region_of_start(100)
  region.grow(leaks_of([0.6]), 1e-9)
  for state in 2..200 { region.offer(state, 0.19) }
  expect region.explored.size == 19

  for state in 2..200 { region.offer(state, 0.2) }
  expect region.is_full()
}

test "the last state of the room is never part of an allowance" {
  var region = region_of_start(each(3..20))
  for state in 1..(region.max_states - 2) { region.offer(state, 1.0) }
  region.grow([Leak { state: 100, chance: 0.6 }], 1e-9)
  region.offer(101, 0.19)
  expect region.explored.has(100) and not region.is_full()
}

test "the greatest limit gives an allowance too" {
  var region = region_of_start(Int.max_value())
  region.grow(leaks_of([0.5]), 1e-9)
  expect region.has_allowance()
}

test "the bar falls in every round, even if the leak stays just above the tolerance" {
  var region = region_of_start(1_000_000), last_bar = 1.0
  for state in 1..10 {
    region.grow([Leak { state, chance: 1.1e-9 }], 1e-9)
    expect region.bar() <= last_bar / 2.0
    last_bar = region.bar()
  }
}

test "a path that spent one round's allowance waits in the next" {
  var region = region_of_start(10_000)
  region.grow(leaks_of([0.5, 0.5]), 1e-9)
  for state in 3..1000 { region.offer(state, 0.01) }
  region.grow([Leak { state: 1000, chance: 0.01 }, Leak { state: 1001, chance: 0.1 }], 1e-9)
  expect region.explored.has(1001) and not region.explored.has(1000)
}
