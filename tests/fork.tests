// Tries models whose start forks into slow lines and a fast one. test/large.stet has the cases that
// take very many states, and test/drawn_forks.stet has drawn ones.

import state_chances { Bounds, Limits, Model, Transition }

// The start leads into a line at `entry`, and it's followed at `rate`. With no length, it's
// endless.
data Line { entry: F64, rate: F64, length: Int? }

type Place = start | along(Size, Int)

fn fork(place: Place, lines: List<Line>) -> List<Transition<Place>> {
  :along(line, step) = place else return List.filled_by(lines.size, at => Transition {
    to: :along(at, 1),
    rate: lines[at].entry,
  })

  if step == lines[line].length { return [] }
  [Transition { to: :along(line, step + 1), rate: lines[line].rate }]
}

fn slow(entry: F64, length: Int) -> Line { Line { entry, rate: 0.01, length } }

fn fast(entry: F64) -> Line { Line { entry, rate: 1000.0, length: none } }

fn fork_of(lines: List<Line>) -> Model<Place> { Model<Place>.new(:start, fork(_, lines)) }

fn the_fork() -> Model<Place> { fork_of([slow(996.0, 20), fast(4.0)]) }

fn is_slow_end(place: Place) -> Bool { place == :along(0, 20) }

fn Bounds.low_text(self) -> Text { @low.to_fixed(10) }

test "a high limit isn't spent on an unlikely fast path, ahead of a likely slow one" {
  var model = the_fork()
  snapshot = model.at([5000.0], Limits { tolerance: 0.01, max_states: 100_000 })[0]
  expect snapshot.meets_tolerance and snapshot.remainder.to_fixed(10) == "0.0040000000"
  expect snapshot.chance(is_slow_end).low_text() == "0.9959998240"
}

test "a first arrival at the end of a slow path isn't lost to a fast one" {
  var model = the_fork()
  limits = Limits { tolerance: 0.01, max_states: 100_000 }
  arrival = model.first_arrival([5000.0], is_slow_end, limits)[0]
  expect arrival.stopped.meets_tolerance and arrival.chance.low_text() == "0.9959998240"
}

test "where a few states meet the tolerance, a fast path doesn't go near the default limit" {
  var model = the_fork()
  snapshot = model.at([5000.0], Limits { tolerance: 0.01 })[0]
  expect snapshot.meets_tolerance and snapshot.remainder.to_fixed(10) == "0.0040000000"
  expect snapshot.chance(is_slow_end).low_text() == "0.9959998240"
  expect snapshot.explored_count <= 10_000
}

test "a fast path gets the states that the slow one doesn't need" {
  var model = the_fork()
  snapshot = model.at([5000.0], Limits { max_states: 1000 })[0]
  expect snapshot.explored_count == 1000 and not snapshot.meets_tolerance
  expect snapshot.remainder.to_fixed(10) == "0.0040000000"
  expect snapshot.chance(is_slow_end).low_text() == "0.9959998240"
}

test "a second slow path comes before a fast one that's less likely still" {
  var model = fork_of([slow(990.0, 5), slow(9.9, 30), fast(0.1)])
  snapshot = model.at([5000.0], Limits { max_states: each(500, 1000, 10_000) })[0]
  expect snapshot.remainder.to_fixed(10) == "0.0001000000"
  expect snapshot.chance(place => place == :along(1, 30)).low_text() == "0.0098949459"
}

test "a limit with no state to spare is all spent on the slow paths" {
  var model = fork_of([slow(900.0, 30), slow(90.0, 30), slow(9.0, 30), fast(1.0)])
  snapshot = model.at([5000.0], Limits { max_states: 91 })[0]
  expect snapshot.remainder.to_fixed(10) == "0.0010000000"
}

test "a fast path that the tolerance can afford waits for a slow one that's only a little likelier" {
  var model = fork_of([slow(980.0, 20), slow(12.0, 20), fast(8.0)])
  snapshot = model.at([5000.0], Limits { tolerance: 0.011, max_states: 10_000 })[0]
  expect snapshot.meets_tolerance and snapshot.explored_count == 41
}

test "a fast path that the tolerance can only just afford is left alone" {
  var model = the_fork()
  snapshot = model.at([5000.0], Limits { tolerance: each(0.0049, 0.004001), max_states: 1000 })[0]
  expect snapshot.meets_tolerance and snapshot.explored_count == 21
}
