import ./timetable { Span }

fn queue(length: Int) -> List<Transition<Int>> {
  served = if length > 0 { 1.0 } else { 0.0 }
  [Transition { to: length + 1, rate: 0.9 }, Transition { to: length - 1, rate: served }]
}

// Runs a search with no limit on its steps.
fn run_freely(
  edit states: Graph<Int>,
  transitions: fn(Int) -> List<Transition<Int>>,
  is_target: fn(Int) -> Bool,
  times: [Amount],
  tolerance: Amount,
  max_states: Int,
) -> Findings {
  var budget = Budget.new(none)
  run(
    edit states,
    (state, _) => transitions(state),
    is_target,
    Timetable.steady(),
    times,
    tolerance,
    max_states,
    edit budget,
  )
}

fn remainder(findings: Findings) -> F64 { findings.readings[0].remainder.chance }

test "an endless model is explored only as far as the tolerance needs" {
  var states = Graph<Int>.new(0)
  loose = run_freely(edit states, queue, _ => false, [20.0], 1e-3, 1000)
  tight = run_freely(edit states, queue, _ => false, [20.0], 1e-12, 1000)
  expect remainder(loose) <= 1e-3 and remainder(tight) <= 1e-12
  expect loose.explored_count < tight.explored_count

  // A tenth fewer states wouldn't have done.
  expect remainder(
    run_freely(edit states, queue, _ => false, [20.0], 1e-12, tight.explored_count * 9 / 10)
  ) > 1e-12
}

test "no state is requested twice, in one question or in several" {
  var states = Graph<Int>.new(0), requests = Map<Int, Int>(), most_explored = 0
  for time in [5.0, 50.0, 1.0] {
    findings = run_freely(
      edit states,
      length => {
        requests.increment(length)
        queue(length)
      },
      _ => false,
      [time, time / 2.0],
      1e-9,
      1000,
    )

    most_explored = max(most_explored, findings.explored_count)
  }

  expect requests.all((_, count) => count == 1)
  expect requests.size == most_explored
}

test "no more states are requested than the limit allows" {
  var states = Graph<Int>.new(0), requests = 0
  limit = each(1..12)
  findings = run_freely(
    edit states,
    length => {
      requests += 1
      queue(length)
    },
    _ => false,
    [20.0],
    1e-9,
    limit,
  )

  expect requests == limit and findings.explored_count == limit
  expect remainder(findings) > 1e-9
}

// Each state on the main line has a side door, which is listed first and is much less likely.
fn line_with_doors(state: Int) -> List<Transition<Int>> {
  if state < 0 or state == 200 { return [] }
  [Transition { to: -state - 1, rate: 1e-4 }, Transition { to: state + 1, rate: 1.0 }]
}

test "a tight limit is spent on the likely path, and not on the nearest states" {
  var states = Graph<Int>.new(0)
  findings = run_freely(edit states, line_with_doors, _ => false, [1000.0], 1e-9, 201)
  expect remainder(findings).is_near(1.0 - (1.0 + 1e-4).powi(-200), 1e-12)
}

test "a fast state that's too unlikely to matter isn't explored" {
  var states = Graph<Int>.new(0)
  findings = run_freely(
    edit states,
    state => {
      if state == -1 { return [Transition { to: 0, rate: 1e18 }] }
      queue(state) + [Transition { to: -1, rate: 1e-15 }]
    },
    _ => false,
    [10.0],
    1e-9,
    1000,
  )

  expect 1e-15 < remainder(findings) <= 1e-9
}

test "a tolerance that's too small for an F64 to meet still ends the search" {
  var states = Graph<Int>.new(0)
  findings = run_freely(edit states, queue, _ => false, [1.0], 5e-324, 1000)
  expect remainder(findings) < 1e-300 and findings.explored_count < 1000
}

test "targets and the states behind them are never requested, and take no room" {
  var states = Graph<Int>.new(0), requested = List<Int>()
  findings = run_freely(
    edit states,
    length => {
      requested.push(length)
      queue(length)
    },
    length => length >= 3,
    [20.0],
    1e-9,
    3,
  )

  expect requested == [0, 1, 2]
  expect remainder(findings) < 1e-20
}

// The rates add up to 20, so each is its leak as a multiple of 0.05.
fn leaks_near_the_bar(state: Int, _cause: Cause) -> List<Transition<Int>> {
  if state > 0 { return [] }
  [(1, 0.99), (2, 1.01), (3, 18.0)].map(((to, rate)) => Transition { to, rate })
}

test "a scout explores the leaks that reach the bar and no others, and a measurement none" {
  var states = Graph<Int>.new(0), search = Search.new(1e-12, 100)
  search.begin(states.start_chances, _ => false)
  search.region.grow([Leak { state: 3, chance: 0.5 }], 1e-9)
  expect search.region.bar() == 0.05

  steady = Timetable.steady()
  var budget = Budget.new(none)
  _ = search.sweep(
    edit states,
    edit budget,
    leaks_near_the_bar,
    _ => false,
    steady,
    [100.0],
    :measuring,
  )
  expect search.region.explored.keys() == [0, 3]

  leaks = search.sweep(
    edit states,
    edit budget,
    leaks_near_the_bar,
    _ => false,
    steady,
    [100.0],
    :scouting,
  ).leaks
  expect search.region.explored.keys() == [0, 3, 2]
  expect leaks.map(leak => leak.state) == [1]
}

test "earlier times, in any order, don't change which states are explored" {
  var states = Graph<Int>.new(0)
  alone = run_freely(edit states, queue, _ => false, [20.0], 1e-6, 1000)
  times: List<Amount> = each([20.0, 0.0, 0.5], [0.5, 20.0, 0.0])
  together = run_freely(edit states, queue, _ => false, times, 1e-6, 1000)
  expect together.explored_count == alone.explored_count
}

test "no state is requested twice, wherever the questions run out of steps" {
  var states = Graph<Int>.new(0), requests = Map<Int, Int>(), max_steps = 1
  loop {
    var budget = Budget.new(max_steps)
    findings = run(
      edit states,
      (length, _) => {
        requests.increment(length)
        queue(length)
      },
      _ => false,
      Timetable.steady(),
      [2.0],
      1e-6,
      1000,
      edit budget,
    ) catch TooManySteps { .. } {
      max_steps += 1
      continue
    }

    expect max_steps > 100
    expect requests.all((_, count) => count == 1) and requests.size == findings.explored_count
    return
  }
}

type Small = Int where 0 <= it <= 12

test "on a schedule, only explored states and causes that are reached are requested, once each" (
  questions: List<(Small, Small, u8)>,
) {
  spans: List<Span> = [
    Span { start: 0.0, length: 1.0, kind: 0, event: 0 },
    Span { start: 1.0, length: 1.0, kind: 1 },
    Span { start: 2.0, length: 1.0, kind: 0, event: 1 },
  ]

  var states = Graph<Int>.new(0), requests = Set<(Int, Cause)>()
  for (halves, spare_states, steps) in questions {
    time = F64(halves) / 2.0
    var budget = Budget.new(1 + 8 * Int(steps)), asked = Set<Int>()
    listed = run(
      edit states,
      (length, cause) => {
        expect requests.add((length, cause))
        expect time > if cause == :event(1) { 3.0 } else if cause == :kind(0) { 0.0 } else { 1.0 }
        asked.add(length)
        expect asked.size <= 1 + spare_states
        if cause is :kind(_) { queue(length) } else { [Transition { to: length + 2, rate: 0.5 }] }
      },
      _ => false,
      Timetable.new(spans, 3.0),
      [time],
      1e-3,
      1 + spare_states,
      edit budget,
    ).readings[0].tallies catch TooManySteps { .. } {
      continue
    }

    expect asked.all(length => listed.any(((place, _)) => states.state(place.state) == length))
  }
}

fn graph_from(take starts: List<(Int, Amount)>) -> Graph<Int> {
  Graph<Int>.from_chances(Map.of_pairs(starts))
}

test "with more starts than room, the likeliest are explored and only those are requested" {
  var states = graph_from([(10, 0.125), (20, 0.5), (30, 0.125), (40, 0.25)])
  var requested = Set<Int>()
  limit = each(1..=4)
  findings = run_freely(
    edit states,
    state => {
      expect requested.add(state)
      []
    },
    _ => false,
    [0.0, 1.0],
    1e-9,
    limit,
  )

  expect requested == Set.of([20, 40, 10, 30][..limit]) and findings.explored_count == limit
  for reading in findings.readings {
    expect reading.remainder.chance.is_near([0.5, 0.25, 0.125, 0.0][limit - 1], 1e-15)
  }
}

test "unlikely starts don't take the states from a likely path" {
  var states = graph_from(List.filled_by(300, at => (-1000 - at, 1e-7)) + [(0, 1.0 - 3e-5)])
  findings = run_freely(edit states, line_with_doors, _ => false, [1000.0], 1e-9, 201)
  expect remainder(findings).is_near(1.0 - (1.0 - 3e-5) * (1.0 + 1e-4).powi(-200), 1e-12)
}

test "starts that are targets take no room, however likely or unlikely they are" {
  var states = graph_from([(5, 0.75), (0, 0.25), (6, 1e-300)])
  findings = run_freely(edit states, queue, length => length >= 5, [0.0], 1e-9, 1)
  expect findings.explored_count == 1 and remainder(findings) == 0.0
  expect findings.readings[0].tallies.map(((_, tally)) => tally.chance) == [0.75, 0.25, 1e-300]
}
