// Compares the package with a plain model on small generated schedules. The plain model walks
// through the periods one by one, with a matrix for each period and each event.

import state_chances {
  Afterward, Arrival, Limits, Outcome, Period, Schedule, ScheduledModel, Snapshot, Start,
  Transition,
}
import ./plain_model {
  Arrow, Chain, DrawnStarts, Matrix, RateChoice, State, ToleranceChoice, average, from_zero, holds,
  matrix, product, solve_for_each_start, state_count, tolerances, transitions,
}

// These are whole quarters, as the ends are, so they often fall on one.
const times = [4.0, 0.0, 0.25, 9.75, 1.0, 1.25]
const chances = [0.0, 1e-9, 0.25, 0.5, 1.0]

// A kind or an event.
type Name = Int where 0 <= it < 2
type Quarters = Int where 1 <= it <= 8
type ChanceChoice = Int where 0 <= it < 5
data Stint { length: Quarters, kind: Name, event: Name? }
type Stints = List<Stint> where 1 <= it.size <= 4
type Arrows = List<(Name, Arrow)> where it.size <= 24
type Jumps = List<(Name, State, State, ChanceChoice)> where it.size <= 24

data Story {
  stints: Stints,
  afterward: Afterward,
  ring_rates: [RateChoice; 2],
  arrows: Arrows,
  jumps: Jumps,
}

fn Story.chain(self, kind: Int) -> Chain {
  arrows = @arrows.filter_map(((name, arrow)) => if name == kind { arrow } else { none })
  Chain { ring_rate: @ring_rates[kind], arrows }
}

fn story_transitions(state: Int, kind: Int, story: Story) -> List<Transition<Int>> {
  transitions(state, story.chain(kind))
}

// Leaves out any jump that would take the state's chances over one.
fn outcomes(state: Int, event: Int, story: Story) -> List<Outcome<Int>> {
  var found = List<Outcome<Int>>()
  for (name, from, to, choice) in story.jumps {
    chance = chances[choice]
    if name == event and from == state and found.sum(way => way.chance) + chance <= 1.0 {
      found.push(Outcome { to, chance })
    }
  }

  found
}

fn Story.periods(self) -> List<Period<Int, Int>> {
  List.filled_by(@stints.size, at => Period<Int, Int> {
    end: @stints[..at + 1].sum(stint => F64(stint.length) / 4.0),
    kind: @stints[at].kind,
    event: @stints[at].event,
  })
}

fn Story.model(self, periods: [Period<Int, Int>]) -> ScheduledModel<Int, Int, Int> {
  schedule = Schedule.new(periods, @afterward)
  ScheduledModel<Int, Int, Int>.with_events(
    0,
    schedule,
    story_transitions(_, _, self),
    outcomes(_, _, self),
  )
}

fn Story.event_matrix(self, event: Int, target: Int?) -> Matrix {
  matrix((from, to) => {
    ways = outcomes(from, event, self).filter(_ => from != target)
    left = if to == from { 1.0 - ways.sum(way => way.chance) } else { 0.0 }
    left + ways.filter(way => way.to == to).sum(way => way.chance)
  })
}

// `times` has each state's time under each kind.
data Truth { chances: List<F64>, times: List<List<F64>> }

fn Story.solve(self, target: Int?, time: F64, starts: [Start<Int>] = from_zero) -> Truth {
  var reached = matrix((i, j) => if i == j { 1.0 } else { 0.0 }), left = time, count = 0
  var spent = List.filled(2, List.filled(state_count, 0.0))
  loop {
    is_kept = count >= @stints.size and @afterward == :keep_last_kind
    stint = @stints[if is_kept { @stints.size - 1 } else { count % @stints.size }]
    length = if is_kept { left } else { min(left, F64(stint.length) / 4.0) }
    (moved, stayed) = solve_for_each_start(@chain(stint.kind), target, length)
    for state, more in average(product(reached, stayed), starts) {
      spent[stint.kind][state] += more
    }

    reached = product(reached, moved)
    left -= length
    if left == 0.0 {
      return Truth { chances: average(reached, starts), times: spent }
    }

    if stint.event is some(event) { reached = product(reached, @event_matrix(event, target)) }
    count += 1
  }
}

fn check(snapshot: Snapshot<(Int, Int)>, truth: Truth, limits: Limits) {
  for state in 0..state_count {
    expect holds(snapshot.chance(((other, _)) => other == state), truth.chances[state])
    for kind in 0..2 {
      expect holds(snapshot.time_in(pair => pair == (state, kind)), truth.times[kind][state])
    }
  }

  expect (snapshot.visits.sum(visit => visit.chance) + snapshot.remainder).is_near(1.0, 1e-15)
  expect (snapshot.visits.sum(visit => visit.time) + snapshot.remainder_time).is_near(
    snapshot.time,
    snapshot.time * 1e-13,
  )

  expect snapshot.explored_count <= limits.max_states
  expect snapshot.meets_tolerance or snapshot.explored_count == limits.max_states
}

fn check_arrival(arrival: Arrival<(Int, Int)>, target: State, truth: Truth, limits: Limits) {
  check(arrival.stopped, truth, limits)
  expect holds(arrival.chance, truth.chances[target])
  expect holds(
    arrival.wait,
    truth.times.sum(spent => spent[..target].sum() + spent[target + 1..].sum()),
  )
}

test "chances and times on a schedule agree with the plain model" (
  story: Story,
  tolerance: ToleranceChoice,
  spare_states: State,
) {
  limits = Limits { tolerance: tolerances[tolerance], max_states: 1 + spare_states }
  var model = story.model(story.periods())
  for at, snapshot in model.at(times, limits) {
    check(snapshot, story.solve(none, times[at]), limits)
  }
}

test "first arrivals on a schedule agree with the plain model" (
  story: Story,
  target: State,
  tolerance: ToleranceChoice,
  spare_states: State,
) {
  limits = Limits { tolerance: tolerances[tolerance], max_states: 1 + spare_states }
  var model = story.model(story.periods())
  for at, arrival in model.first_arrival(times, state => state == target, limits) {
    check_arrival(arrival, target, story.solve(target, times[at]), limits)
  }
}

test "from several starts on a schedule, each answer is the average of the plain model's" (
  story: Story,
  drawn: DrawnStarts,
  target: State,
  tolerance: ToleranceChoice,
  spare_states: State,
) {
  limits = Limits { tolerance: tolerances[tolerance], max_states: 1 + spare_states }
  starts = drawn.list()
  var model = ScheduledModel<Int, Int, Int>.from_starts_with_events(
    starts,
    Schedule.new(story.periods(), story.afterward),
    story_transitions(_, _, story),
    outcomes(_, _, story),
  )

  for at, snapshot in model.at(times, limits) {
    check(snapshot, story.solve(none, times[at], starts), limits)
  }

  for at, arrival in model.first_arrival(times, state => state == target, limits) {
    check_arrival(arrival, target, story.solve(target, times[at], starts), limits)
  }
}

fn expect_alike(a: Snapshot<(Int, Int)>, b: Snapshot<(Int, Int)>) {
  slack = max(a.remainder, b.remainder) + 1e-12
  for state in 0..state_count {
    for kind in 0..2 {
      expect a
        .chance(pair => pair == (state, kind)).low
        .is_near(b.chance(pair => pair == (state, kind)).low, slack)
      expect a
        .time_in(pair => pair == (state, kind)).low
        .is_near(b.time_in(pair => pair == (state, kind)).low, slack * a.time)
    }
  }
}

// In tenths, the ends and the times are rounded, and not in the same way.
test "cutting the periods, writing the repeats out or asking more changes no answer" (
  drawn: Story,
  tenths: u8,
) {
  story = Story { ..drawn, afterward: :start_over }
  var written = List<Period<Int, Int>>(), cut = List<Period<Int, Int>>(), end = 0
  while written.size < story.stints.size or end < tenths {
    Stint { length, kind, event } = story.stints[written.size % story.stints.size]
    end += length
    written.push(Period { end: F64(end) / 10.0, kind, event })
    cut.push(Period { end: F64(end) / 10.0 - 0.03, kind })
    cut.push(Period { end: F64(end) / 10.0, kind, event })
  }

  time = F64(tenths) / 10.0
  var repeating = story.model(written[..story.stints.size])
  usual = repeating.at([time])[0]
  expect_alike(usual, repeating.at([time] + times)[0])
  for periods in [written, cut, cut[..2 * story.stints.size]] {
    var model = story.model(periods)
    expect_alike(usual, model.at([time])[0])
  }
}
