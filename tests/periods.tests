// Tries schedules that have no events.

import state_chances {
  Afterward, BadRate, BadSchedule, BadStarts, Bounds, Limits, Period, Schedule, ScheduledModel,
  Snapshot, Start, TooManySteps, TooStiff, Transition,
}

// The true value is given to ten places.
pub fn pins(bounds: Bounds, truth: F64) -> Bool {
  bounds.low - 1e-10 <= truth <= bounds.high + 1e-10 and bounds.high - bounds.low <= 1e-5
}

type Load = quiet | rush

fn queue(jobs: Int, load: Load, rush_rate: F64) -> List<Transition<Int>> {
  [
    Transition { to: jobs + 1, rate: if load == :rush { rush_rate } else { 6.0 } },
    Transition { to: jobs - 1, rate: if jobs > 0 { 10.0 } else { 0.0 } },
  ]
}

fn shift_schedule(afterward: Afterward) -> Schedule<Load> {
  periods: List<Period<Load>> = [
    Period { end: 3.0, kind: :quiet },
    Period { end: 5.0, kind: :rush },
    Period { end: 8.0, kind: :quiet },
  ]

  Schedule.new(periods, afterward)
}

fn shift(afterward: Afterward, rush_rate: F64 = 18.0) -> ScheduledModel<Int, Load> {
  ScheduledModel<Int, Load>.new(0, shift_schedule(afterward), queue(_, _, rush_rate))
}

fn over_20(snapshot: Snapshot<(Int, Load)>) -> Bounds { snapshot.chance(((jobs, _)) => jobs > 20) }

test "the shift's queue rises in the rush, and the schedule goes on as chosen" {
  afterward = each(Afterward.all)
  var model = shift(afterward)
  last = if afterward == :start_over { 0.4432271624 } else { 0.0055724414 }
  truths = [last, 0.0000029178, 0.3661135651, 0.0782026996]
  for at, snapshot in model.at([13.0, 3.0, 5.0, 8.0]) {
    expect pins(over_20(snapshot), truths[at]) and snapshot.meets_tolerance
  }

  arrival = model.first_arrival([8.0], jobs => jobs > 20)[0]
  expect pins(arrival.chance, 0.4718344019) and pins(arrival.wait, 6.4116191564)
  expect arrival.stopped.meets_tolerance
}

test "a time or a reward may depend on the kind" {
  var model = shift(each(Afterward.all))
  snapshot = model.at([8.0])[0]
  expect pins(snapshot.time_in(((jobs, _)) => jobs == 0), 1.6089463831)
  expect pins(snapshot.time_in(((jobs, load)) => jobs == 0 and load == :rush), 0.0745927549)

  cost = snapshot.reward(((jobs, load)) => F64(jobs) * (if load == :rush { 3.0 } else { 1.0 }))
  arrivals = snapshot.reward(((_, load)) => if load == :rush { 18.0 } else { 6.0 })
  expect cost.counted.to_fixed(5) == "102.37065" and arrivals.counted.to_fixed(5) == "72.00000"
}

test "the chances at a time are all of that time's kind" {
  var model = shift(:start_over)
  for snapshot in model.at([0.0, 3.0, 3.1, 5.0, 5.1, 11.0, 11.1]) {
    in_rush = if [3.1, 5.0, 11.1].has(snapshot.time) { 1.0 } else { 0.0 }
    expect pins(snapshot.chance(((_, load)) => load == :rush), in_rush)
  }
}

test "a bad rate is only refused once its period is reached, and its kind is named" {
  var model = shift(each(Afterward.all), -1.0)
  for _ in 0..2 {
    expect pins(over_20(model.at([3.0])[0]), 0.0000029178)
    expect model.at([4.0]) fails BadRate { .. }
    refusal = model.last_refused() else panic("a rate was refused")
    expect refusal.listed_for == :kind(:rush) and refusal.to == refusal.from + 1
  }
}

// A kind is the rate at which each state leads to the other.
fn pair(state: Int, rate: Int) -> List<Transition<Int>> {
  [Transition { to: 1 - state, rate: F64(rate) }]
}

fn pair_on(periods: [(F64, Int)], afterward: Afterward) -> ScheduledModel<Int, Int> {
  schedule = Schedule<Int>.new(periods.map(((end, kind)) => Period { end, kind }), afterward)
  ScheduledModel<Int, Int>.new(0, schedule, pair)
}

test "a fast period costs only for its own length" {
  var model = pair_on([(1e6, 0), (1_000_001.0, 1000), (2e6, 0)], :keep_last_kind)
  snapshots = model.at([1e6, 1e9], Limits { max_steps: 100_000 })
  expect pins(snapshots[0].chance(((state, _)) => state == 1), 0.0)
  expect pins(snapshots[1].chance(((state, _)) => state == 1), 0.5)
}

test "each period takes a step, even at rest" {
  var model = pair_on([(1.0, 0)], :start_over)
  expect model.at([100.0], Limits { max_steps: 100 })[0].meets_tolerance
  expect model.at([100.5], Limits { max_steps: 100 }) fails TooManySteps { max_steps: 100 }
}

test "a period that would be lost in the rounding of the time is too stiff" {
  var model = pair_on([(1e-9, 1), (1e9, 0)], :start_over)
  expect model.at([1.5e9]) fails TooStiff { .. }
  expect model.at([1e9])[0].meets_tolerance
}

fn refusal(ends: [F64], afterward: Afterward) -> Text {
  _ = pair_on(ends.map(end => (end, 0)), afterward) catch BadSchedule(problem) {
    return "{problem}"
  }

  "accepted"
}

test "a schedule that makes no sense is refused, and says why" {
  afterward = each(Afterward.all)
  expect refusal([], afterward) == "a schedule needs at least one period"
  for end in [F64.infinity(), -F64.infinity(), F64.nan()] {
    expect refusal([end], afterward) == "a period's end has to be finite, but one is {end}"
  }

  for (start, end) in [(0.0, 0.0), (0.0, -1.0), (3.0, 3.0), (5.0, 3.0)] {
    ends: List<F64> = if start == 0.0 { [end] } else { [start, end] }
    expect refusal(ends, afterward)
      == "a period that begins at {start} has to end after that, but ends at {end}"
  }

  expect refusal([5e-324, F64.max_value()], afterward) == "accepted"
}

fn shift_from(pairs: [(Int, F64)]) -> ScheduledModel<Int, Load> {
  starts = pairs.map(((state, chance)) => Start { state, chance })
  ScheduledModel<Int, Load>.from_starts(starts, shift_schedule(:start_over), queue(_, _, 18.0))
}

test "a shift starts from a backlog, under its first period's kind" {
  var model = shift_from([(0, 0.5), (5, 0.3), (15, 0.2)])
  expect model.at([0.0])[0].chance(pair => pair == (15, :quiet)) == Bounds { low: 0.2, high: 0.2 }

  snapshot = model.at([8.0])[0]
  expect pins(over_20(snapshot), 0.0939772745) and snapshot.meets_tolerance

  arrival = model.first_arrival([8.0], jobs => jobs > 20)[0]
  expect pins(arrival.chance, 0.5027607875) and pins(arrival.wait, 6.2486566428)
  expect arrival.stopped.meets_tolerance
}

test "a list of one start gives exactly that state's shift, and a bad list gives none" {
  var listed = shift_from([(0, 1.0)]), plain = shift(:start_over)
  expect listed.at([0.0, 13.0]) == plain.at([0.0, 13.0])
  expect shift_from([(0, 0.75), (5, 0.5)]) fails BadStarts.total(_)
}
