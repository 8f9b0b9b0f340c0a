// Runs schedules that are too long or too wide for the ordinary tests, and compares them with their
// formulas.

import state_chances { Limits, Outcome, Period, Schedule, ScheduledModel, TooManySteps, Transition }

data WrongAnswer { about: Text }

fn check(is_right: Bool, about: Str) {
  if not is_right { fail WrongAnswer { about } }
}

type Event = bell

fn bell_every(length: F64) -> Schedule<Int, Event> {
  Schedule<Int, Event>.new([Period { end: length, kind: 0, event: :bell }], :start_over)
}

fn still(_state: Int, _kind: Int) -> List<Transition<Int>> { [] }

fn add_one(count: Int, _event: Event) -> List<Outcome<Int>> {
  [Outcome { to: count + 1, chance: 1.0 }]
}

// This would take hours if each period visited all the counts before it.
fn check_a_state_for_each_period() {
  var model = ScheduledModel.with_events(0, bell_every(1.0), still, add_one)
  snapshot = model.at([2e6])[0]
  check(snapshot.explored_count == 1_000_000 and snapshot.remainder == 1.0, "the count's limit")
  check(snapshot.time_in(_ => true).low == 1e6, "the count's time")
}

fn check_running_out_of_steps() {
  var model = ScheduledModel.with_events(0, bell_every(1.0), still, add_one)
  started = Clock.monotonic()
  _ = model.at([1e12], Limits { max_steps: 100_000 }) catch TooManySteps { .. } {
    check(Clock.monotonic() - started < 1s, "the time to run out of steps")
    return
  }

  fail WrongAnswer { about: "a time that's too far off" }
}

// State 0 is scattered over 300,000 others, which are all gathered back to it.
fn scatter_or_gather(state: Int, _event: Event) -> List<Outcome<Int>> {
  if state > 0 { return [Outcome { to: 0, chance: 1.0 }] }
  List.filled_by(300_000, at => Outcome { to: at + 1, chance: 0.9 / 300_000.0 })
}

fn check_wide_events() {
  var model = ScheduledModel.with_events(0, bell_every(1.0), still, scatter_or_gather)
  snapshot = model.at([2.5])[0]
  check(snapshot.explored_count == 300_001 and snapshot.meets_tolerance, "the scattered states")
  check(snapshot.chance(((state, _)) => state == 0).low.is_near(0.91, 1e-15), "the gathered chance")
}

fn decay(state: Int, kind: Int) -> List<Transition<Int>> {
  if state > 0 { [] } else { [Transition { to: 1, rate: F64(kind) * 1e-9 }] }
}

fn check_a_kind_for_each_period() {
  periods = List.filled_by(100_000, at => Period<Int> { end: F64(at + 1) / 10.0, kind: at + 1 })
  var model = ScheduledModel<Int, Int>.new(0, Schedule.new(periods, :start_over), decay)
  chance = model.at([20_000.0])[0].chance(((state, _)) => state == 0)
  check(chance.low.is_near((-1.00001).exp(), 1e-11), "the decay")
}

fn main() {
  check_a_state_for_each_period()
  check_running_out_of_steps()
  check_wide_events()
  check_a_kind_for_each_period()
}
