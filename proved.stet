// A generic function is only proved for the types and the functions that it's given, so this gives
// them some. The package's users can't import it.

import ./engine/graph { Cause, Graph, Row }
import ./state_chances {
  Afterward, Arrival, Bounds, Limits, Model, Period, Refusal, Reward, Schedule, ScheduledModel,
  Snapshot, Transition,
}

pub fn row_of(
  edit states: Graph<Int>,
  number: Size,
  cause: Cause,
  listed: List<Transition<Int>>,
) -> Row {
  states.row(number, cause, (_, _) => listed)
}

pub fn at(edit model: Model<Int>, times: [F64], limits: Limits) -> List<Snapshot<Int>> {
  model.at(times, limits)
}

pub fn first_arrival(
  edit model: Model<Int>,
  times: [F64],
  targets: Set<Int>,
  limits: Limits,
) -> List<Arrival<Int>> {
  model.first_arrival(times, state => targets.has(state), limits)
}

pub fn schedule(periods: [Period<Int, Int>], afterward: Afterward) -> Schedule<Int, Int> {
  Schedule.new(periods, afterward)
}

pub fn scheduled_at(
  edit model: ScheduledModel<Int, Int, Int>,
  times: [F64],
  limits: Limits,
) -> List<Snapshot<(Int, Int)>> {
  model.at(times, limits)
}

pub fn scheduled_first_arrival(
  edit model: ScheduledModel<Int, Int, Int>,
  times: [F64],
  targets: Set<Int>,
  limits: Limits,
) -> List<Arrival<(Int, Int)>> {
  model.first_arrival(times, state => targets.has(state), limits)
}

pub fn last_refused(model: ScheduledModel<Int, Int, Int>) -> Refusal<Int, Int, Int>? {
  model.last_refused()
}

pub fn chance(snapshot: Snapshot<Int>, states: Set<Int>) -> Bounds {
  snapshot.chance(state => states.has(state))
}

pub fn time_in(snapshot: Snapshot<Int>, states: Set<Int>) -> Bounds {
  snapshot.time_in(state => states.has(state))
}

pub fn reward(snapshot: Snapshot<Int>, rates: Map<Int, F64>) -> Reward {
  snapshot.reward(state => rates.get(state) else 0.0)
}
