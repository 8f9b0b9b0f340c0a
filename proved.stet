// A generic function is only proved for the types and the functions that it's given, so this gives
// them some. The package's users can't import it.

import ./engine/graph { Cause, Graph, Row }
import ./engine/starts as starting
import ./state_chances {
  Afterward, Arrival, Bounds, Limits, Model, Outcome, Period, Refusal, Reward, Schedule,
  ScheduledModel, Snapshot, Start, Transition,
}

pub fn row_of(
  edit states: Graph<Int>,
  number: Size,
  cause: Cause,
  listed: List<Transition<Int>>,
) -> Row {
  states.row(number, cause, (_, _) => listed)
}

fn no_moves(_state: Int) -> List<Transition<Int>> { [] }

fn no_moves_under(_state: Int, _kind: Int) -> List<Transition<Int>> { [] }

fn no_outcomes(_state: Int, _event: Int) -> List<Outcome<Int>> { [] }

pub fn from_starts(starts: [Start<Int>]) -> Model<Int> { Model.from_starts(starts, no_moves) }

pub fn scheduled_from_starts(
  starts: [Start<Int>],
  take periods: Schedule<Int>,
) -> ScheduledModel<Int, Int> {
  // The prover can't follow this claim on the method itself, in a program that never calls it.
  claim succeeds == starting.make_sense(starts)

  ScheduledModel<Int, Int>.from_starts(starts, periods, no_moves_under)
}

pub fn from_starts_with_events(
  starts: [Start<Int>],
  take periods: Schedule<Int, Int>,
) -> ScheduledModel<Int, Int, Int> {
  ScheduledModel.from_starts_with_events(starts, periods, no_moves_under, no_outcomes)
}

pub fn at(edit model: Model<Int>, times: [F64], limits: Limits) -> List<Snapshot<Int>> {
  model.at(times, limits)
}

pub fn first_arrival(
  edit model: Model<Int>,
  times: [F64],
  targets: Set<Int>,
  limits: Limits,
) -> List<Arrival<Int>> {
  model.first_arrival(times, state => targets.has(state), limits)
}

pub fn schedule(periods: [Period<Int, Int>], afterward: Afterward) -> Schedule<Int, Int> {
  Schedule.new(periods, afterward)
}

pub fn scheduled_at(
  edit model: ScheduledModel<Int, Int, Int>,
  times: [F64],
  limits: Limits,
) -> List<Snapshot<(Int, Int)>> {
  model.at(times, limits)
}

pub fn scheduled_first_arrival(
  edit model: ScheduledModel<Int, Int, Int>,
  times: [F64],
  targets: Set<Int>,
  limits: Limits,
) -> List<Arrival<(Int, Int)>> {
  model.first_arrival(times, state => targets.has(state), limits)
}

pub fn last_refused(model: ScheduledModel<Int, Int, Int>) -> Refusal<Int, Int, Int>? {
  model.last_refused()
}

pub fn chance(snapshot: Snapshot<Int>, states: Set<Int>) -> Bounds {
  snapshot.chance(state => states.has(state))
}

pub fn time_in(snapshot: Snapshot<Int>, states: Set<Int>) -> Bounds {
  snapshot.time_in(state => states.has(state))
}

pub fn reward(snapshot: Snapshot<Int>, rates: Map<Int, F64>) -> Reward {
  snapshot.reward(state => rates.get(state) else 0.0)
}
