// A generic function is only proved for the types and the functions that it's given, so this gives
// them some. The package's users can't import it.

import ./engine/graph { Cause, Graph, Row }
import ./state_chances { Arrival, Bounds, Limits, Model, Reward, Snapshot, Transition }

pub fn row_of(
  edit states: Graph<Int>,
  number: Size,
  cause: Cause,
  listed: List<Transition<Int>>,
) -> Row {
  states.row(number, cause, (_, _) => listed)
}

pub fn at(edit model: Model<Int>, times: [F64], limits: Limits) -> List<Snapshot<Int>> {
  model.at(times, limits)
}

pub fn first_arrival(
  edit model: Model<Int>,
  times: [F64],
  targets: Set<Int>,
  limits: Limits,
) -> List<Arrival<Int>> {
  model.first_arrival(times, state => targets.has(state), limits)
}

pub fn chance(snapshot: Snapshot<Int>, states: Set<Int>) -> Bounds {
  snapshot.chance(state => states.has(state))
}

pub fn time_in(snapshot: Snapshot<Int>, states: Set<Int>) -> Bounds {
  snapshot.time_in(state => states.has(state))
}

pub fn reward(snapshot: Snapshot<Int>, rates: Map<Int, F64>) -> Reward {
  snapshot.reward(state => rates.get(state) else 0.0)
}
