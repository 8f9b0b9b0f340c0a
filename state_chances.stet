// Computes how the chances of a continuous-time Markov model's states change over time.
//
// Give a Model a starting state, or several with their chances, and a function that lists a state's
// transitions, and then ask it questions. There may be endlessly many states. Only the likely ones
// are explored, and each answer says how much probability that left out. If the rates change with
// time, use a ScheduledModel.

pub module

part schedules

// So it's proved that no amount is ever negative, and that no index is out of range.
must only panic explicitly

import math { ExactSum }
import ./engine/amounts { total_of }
import ./engine/graph { BadEdge, Cause, Graph }
import ./engine/search { Findings, Reading }
import ./engine/starts as starting
import ./engine/steps { Budget }
import ./engine/sweep { Place }
import ./engine/timetable { Span, Timetable }

// An F64 that's finite and isn't negative, and so isn't a NaN either.
pub type Amount = F64 where 0.0 <= it <= F64.max_value()

const greatest_amount: Amount = F64.max_value()

// A way out of a state: `Transition { to, rate }`. The rate is how many times it would be taken for
// each unit of time spent in that state.
pub type Transition<State: Owned> = graph.Transition<State>

// A state that a model may start from, and the chance that it does: `Start { state, chance }`.
pub type Start<State: Owned> = starting.Start<State>

// Why a list of starts was refused: it's `:empty`, its first chance that's negative or isn't finite
// is `:chance(position, chance)`, or its `:total(total)` isn't within 1e-12 of one.
pub type BadStarts = starting.BadStarts

// The rate is negative or isn't finite, or it takes its state's total rate beyond an F64.
// The model's `last_refused` gives the states. They aren't here because a function that asks two
// models couldn't pass on a failure that's generic in both their types of state.
pub data BadRate { rate: F64 }

pub BadRate is Shown {
  fn text(self) -> Text {
    "rates have to be 0 or more, with a finite total, but a transition has the rate {@rate}"
  }
}

// `TooStiff { time, rate }`: steps at that rate would be lost in the rounding of that time. For a
// period that would be lost, the rate is one over its length.
pub type TooStiff = sweep.TooStiff

// `TooManySteps { max_steps }`: the question needs more steps than that limit allows.
pub type TooManySteps = steps.TooManySteps

// When to stop. The limits apply to each question separately.
pub data Limits {
  // The probability that an answer may leave out, which is above 0 and below 1.
  tolerance: F64 = 1e-9,
  // The most states to explore, even if that leaves out more than the tolerance.
  max_states: Int = 1_000_000,
  // The most steps to take. A question that needs more fails with `TooManySteps`.
  max_steps: Int? = none,
}

pub type BadQuestion = time(F64) | tolerance(F64) | max_states(Int) | max_steps(Int)

pub BadQuestion is Shown {
  fn text(self) -> Text {
    match self {
      :time(time) => "a time has to be finite and 0 or more, but one is {time}"
      :tolerance(tolerance) => "the tolerance has to be above 0 and below 1, but it's {tolerance}"
      :max_states(count) => "max_states has to be 1 or more, but it's {count}"
      :max_steps(count) => "max_steps has to be 1 or more, but it's {count}"
    }
  }
}

// A model remembers the transitions that it has requested, so later questions don't request them
// again. Earlier questions make no difference to an answer.
pub type Model<State: Key + Copy + Owned> {
  states: Graph<State>,
  transitions: fn(State) -> List<Transition<State>>,
  refused: (Size, Size)? = none,
}
  // This covers a method that's added later, too.
  claim every method { @states.records_requests_since(old @states) }

// `transitions` is a named function, which may have some arguments filled in, as in
// `queue(_, settings)`. A state with no transitions is never left.
pub fn Model.new(
  start: State,
  take transitions: fn(State) -> List<Transition<State>>,
) -> Model<State> {
  Model { states: Graph.new(start), transitions }
}

// Makes a model that starts from one of several states, whose chances have to add up to one. A
// state that's listed twice has the sum of its chances, and a chance of zero is ignored.
pub fn Model.from_starts(
  starts: [Start<State>],
  take transitions: fn(State) -> List<Transition<State>>,
) -> Model<State> fails BadStarts {
  claim succeeds == starting.make_sense(starts)

  Model { states: Graph.from_chances(starting.chances_of(starts)), transitions }
}

// Returns a snapshot for each of the times, which may be in any order.
pub fn Model.at(edit self, times: [F64], limits: Limits = Limits {}) -> List<Snapshot<State>>
    fails BadQuestion | BadRate | TooStiff | TooManySteps {
  claim (fails BadQuestion) == not makes_sense(times, limits)
  claim if succeeds { result.size == times.size }
  claim if succeeds {
    every at, snapshot in result { answers(snapshot, times[at], limits) }
  }

  // No state is requested twice, in this question or in any other, even if one of them fails.
  claim before graph.request<State>(state, cause, _) {
    graph.is_first_request(state, cause, old @states)
  }

  // No more steps are taken than the limit allows, and running out means that all of them were.
  claim steps.keeps_to(limits.max_steps)
  claim if fails TooManySteps(_) { limits.max_steps == steps.taken() }

  @snapshots(times, _ => false, limits)
}

// For each of the times, returns the chance that a target state has been reached by then, even if
// it has been left since. A start that's a target is reached at time zero, with its chance.
pub fn Model.first_arrival(
  edit self,
  times: [F64],
  is_target: fn(State) -> Bool,
  limits: Limits = Limits {},
) -> List<Arrival<State>> fails BadQuestion | BadRate | TooStiff | TooManySteps {
  claim (fails BadQuestion) == not makes_sense(times, limits)
  claim if succeeds { result.size == times.size }
  claim if succeeds {
    every at, arrival in result { answers(arrival.stopped, times[at], limits) }
  }

  claim if succeeds {
    every arrival in result { arrival.allows_for_its_remainder() }
  }

  claim before graph.request<State>(state, cause, _) {
    graph.is_first_request(state, cause, old @states)
  }

  claim steps.keeps_to(limits.max_steps)
  claim if fails TooManySteps(_) { limits.max_steps == steps.taken() }

  arrivals_of(@snapshots(times, is_target, limits), is_target)
}

// Returns the states that the latest `BadRate`'s transition leads from and to.
pub fn Model.last_refused(self) -> (State, State)? {
  (from, to) = try @refused
  (@states.state(from), @states.state(to))
}

// Returns snapshots of the model as it would be if it never left a target.
fn Model.snapshots(
  edit self,
  times: [F64],
  is_target: fn(State) -> Bool,
  limits: Limits,
) -> List<Snapshot<State>> fails BadQuestion | BadRate | TooStiff | TooManySteps {
  claim (fails BadQuestion) == not makes_sense(times, limits)
  claim if succeeds { result.size == times.size }
  claim if succeeds {
    every at, snapshot in result { answers(snapshot, times[at], limits) }
  }

  claim before graph.request<State>(state, cause, _) {
    graph.is_first_request(state, cause, old @states)
  }

  claim steps.keeps_to(limits.max_steps)
  claim if fails TooManySteps(_) { limits.max_steps == steps.taken() }

  checked = check_question(times, limits)
  var budget = Budget.new(checked.max_steps)
  findings = search.run(
    edit @states,
    (state, _) => @transitions(state),
    is_target,
    Timetable.steady(),
    checked.times,
    checked.tolerance,
    checked.max_states,
    edit budget,
  ) catch BadEdge { from, to, rate, .. } {
    @refused = (from, to)
    fail BadRate { rate }
  }

  snapshots_of(findings, checked, place => @states.state(place.state))
}

// `state_at` gives what a snapshot calls a place.
fn snapshots_of<State: Owned>(
  take findings: Findings,
  checked: CheckedQuestion,
  state_at: fn(Place) -> State,
) -> List<Snapshot<State>> {
  require findings.readings.size == checked.times.size

  List.filled_by(checked.times.size, at => {
    // Each reading is freed as its snapshot is made.
    Reading { tallies, remainder } = replace(edit findings.readings[at], Reading {})
    time = capped(checked.times[at], greatest_amount)
    Snapshot {
      time,
      visits: tallies.map(((place, tally)) => Visit<State> {
        state: state_at(place),
        chance: capped(tally.chance, 1.0),
        time: capped(tally.time, time),
      }),
      remainder: capped(remainder.chance, 1.0),
      remainder_time: capped(remainder.time, time),
      meets_tolerance: remainder.chance <= checked.tolerance,
      explored_count: findings.explored_count,
    }
  })
}

fn arrivals_of<State: Owned>(
  take snapshots: List<Snapshot<State>>,
  is_target: fn(State) -> Bool,
) -> List<Arrival<State>> {
  var arrivals = List<Arrival<State>>()
  for stopped in take snapshots {
    chance = stopped.chance(is_target)
    wait = stopped.time_in(state => not is_target(state))
    arrivals.push(Arrival { chance, wait, stopped })
  }

  arrivals
}

spec fn answers<State: Owned>(snapshot: Snapshot<State>, time: F64, limits: Limits) -> Bool {
  snapshot.time == time
    and snapshot.explored_count <= limits.max_states
    and snapshot.meets_tolerance == (snapshot.remainder <= limits.tolerance)
    and 0.0 <= snapshot.remainder <= 1.0
    and 0.0 <= snapshot.remainder_time <= time
    and every visit in snapshot.visits { 0.0 <= visit.chance <= 1.0 and 0.0 <= visit.time <= time }
}

// The bounds are in order between zero and `most`, and leave room for all that's missing.
spec fn Bounds.allows_for(self, missing: F64, most: F64) -> Bool {
  0.0 <= @low <= @high <= most and @high == min(@low + missing, most)
}

spec fn Arrival.allows_for_its_remainder(self) -> Bool {
  @chance.allows_for(@stopped.remainder, 1.0)
    and @wait.allows_for(@stopped.remainder_time, @stopped.time)
}

spec fn makes_sense(times: [F64], limits: Limits) -> Bool {
  0.0 < limits.tolerance < 1.0
    and limits.max_states >= 1
    and (if limits.max_steps is some(most) { most >= 1 })
    and every time in times { 0.0 <= time <= F64.max_value() }
}

// What the search requires of a question is in these types, since `stet add` doesn't find it in the
// claims of `check_question`.
data CheckedQuestion {
  times: List<amounts.Amount>,
  tolerance: amounts.Amount,
  max_states: Limit,
  max_steps: Limit?,
}

type Limit = Int where it >= 1

fn check_question(times: [F64], limits: Limits) -> CheckedQuestion fails BadQuestion {
  claim succeeds == makes_sense(times, limits)
  claim if succeeds {
    result.times.size == times.size and every at, time in result.times { time == times[at] }
  }

  claim if succeeds {
    result.tolerance == limits.tolerance
      and result.max_states == limits.max_states
      and result.max_steps == limits.max_steps
  }

  if not (0.0 < limits.tolerance < 1.0) { fail :tolerance(limits.tolerance) }
  if limits.max_states < 1 { fail :max_states(limits.max_states) }
  if limits.max_steps is some(most) and most < 1 { fail :max_steps(most) }

  var checked = List<amounts.Amount>()
  for time in times {
    if time < 0.0 or not time.is_finite() { fail :time(time) }
    checked.push(time)
  }

  CheckedQuestion {
    times: checked,
    tolerance: limits.tolerance,
    max_states: limits.max_states,
    max_steps: limits.max_steps,
  }
}

// Where the model may be at one time. A path counts only if it has stayed among the explored
// states, so no chance here is too high, and together they're too low by the remainder.
pub data Snapshot<State: Owned> {
  time: Amount,
  // The explored states, and any targets, that probability has reached.
  visits: List<Visit<State>>,
  // The probability that's left out.
  remainder: Amount,
  // The expected time that's left out. With the visits' times, it adds up to `time`.
  remainder_time: Amount,
  // This is false if the search stopped at `max_states` with too great a remainder.
  meets_tolerance: Bool,
  // How many states were explored for the whole question.
  explored_count: Size,
}

// The chance of being in a state at a snapshot's time, and the expected time spent there until
// then.
pub data Visit<State: Owned> { state: State, chance: Amount, time: Amount }

// How likely it is that a target has been reached by one time.
pub data Arrival<State: Owned> {
  chance: Bounds,
  // The expected time until a target is reached, or until this time if that's sooner.
  wait: Bounds,
  // The model as it would be if it never left a target. Its chance for a target is the chance of
  // reaching that one first.
  stopped: Snapshot<State>,
}

// The true value lies between these, within rounding.
pub data Bounds { low: Amount, high: Amount }

pub Bounds is Shown {
  fn text(self) -> Text { "{@low} to {@high}" }
}

// Returns the chance that the condition holds at this time.
pub fn Snapshot.chance(self, condition: fn(State) -> Bool) -> Bounds {
  claim result.allows_for(@remainder, 1.0)

  counted = total_of(@visits.map(visit => if condition(visit.state) { visit.chance } else { 0.0 }))
  bounds(counted, @remainder, 1.0)
}

// Returns the expected time for which the condition holds, from time zero until this time.
pub fn Snapshot.time_in(self, condition: fn(State) -> Bool) -> Bounds {
  claim result.allows_for(@remainder_time, @time)

  counted = total_of(@visits.map(visit => if condition(visit.state) { visit.time } else { 0.0 }))
  bounds(counted, @remainder_time, @time)
}

// An expected reward. What's earned in the time that's left out can't be known, but if every state
// earns at a rate from a to b, it's from `a * missing_time` to `b * missing_time`.
pub data Reward { counted: F64, missing_time: Amount }

// Returns the expected reward from time zero until this time. `rate_of` gives what a state earns
// for each unit of time, which is negative for a cost.
pub fn Snapshot.reward(self, rate_of: fn(State) -> F64) -> Reward fails BadReward {
  claim fails == @visits.any(visit => not (rate_of(visit.state) * visit.time).is_finite())
  claim if succeeds { result.missing_time == @remainder_time }

  // A proof can't follow the exact sum.
  tested claim if succeeds { not result.counted.is_nan() }
  tested claim if succeeds and (every visit in @visits { rate_of(visit.state) >= 0.0 }) {
    result.counted >= 0.0
  }

  var total = ExactSum.new()
  for position, visit in @visits {
    rate = rate_of(visit.state)

    // A gain and a cost that both overflowed would add up to a NaN.
    if not (rate * visit.time).is_finite() { fail BadReward { position, rate } }
    total.add_product(rate, visit.time)
  }

  Reward { counted: total.value(), missing_time: @remainder_time }
}

// For the state at this position in the snapshot's visits, the reward's rate isn't finite, or what
// it earns is beyond an F64.
pub data BadReward { position: Size, rate: F64 }

pub BadReward is Shown {
  fn text(self) -> Text {
    "a state's reward has to be finite, but one has the rate {@rate}"
  }
}

fn bounds(counted: amounts.Amount, missing: Amount, most: Amount) -> Bounds {
  claim result.allows_for(missing, most)

  low = capped(counted, most)
  Bounds { low, high: min(low + missing, most) }
}

// Rounding can take a sum a little past the most that it could really be, and past the greatest F64
// is infinity.
fn capped(value: amounts.Amount, most: Amount) -> Amount {
  claim result == min(value, most)

  if value.is_nan() { panic("a chance or a time isn't a number") }
  min(value, most)
}
