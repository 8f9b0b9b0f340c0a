// Compares the package with a plain model on small generated chains. The plain model knows every
// state, and solves the chain by a matrix exponential, with no uniformization.

import state_chances { Arrival, Bounds, Limits, Model, Snapshot, Start, Transition }

pub const state_count = 6
const rates = [0.0, 1e-7, 0.01, 0.5, 1.0, 3.0, 40.0]
const times = [4.0, 0.0, 0.03, 60.0, 1.0]
pub const tolerances = [0.3, 1e-3, 1e-12, 1e-100]

// This allows for the rounding of a million steps. It's a fraction of each value, since what's
// dropped as negligible is far smaller than the rounding of a value near one.
const rounding = 1e-10

// Values below this lose their digits to underflow.
const underflow = 1e-290

pub type State = Int where 0 <= it < state_count
pub type RateChoice = Int where 0 <= it < 7
pub type ToleranceChoice = Int where 0 <= it < 4
pub data Arrow { from: State, to: State, rate: RateChoice }

// Arrows add to the rates and to the work of each step, so a thousand would take minutes.
type Arrows = List<Arrow> where it.size <= 256

// A ring makes sure that there's somewhere to go, however few the arrows.
pub data Chain { ring_rate: RateChoice, arrows: Arrows }

pub fn transitions(state: Int, chain: Chain) -> List<Transition<Int>> {
  var found = List<Transition<Int>>()
  found.push(Transition { to: (state + 1) % state_count, rate: rates[chain.ring_rate] })
  for arrow in chain.arrows {
    if arrow.from == state {
      found.push(Transition { to: arrow.to, rate: rates[arrow.rate] })
    }
  }

  found
}

pub type Matrix = List<List<F64>>

pub fn matrix(entry: fn(Int, Int) -> F64) -> Matrix {
  List.filled_by(state_count, i => List.filled_by(state_count, j => entry(i, j)))
}

pub fn product(a: Matrix, b: Matrix) -> Matrix {
  matrix((i, j) => List.filled_by(state_count, k => a[i][k] * b[k][j]).sum())
}

const weights = [1.0, 0.0, 0.3, 7.0, 1e-3, 1e-13, 1e-40, 1e-200]

type WeightChoice = Int where 0 <= it < 8
type Weighted = List<(State, WeightChoice)> where it.size <= 8

// The last state has a weight of one, so there's always something to share out.
pub data DrawnStarts { others: Weighted, last: State }

pub fn DrawnStarts.list(self) -> List<Start<Int>> {
  weighted = @others.map(((state, choice)) => (state, weights[choice])) + [(@last, 1.0)]
  total = weighted.sum(((_, weight)) => weight)
  weighted.map(((state, weight)) => Start<Int> { state, chance: weight / total })
}

pub const from_zero: List<Start<Int>> = [Start { state: 0, chance: 1.0 }]

// Weighs each starting state's row by its chance.
pub fn average(rows: Matrix, starts: [Start<Int>]) -> List<F64> {
  List.filled_by(state_count, to => starts.sum(start => start.chance * rows[start.state][to]))
}

data Truth { chances: List<F64>, times: List<F64> }

fn solve(chain: Chain, target: Int?, time: F64, starts: [Start<Int>] = from_zero) -> Truth {
  (chances, spent) = solve_for_each_start(chain, target, time)
  Truth { chances: average(chances, starts), times: average(spent, starts) }
}

// Returns the chances and the times. It takes a Taylor series over a short time, and doubles that
// time until it's long enough.
pub fn solve_for_each_start(chain: Chain, target: Int?, time: F64) -> (Matrix, Matrix) {
  var generator = matrix((_, _) => 0.0), total_rate = 0.0
  for from in 0..state_count {
    if from == target { continue }
    for way in transitions(from, chain) {
      if way.to == from { continue }
      generator[from][way.to] += way.rate
      generator[from][from] -= way.rate
      total_rate += way.rate
    }
  }

  var span = time, doublings = 0
  while span * total_rate > 0.25 {
    span /= 2.0
    doublings += 1
  }

  var term = matrix((i, j) => if i == j { 1.0 } else { 0.0 })
  var chances = matrix((_, _) => 0.0), spent = matrix((_, _) => 0.0)
  for n in 1..=16 {
    chances = matrix((i, j) => chances[i][j] + term[i][j])
    spent = matrix((i, j) => spent[i][j] + term[i][j] * span / F64(n))
    raised = product(term, generator)
    term = matrix((i, j) => raised[i][j] * span / F64(n))
  }

  for _ in 0..doublings {
    later = product(chances, spent)
    spent = matrix((i, j) => spent[i][j] + later[i][j])

    // Each squaring would otherwise double the rounding error in a row's total.
    squared = product(chances, chances)
    chances = matrix((i, j) => squared[i][j] / squared[i].sum())
  }

  (chances, spent)
}

fn is_at_most(a: F64, b: F64) -> Bool { a <= b * (1.0 + rounding) + underflow }

pub fn holds(bounds: Bounds, truth: F64) -> Bool {
  is_at_most(bounds.low, truth) and is_at_most(truth, bounds.high)
}

// Probability that has been left out never comes back, so it misses all the time from then on.
fn check_time_left_out(snapshots: [Snapshot<Int>]) {
  for early in snapshots {
    for late in snapshots {
      if late.time <= early.time { continue }
      span = late.time - early.time
      expect is_at_most(early.remainder_time + early.remainder * span, late.remainder_time)
      expect is_at_most(late.remainder_time, early.remainder_time + late.remainder * span)
    }
  }
}

fn check(snapshot: Snapshot<Int>, truth: Truth, limits: Limits) {
  for state in 0..state_count {
    expect holds(snapshot.chance(other => other == state), truth.chances[state])
    expect holds(snapshot.time_in(other => other == state), truth.times[state])
  }

  expect snapshot.visits.all(visit => visit.chance >= 0.0 and visit.time >= 0.0)
  expect snapshot.remainder >= 0.0 and snapshot.remainder_time >= 0.0
  expect (snapshot.visits.sum(visit => visit.chance) + snapshot.remainder).is_near(1.0, 1e-15)
  expect (snapshot.visits.sum(visit => visit.time) + snapshot.remainder_time).is_near(
    snapshot.time,
    snapshot.time * 1e-13,
  )

  expect snapshot.meets_tolerance == (snapshot.remainder <= limits.tolerance)
  expect snapshot.explored_count <= limits.max_states
  expect snapshot.meets_tolerance or snapshot.explored_count == limits.max_states
}

fn check_arrival(arrival: Arrival<Int>, target: State, truth: Truth, limits: Limits) {
  check(arrival.stopped, truth, limits)
  expect holds(arrival.chance, truth.chances[target])
  expect holds(arrival.wait, truth.times[..target].sum() + truth.times[target + 1..].sum())
}

test "chances and times agree with the plain model" (
  chain: Chain,
  tolerance: ToleranceChoice,
  spare_states: State,
) {
  limits = Limits { tolerance: tolerances[tolerance], max_states: 1 + spare_states }
  var model = Model<Int>.new(0, transitions(_, chain))
  snapshots = model.at(times, limits)
  for at, snapshot in snapshots { check(snapshot, solve(chain, none, times[at]), limits) }
  check_time_left_out(snapshots)
}

test "first arrivals agree with the plain model" (
  chain: Chain,
  target: State,
  tolerance: ToleranceChoice,
  spare_states: State,
) {
  limits = Limits { tolerance: tolerances[tolerance], max_states: 1 + spare_states }
  var model = Model<Int>.new(0, transitions(_, chain))
  for at, arrival in model.first_arrival(times, state => state == target, limits) {
    check_arrival(arrival, target, solve(chain, target, times[at]), limits)
  }
}

test "from several starts, each answer is the average of the plain model's" (
  chain: Chain,
  drawn: DrawnStarts,
  target: State,
  tolerance: ToleranceChoice,
  spare_states: State,
) {
  limits = Limits { tolerance: tolerances[tolerance], max_states: 1 + spare_states }
  starts = drawn.list()
  var model = Model<Int>.from_starts(starts, transitions(_, chain))
  snapshots = model.at(times, limits)
  for at, snapshot in snapshots {
    check(snapshot, solve(chain, none, times[at], starts), limits)
  }

  check_time_left_out(snapshots)
  for at, arrival in model.first_arrival(times, state => state == target, limits) {
    check_arrival(arrival, target, solve(chain, target, times[at], starts), limits)
  }
}

test "the plain model keeps its accuracy beside a fast state" {
  chain = Chain { ring_rate: 1, arrows: List.filled(224, Arrow { from: 1, to: 2, rate: 6 }) }
  expect solve(chain, none, 60.0).chances[0].is_near((-60.0 * 1e-7).exp(), 1e-14)
}

// A long search found this chain, whose times added up to 60.0000000006.
test "the times add up when a state has many ways in" {
  chain = Chain { ring_rate: 1, arrows: List.filled(112, Arrow { from: 1, to: 0, rate: 4 }) }
  limits = Limits { tolerance: 1e-12, max_states: 2 }
  var model = Model<Int>.new(0, transitions(_, chain))
  check(model.at([60.0], limits)[0], solve(chain, none, 60.0), limits)
}
