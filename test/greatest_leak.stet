// Measures how far the rounds stray from a plain search, which solves the chain again after each
// new state, and always explores the greatest leak. The chains are the same on every run.
//
// No ratio holds for every chain, since a single state can hold nearly all of the probability. So
// the limits here are on a sample, and are a little above what the rounds do on it. NOTES.md quotes
// them.

import random
import state_chances { Limits, Model, Snapshot, Start, Transition }

const chain_count = 2000
const state_count = 60

// No state of a drawn chain is left faster than this.
const clock_rate = 40.0

type Chain = List<List<Transition<Int>>>

// The first states are the starts, with these chances.
data Case { chain: Chain, time: F64, start_chances: List<F64> }

data Strayed { about: Text }

fn check_at_most(about: Str, value: F64, most: F64) {
  Console.print("{about}: {value}")
  if not (value <= most) { fail Strayed { about } }
}

// Each state has one to four transitions, with rates from 0.01 to 10. The starts' chances may be
// alike or far apart.
fn draw_case(edit rng: random.Rng, has_several_starts: Bool) -> Case {
  chain = List.filled_by(state_count, _ => List.filled_by(1 + rng.below(4), _ => {
    Transition<Int> { to: rng.below(state_count), rate: 10.0.pow(1.0 - 3.0 * rng.float()) }
  }))

  time = 0.3 + 4.7 * rng.float()
  if not has_several_starts { return Case { chain, time, start_chances: [1.0] } }

  digits = F64(rng.below(8))
  weights = List.filled_by(2 + rng.below(19), _ => 10.0.pow(-digits * rng.float()))
  Case { chain, time, start_chances: weights.map(weight => weight / weights.sum()) }
}

fn transitions(state: Int, chain: Chain) -> List<Transition<Int>> { chain[state] }

fn Case.ask(self, limits: Limits) -> Snapshot<Int> {
  starts = List.filled_by(@start_chances.size, state => Start<Int> {
    state,
    chance: @start_chances[state],
  })

  var model = Model<Int>.from_starts(starts, transitions(_, @chain))
  model.at([@time], limits)[0]
}

// Returns the chance that has leaked into each state, which is zero for those that are explored.
fn Case.leaks(self, explored: Set<Int>) -> List<F64> {
  mean = clock_rate * @time
  var masses = List.filled(state_count, 0.0), leaks = List.filled(state_count, 0.0)
  var weight = (-mean).exp(), ticks = 0.0
  for state, chance in @start_chances { masses[state] = chance }
  while ticks < mean or weight > 1e-30 {
    for state, mass in masses { leaks[state] += mass * weight }

    var next = copy masses
    for state in explored {
      for Transition { to, rate } in @chain[state] {
        flow = masses[state] * rate / clock_rate
        next[state] -= flow
        next[to] += flow
      }
    }

    masses = next
    ticks += 1.0
    weight *= mean / ticks
  }

  for state in explored { leaks[state] = 0.0 }
  leaks
}

// Returns the plain search's remainders with no states, one state and so on, until it stops.
fn Case.plain_remainders(self, limits: Limits) -> List<F64> {
  var explored = Set<Int>(), remainders = List<F64>()
  loop {
    leaks = @leaks(explored)
    remainders.push(leaks.sum())
    if leaks.sum() <= limits.tolerance or explored.size == limits.max_states { return remainders }
    explored.add(leaks.find_max_by(leak => leak) else panic("a chain has states"))
  }
}

fn check_at_the_state_limit(edit rng: random.Rng, has_several_starts: Bool) {
  var ratios = List<F64>(), disagreement = 0.0
  while ratios.size < chain_count {
    case = draw_case(edit rng, has_several_starts)
    limits = Limits { tolerance: 1e-12, max_states: 3 + rng.below(38) }
    snapshot = case.ask(limits)
    plain = case.plain_remainders(limits).last() else panic("there's always a first")
    if snapshot.meets_tolerance and plain <= limits.tolerance { continue }
    ratios.push(max(snapshot.remainder, limits.tolerance) / max(plain, limits.tolerance))

    // Given the same states, the two have to find the same remainder.
    same_states = case.leaks(Set.of(snapshot.visits.map(visit => visit.state))).sum()
    gap = (snapshot.remainder - same_states).abs() / max(same_states, limits.tolerance)
    disagreement = max(disagreement, gap)
  }

  typical = (ratios.sum(ratio => ratio.ln()) / F64(chain_count)).exp()
  doubled = F64(ratios.count(ratio => ratio > 2.0)) / F64(chain_count)
  check_at_most("the disagreement on the same states", disagreement, 1e-11)
  check_at_most("the geometric mean of the remainders' ratios", typical, 1.05)
  check_at_most("the share of chains with over twice the remainder", doubled, 0.005)
  check_at_most("the worst ratio", ratios.max() else 0.0, 4.0)
}

fn check_at_the_tolerance(edit rng: random.Rng, has_several_starts: Bool) {
  var explored = 0, needed = 0
  for _ in 0..chain_count {
    case = draw_case(edit rng, has_several_starts)
    limits = Limits { tolerance: 10.0.pow(-1.0 - 3.0 * rng.float()) }
    snapshot = case.ask(limits)
    if not snapshot.meets_tolerance { fail Strayed { about: "the tolerance" } }
    explored += snapshot.explored_count
    needed += case.plain_remainders(limits).size - 1
  }

  check_at_most("the ratio of states at the tolerance", F64(explored) / F64(needed), 1.25)
}

fn main() {
  var rng = random.new(1)
  for has_several_starts in [false, true] {
    Console.print(if has_several_starts { "From several starts:" } else { "From one start:" })
    check_at_the_state_limit(edit rng, has_several_starts)
    check_at_the_tolerance(edit rng, has_several_starts)
  }
}
