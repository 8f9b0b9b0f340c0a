// Runs models that are too large for the ordinary tests, and compares them with their formulas.

import math { exact_sum }
import state_chances { Limits, Model, Snapshot, Start, Transition }

data WrongAnswer { about: Text }

fn check(is_right: Bool, about: Str) {
  if not is_right { fail WrongAnswer { about } }
}

fn poisson_chance(mean: F64, count: Int) -> F64 {
  (F64(count) * mean.ln() - mean - F64(count + 1).ln_gamma()).exp()
}

fn counter(count: Int) -> List<Transition<Int>> { [Transition { to: count + 1, rate: 1.0 }] }

fn tree(node: Int) -> List<Transition<Int>> {
  [Transition { to: 2 * node, rate: 0.5 }, Transition { to: 2 * node + 1, rate: 0.5 }]
}

// State 0 very rarely leaves for any of 3,000 others, which all lead back to it. Each of those
// states ends at -1 at the same slow rate.
fn star(state: Int) -> List<Transition<Int>> {
  if state == -1 { return [] }
  ending = [Transition { to: -1, rate: 1e-5 }]
  if state > 0 { return [Transition { to: 0, rate: 1.0 }] + ending }
  List.filled_by(3000, at => Transition { to: at + 1, rate: 1e-13 / 3000.0 }) + ending
}

// Each flow back is too small to change state 0's mass by itself, and none of them may be lost.
fn check_many_ways_in() {
  var model = Model<Int>.new(0, star)
  snapshot = model.at([50_000.0], Limits { tolerance: 1e-20 })[0]
  ended = 1.0 - (-0.5).exp()
  check(snapshot.chance(state => state == -1).low.is_near(ended, 5e-12), "the star's end")
  check(snapshot.time_in(state => state >= 0).low.is_near(ended / 1e-5, 1e-7), "the star's life")
}

// As in the star, but state 0 is left for 100,000 others as often as each of them leads back.
fn hub(state: Int) -> List<Transition<Int>> {
  if state == -1 { return [] }
  ending = [Transition { to: -1, rate: 1e-3 }]
  if state > 0 { return [Transition { to: 0, rate: 1.0 }] + ending }
  List.filled_by(100_000, at => Transition { to: at + 1, rate: 1e-5 }) + ending
}

fn check_many_large_flows() {
  var model = Model<Int>.new(0, hub)
  chance = model.at([1000.0])[0].chance(state => state == -1)
  check(chance.low.is_near(1.0 - (-1.0).exp(), 1000.0 * 1e-15), "the hub's end")
}

fn check_long_chain() {
  var model = Model<Int>.new(0, counter)
  snapshot = model.at([20_000.0])[0]
  check(snapshot.meets_tolerance and snapshot.explored_count < 21_000, "the chain's exploration")
  for visit in snapshot.visits {
    truth = poisson_chance(20_000.0, visit.state)
    check(visit.chance.is_near(truth, 1e-12), "the chance of {visit.state} in the chain")
  }
}

// The best million nodes are the first 19 levels, and most of the 20th.
fn check_default_state_limit() {
  var model = Model<Int>.new(1, tree)
  snapshot = model.at([15.0])[0]
  check(snapshot.explored_count == 1_000_000 and not snapshot.meets_tolerance, "the state limit")

  last_level = F64(1_000_000 - ((1 << 19) - 1)) / F64(1 << 19)
  covered = List.filled_by(19, level => poisson_chance(15.0, level)).sum()
    + last_level * poisson_chance(15.0, 19)

  check(snapshot.remainder.is_near(1.0 - covered, 1e-10), "the tree's remainder")
  check(snapshot.chance(_ => true).low.is_near(covered, 1e-10), "the tree's total")
}

// The start leads to a slow line of states 1 to 20, or rarely to a fast line of those below zero.
fn fork(state: Int, fast_end: Int?) -> List<Transition<Int>> {
  if state == 0 {
    return [Transition { to: 1, rate: 996.0 }, Transition { to: -1, rate: 4.0 }]
  }

  if state == 20 or state == fast_end { return [] }
  [Transition { to: state + state.sign(), rate: if state > 0 { 0.01 } else { 1000.0 } }]
}

fn check_slow_end(snapshot: Snapshot<Int>) {
  check(snapshot.chance(state => state == 20).low.to_fixed(10) == "0.9959998240", "the slow end")
}

fn check_endless_fork(max_states: Int) {
  var model = Model<Int>.new(0, fork(_, none))
  snapshot = model.at([5000.0], Limits { max_states })[0]
  check(snapshot.explored_count == max_states and not snapshot.meets_tolerance, "the fork's limit")
  check(snapshot.remainder.to_fixed(10) == "0.0040000000", "the fork's remainder")
  check_slow_end(snapshot)
}

fn check_fork_that_ends() {
  var model = Model<Int>.new(0, fork(_, -50_000))
  snapshot = model.at([5000.0], Limits { max_states: 100_000 })[0]
  check(snapshot.explored_count == 50_021 and snapshot.meets_tolerance, "the whole fork")
  check_slow_end(snapshot)
}

// Each state above zero falls to it.
fn fall(_state: Int) -> List<Transition<Int>> { [Transition { to: 0, rate: 1.0 }] }

// Each start is a little less likely than the one before, and there's only room for half of them.
fn check_many_starts() {
  ratio = 1.0 - 1e-5
  weights = List.filled_by(2_000_000, at => ratio.powi(at))
  total = exact_sum(weights)
  starts =
    List.filled_by(weights.size, state => Start<Int> { state, chance: weights[state] / total })
  var model = Model<Int>.from_starts(starts, fall)
  left_out = exact_sum(weights[1_000_000..]) / total
  for snapshot in model.at([0.0, 1.0]) {
    check(snapshot.explored_count == 1_000_000, "the starts' limit")
    check(snapshot.remainder.is_near(left_out, 1e-15), "the starts that are left out")

    still_up = (1.0 - left_out - 1.0 / total) * (-snapshot.time).exp()
    check(snapshot.chance(state => state > 0).low.is_near(still_up, 1e-14), "the starts' fall")
  }
}

fn main() {
  check_many_starts()
  check_many_ways_in()
  check_many_large_flows()
  check_long_chain()
  check_default_state_limit()
  check_fork_that_ends()
  check_endless_fork(30_000)
  check_endless_fork(100_000)
}
