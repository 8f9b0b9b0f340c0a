// Runs models that are too large for the ordinary tests, and compares them with their formulas.

import state_chances { Model, Transition }

data WrongAnswer { about: Text }

fn check(is_right: Bool, about: Str) {
  if not is_right { fail WrongAnswer { about } }
}

fn poisson_chance(mean: F64, count: Int) -> F64 {
  (F64(count) * mean.ln() - mean - F64(count + 1).ln_gamma()).exp()
}

fn counter(count: Int) -> List<Transition<Int>> { [Transition { to: count + 1, rate: 1.0 }] }

fn tree(node: Int) -> List<Transition<Int>> {
  [Transition { to: 2 * node, rate: 0.5 }, Transition { to: 2 * node + 1, rate: 0.5 }]
}

fn check_long_chain() {
  var model = Model<Int>.new(0, counter)
  snapshot = model.at([20_000.0])[0]
  check(snapshot.meets_tolerance and snapshot.explored_count < 21_000, "the chain's exploration")
  for visit in snapshot.visits {
    truth = poisson_chance(20_000.0, visit.state)
    check(visit.chance.is_near(truth, 1e-12), "the chance of {visit.state} in the chain")
  }
}

// The best million nodes are the first 19 levels, and most of the 20th.
fn check_default_state_limit() {
  var model = Model<Int>.new(1, tree)
  snapshot = model.at([15.0])[0]
  check(snapshot.explored_count == 1_000_000 and not snapshot.meets_tolerance, "the state limit")

  last_level = F64(1_000_000 - ((1 << 19) - 1)) / F64(1 << 19)
  covered = List.filled_by(19, level => poisson_chance(15.0, level)).sum()
    + last_level * poisson_chance(15.0, 19)

  check(snapshot.remainder.is_near(1.0 - covered, 1e-10), "the tree's remainder")
  check(snapshot.chance(_ => true).low.is_near(covered, 1e-10), "the tree's total")
}

fn main() {
  check_long_chain()
  check_default_state_limit()
}
