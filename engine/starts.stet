// Checks a list of starting states, and works out each state's chance at time zero.

import math { exact_sum }
import ./amounts { Amount, is_amount, total_of }

// A state that a model may start from, and the chance that it does.
pub data Start<State: Owned> { state: State, chance: F64 }

// `chance` has the position of the first chance that's negative or isn't finite, and that chance.
pub type BadStarts = empty | chance(Size, F64) | total(F64)

pub BadStarts is Shown {
  fn text(self) -> Text {
    match self {
      :empty => "a model needs at least one starting state"
      :chance(at, chance) =>
        "a start's chance has to be finite and 0 or more, but the one at position {at} is {chance}"
      :total(total) => "the starts' chances have to add up to 1, but they add up to {total}"
    }
  }
}

// A total that's this near to one counts as one.
const slack = 1e-12

// Returns the states that have a chance, in the order that they're first given one. Their chances
// are scaled to add up to one.
pub fn chances_of<State: Key + Copy + Owned>(starts: [Start<State>]) -> Map<State, Amount>
    fails BadStarts {
  claim succeeds == make_sense(starts)

  // A refusal says what's wrong.
  claim (fails BadStarts.empty) == starts.is_empty()
  claim if fails BadStarts.chance(position, chance) {
    position < starts.size
      and identical(chance, starts[position].chance)
      and not is_a_chance(chance)
      and every at in 0..position { is_a_chance(starts[at].chance) }
  }

  claim if fails BadStarts.total(total) {
    identical(total, total_chance(starts)) and every start in starts { is_a_chance(start.chance) }
  }

  // No start is lost, however unlikely, and none is added.
  claim if succeeds {
    every state: State { result.has(state) == has_a_chance(state, starts) }
  }

  if starts.is_empty() { fail :empty }

  // A plain running sum of many chances could refuse a good list, or be off for a repeated state.
  var chances = List<Amount>(), parts = Map<State, List<Amount>>()
  for position, Start { state, chance } in starts {
    invariant every other: State { parts.has(other) == has_a_chance(other, starts[..position]) }
    invariant chances.size == position
    invariant every at in 0..position {
      identical(chances[at], starts[at].chance) and is_a_chance(starts[at].chance)
    }

    if chance < 0.0 or not chance.is_finite() { fail :chance(position, chance) }
    chances.push(chance)
    if chance > 0.0 { parts.get_or_insert(state, []).push(chance) }
  }

  total = total_of(chances)
  prove identical(chances[..], starts.map(start => start.chance)[..])
  if not (1.0 - slack <= total <= 1.0 + slack) { fail :total(total) }

  var shares = Map<State, Amount>()
  for state, listed in parts {
    invariant every other: State {
      shares.has(other) == (parts.has(other) and not _rest.has(other))
    }

    shares[state] = share_of(listed, total)
  }

  shares
}

pub spec fn make_sense<State: Owned>(starts: [Start<State>]) -> Bool {
  starts.size > 0
    and (every start in starts { is_a_chance(start.chance) })
    and 1.0 - 1e-12 <= total_chance(starts) <= 1.0 + 1e-12
}

spec fn is_a_chance(value: F64) -> Bool { 0.0 <= value <= F64.max_value() }

spec fn has_a_chance<State: Key + Owned>(state: State, starts: [Start<State>]) -> Bool {
  any start in starts { start.state == state and start.chance > 0.0 }
}

spec fn total_chance<State: Owned>(starts: [Start<State>]) -> F64 {
  exact_sum(starts.map(start => start.chance))
}

fn share_of(chances: [Amount], total: F64) -> Amount {
  require total > 0.0

  sum = total_of(chances)
  prove is_amount(sum / total)
  sum / total
}
