// Checks a list of starting states, and works out each state's chance at time zero.

import ./amounts { Amount, is_amount, total_of }

// A state that a model may start from, and the chance that it does.
pub data Start<State: Owned> { state: State, chance: F64 }

// `chance` has the position of the first chance that's negative or isn't finite, and that chance.
pub type BadStarts = empty | chance(Size, F64) | total(F64)

pub BadStarts is Shown {
  fn text(self) -> Text {
    match self {
      :empty => "a model needs at least one starting state"
      :chance(at, chance) =>
        "a start's chance has to be finite and 0 or more, but the one at position {at} is {chance}"
      :total(total) => "the starts' chances have to add up to 1, but they add up to {total}"
    }
  }
}

// A total that's this near to one counts as one.
const slack = 1e-12

// Returns the states that have a chance, in the order that they're first given one. Their chances
// are scaled to add up to one.
pub fn chances_of<State: Key + Copy + Owned>(starts: [Start<State>]) -> Map<State, Amount>
    fails BadStarts {
  if starts.is_empty() { fail :empty }

  // A plain running sum of many chances could refuse a good list, or be off for a repeated state.
  var chances = List<Amount>(), parts = Map<State, List<Amount>>()
  for position, Start { state, chance } in starts {
    if chance < 0.0 or not chance.is_finite() { fail :chance(position, chance) }
    chances.push(chance)
    if chance > 0.0 { parts.get_or_insert(state, []).push(chance) }
  }

  total = total_of(chances)
  if not (1.0 - slack <= total <= 1.0 + slack) { fail :total(total) }

  var shares = Map<State, Amount>()
  for state, listed in parts { shares[state] = share_of(listed, total) }
  shares
}

fn share_of(chances: [Amount], total: F64) -> Amount {
  require total > 0.0

  sum = total_of(chances)
  prove is_amount(sum / total)
  sum / total
}
