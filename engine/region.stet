// The states that one question has explored, and the choice of which to explore next.

import ./amounts { Amount }

// One round lowers the bar for exploring a state by a factor between these. A small factor follows
// the order of the leaks more closely, and a large one needs fewer rounds.
const least_factor = 2.0
const greatest_factor = 1000.0

// The chance that has flowed into a state that isn't explored.
pub data Leak { state: Size, chance: Amount }

pub type Region {
  pub readonly max_states: Int,
  pub readonly explored: Set<Size> = Set(),
  last_round: Round? = none,
}
  claim @explored.size <= @max_states
  claim every pub method { @max_states == old @max_states }

// A round's bar, the factor that it was lowered by, and how many states there were before it.
type Round { bar: F64, factor: F64, size_before: Size }

pub fn Region.new(max_states: Int) -> Region {
  require max_states >= 1

  claim result.max_states == max_states

  Region { max_states }
}

pub fn Region.is_full(self) -> Bool { @explored.size >= @max_states }

// Explores a state, if there's room.
pub fn Region.admit(edit self, state: Size) {
  if not @is_full() { @explored.add(state) }
}

// Begins a round by exploring the greatest leaks, in order, for as long as there's room. Returns
// the round's bar, which is the chance that has to leak into a state for it to be explored.
pub fn Region.grow(edit self, leaks: [Leak], tolerance: F64) -> F64 {
  require not leaks.is_empty()

  ranked = leaks.sorted_by(leak => -leak.chance)
  factor = @next_factor()

  // A leak can end up above the last bar, if it passed it too late to be seen. The bar still has to
  // fall, or each round might add only that one state.
  greatest = min(ranked[0].chance, @last_round?.bar else 1.0)

  // Leaks that are all below this would use only an eighth of the tolerance between them.
  harmless = tolerance / (8.0 * F64(leaks.size))
  bar = min(max(greatest / factor, harmless), greatest / least_factor)
  @last_round = Round { bar, factor, size_before: @explored.size }
  for leak in ranked {
    if leak.chance >= bar { @admit(leak.state) }
  }

  bar
}

// Within a round, states are explored in the order that they pass the bar, whatever their leaks
// come to. So a round shouldn't run out of room long before its end. This aims halfway to the limit
// on a log scale, or at the limit once that's near, supposing that growth answers to the factor as
// it did in the last round.
fn Region.next_factor(self) -> F64 {
  size = F64(@explored.size)
  room = F64(@max_states) / size
  wanted_growth = max(room.sqrt(), min(room, 2.0))
  factor = match @last_round {
    some(last) if last.size_before < @explored.size => {
      last.factor.pow(wanted_growth.ln() / (size / F64(last.size_before)).ln())
    }
    else => wanted_growth
  }

  factor.clamp(least_factor, greatest_factor)
}
