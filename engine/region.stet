// The states that one question has explored, and the choice of which to explore next.

// One round lowers the bar for exploring a state by a factor between these. A small factor follows
// the order of the leaks more closely, and a large one needs fewer rounds.
const least_factor = 2.0
const greatest_factor = 1000.0

// The chance that has flowed into a state that isn't explored.
pub data Leak { state: Size, chance: F64 } where chance > 0.0

pub type Region {
  pub readonly max_states: Int,
  pub readonly explored: Set<Size> = Set(),
  // The chance that has to leak into a state for it to be explored. Only the start meets the first.
  pub readonly bar: F64 = 1.0,
  last_round: Round? = none,
}
  claim @explored.size <= @max_states
  claim not (@bar < 0.0)
  claim every pub method { @max_states == old @max_states }

// The factor that a round lowered the bar by, and how many states there were before it.
type Round { factor: F64, size_before: Size }

pub fn Region.new(max_states: Int) -> Region {
  require max_states >= 1

  claim result.max_states == max_states

  Region { max_states }
}

pub fn Region.is_full(self) -> Bool { @explored.size >= @max_states }

// Explores a state, if its leak reaches the bar and there's room.
pub fn Region.offer(edit self, state: Size, chance: F64) {
  claim identical(@bar, old @bar), @explored.size >= old @explored.size
  claim every other: Size {
    @explored.has(other)
      == ((old @explored).has(other)
        or other == state and chance >= @bar and old @explored.size < @max_states)
  }

  if chance >= @bar and not @is_full() { @explored.add(state) }
}

// Begins a round by lowering the bar, and exploring the greatest leaks, in order, for as long as
// there's room.
pub fn Region.grow(edit self, leaks: [Leak], tolerance: F64) {
  require not leaks.is_empty()

  // The bar at least halves, and is at least a thousandth of the greatest leak or of the last bar.
  claim not (@bar > (old @bar) / 2.0)
  claim any greatest in leaks {
    (every leak in leaks { leak.chance <= greatest.chance })
      and not (@bar < min(greatest.chance, old @bar) / 1000.0)
  }

  // A leak that reaches the bar is explored unless room runs out.
  claim every leak in leaks {
    if leak.chance >= @bar { @explored.has(leak.state) or @is_full() }
  }

  // Nothing else is explored, and no leak is passed over for a smaller one.
  claim every state in @explored {
    (old @explored).has(state) or any leak in leaks {
      leak.state == state and leak.chance >= @bar and @has_every_leak_above(leak.chance, leaks)
    }
  }

  ranked = leaks.sorted_by(leak => -leak.chance)
  prove every leak in leaks { leak.chance <= ranked[0].chance }

  // Leaks that are all below this would use only an eighth of the tolerance between them.
  harmless = tolerance / (8.0 * F64(leaks.size))
  factor = @next_factor()
  @bar = next_bar(@bar, ranked[0].chance, factor, harmless)
  @last_round = Round { factor, size_before: @explored.size }
  spec bar = @bar
  spec var taken = 0
  for at, leak in ranked {
    invariant identical(@bar, bar), @max_states == old @max_states
    invariant 0 <= taken <= at
    invariant taken == at or @is_full() or not (ranked[taken].chance >= bar)
    invariant every i in 0..taken { ranked[i].chance >= bar and @explored.has(ranked[i].state) }
    invariant every state in @explored {
      (old @explored).has(state) or any i in 0..taken { ranked[i].state == state }
    }

    spec taken += if leak.chance >= bar and not @is_full() { 1 } else { 0 }
    @offer(leak.state, leak.chance)
  }

  prove leaks.has(ranked[0])
  prove every i in taken..ranked.size { @is_full() or not (ranked[i].chance >= bar) }
  prove every leak in ranked {
    if leak.chance >= bar { @explored.has(leak.state) or @is_full() }
  }

  prove every i in 0..taken { @has_every_leak_above(ranked[i].chance, leaks) }
}

fn next_bar(last_bar: F64, greatest_leak: F64, factor: F64, harmless: F64) -> F64 {
  require not (last_bar < 0.0), greatest_leak > 0.0, not (factor > 1000.0 or factor < 2.0)

  claim not (result < 0.0)
  claim not (result > last_bar / 2.0)
  claim not (result < min(greatest_leak, last_bar) / 1000.0)

  // A leak can end up above the last bar, if it passed it too late to be seen. The bar still has to
  // fall, or each round might add only that one state.
  greatest = min(greatest_leak, last_bar)
  prove not (greatest / 2.0 < greatest / 1000.0)
  prove not (greatest / 2.0 > last_bar / 2.0)
  min(max(greatest / factor, harmless), greatest / least_factor)
}

spec fn Region.has_every_leak_above(self, chance: F64, leaks: [Leak]) -> Bool {
  every leak in leaks {
    if leak.chance > chance { @explored.has(leak.state) }
  }
}

// Within a round, states are explored in the order that they pass the bar, whatever their leaks
// come to. So a round shouldn't run out of room long before its end. This aims halfway to the limit
// on a log scale, or at the limit once that's near, supposing that growth answers to the factor as
// it did in the last round.
fn Region.next_factor(self) -> F64 {
  size = F64(@explored.size)
  room = F64(@max_states) / size
  wanted_growth = max(room.sqrt(), min(room, 2.0))
  factor = match @last_round {
    some(last) if last.size_before < @explored.size => {
      last.factor.pow(wanted_growth.ln() / (size / F64(last.size_before)).ln())
    }
    else => wanted_growth
  }

  factor.clamp(least_factor, greatest_factor)
}
