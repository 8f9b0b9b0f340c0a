// The states that one question has explored, and the choice of which to explore next.
//
// A round explores states in the order that they pass its bar, whatever their leaks come to, and
// that favors a fast path. So a round has a low bar for an allowance of states, and then a high
// one, which keeps the rest of the room for leaks that are near the greatest.

import ./branches { Branches }

// One round lowers the bar for exploring a state by a factor between these. A small factor follows
// the order of the leaks more closely, and a large one needs fewer rounds.
const least_factor = 2.0
const greatest_factor = 1000.0

// The high bar is lowered by no more than this. A path that's three times less likely than each of
// three others leaves out a tenth of what they all do.
const careful_factor = 3.0

// The chance that has flowed into a state that isn't explored.
pub data Leak { state: Size, chance: F64 } where chance > 0.0

pub type Region {
  pub readonly max_states: Int,
  pub readonly explored: Set<Size> = Set(),
  // Only the start meets the first bars.
  low_bar: F64 = 1.0,
  high_bar: F64 = 1.0,
  // The low bar holds until this many states are explored.
  allowed_size: Int = 1,
  last_round: Round? = none,
  branches: Branches = Branches.new(),
}
  claim @explored.size <= @max_states
  claim not (@low_bar < 0.0 or @high_bar < 0.0 or @high_bar < @low_bar)
  claim every pub method { @max_states == old @max_states }

// The factor that a round chose for its low bar, and how many states there were before it.
type Round { factor: F64, size_before: Size }

pub fn Region.new(max_states: Int) -> Region {
  require max_states >= 1

  claim result.max_states == max_states

  Region { max_states }
}

pub fn Region.is_full(self) -> Bool { @explored.size >= @max_states }

fn Region.has_allowance(self) -> Bool { @explored.size < @allowed_size }

// Returns the chance that has to leak into a state for it to be explored.
pub fn Region.bar(self) -> F64 {
  if @has_allowance() { @low_bar } else { @high_bar }
}

// Explores a state, if its leak reaches the bar and there's room.
pub fn Region.offer(edit self, state: Size, chance: F64) {
  claim identical(self, Region { ..old self, explored: @explored })
  claim @explored.size >= old @explored.size
  claim every other: Size {
    @explored.has(other)
      == ((old @explored).has(other)
        or other == state and chance >= (old self).bar() and old @explored.size < @max_states)
  }

  if chance >= @bar() and not @is_full() { @explored.add(state) }
}

// Begins a round by setting its bars, and exploring the greatest leaks, in order, for as long as
// there's room.
pub fn Region.grow(edit self, leaks: [Leak], tolerance: F64) {
  require not leaks.is_empty()

  spec last_bar = (old self).bar()

  // Both bars are at most half of the last, except in the few rounds that make a branch wait.
  claim @branches.waits == old @branches.waits + 1
    or @branches.waits == old @branches.waits
      and not (@low_bar > last_bar / 2.0 or @high_bar > last_bar / 2.0)

  // The low one is at least a thousandth of the greatest leak or of the last bar, and the high one
  // is at least a third. Neither is above the greatest leak.
  claim any greatest in leaks {
    (every leak in leaks { leak.chance <= greatest.chance })
      and not (@low_bar < min(greatest.chance, last_bar) / 1000.0)
      and not (@high_bar < min(greatest.chance, last_bar) / 3.0)
      and not (@high_bar > greatest.chance)
  }

  // At least an eighth of the room is kept for leaks that reach the high bar.
  claim 8 * (@max_states - @allowed_size) >= @max_states - old @explored.size

  // A leak that reaches the bar is explored unless room runs out.
  claim every leak in leaks {
    if leak.chance >= @bar() { @explored.has(leak.state) or @is_full() }
  }

  // Nothing else is explored, and no leak is passed over for a smaller one.
  claim every state in @explored {
    (old @explored).has(state) or any leak in leaks {
      leak.state == state and leak.chance >= @low_bar and @has_every_leak_above(leak.chance, leaks)
    }
  }

  ranked = leaks.sorted_by(leak => -leak.chance)
  prove every leak in leaks { leak.chance <= ranked[0].chance }
  @plan_round(ranked, tolerance)
  for leak in ranked { @offer(leak.state, leak.chance) }
}

// Sets the bars and the allowance. The leaks are ranked from the greatest down.
fn Region.plan_round(edit self, ranked: [Leak], tolerance: F64) {
  require not ranked.is_empty()

  // A fast path may be what spent the last allowance, and it shouldn't get another.
  if not @has_allowance() or not @branches.have_parted() { @branches.note(ranked) }

  // Leaks that are all below this would use only an eighth of the tolerance between them.
  harmless = tolerance / (8.0 * F64(ranked.size))
  factor = @next_factor()
  low_bar = next_bar(@bar(), ranked[0].chance, factor, harmless)
  careful_bar = next_bar(@bar(), ranked[0].chance, careful_factor, harmless)

  @allowed_size = @next_allowed_size()
  @low_bar = @branches.raise(low_bar, careful_bar, ranked, tolerance)
  @high_bar = max(@low_bar, careful_bar)
  @last_round = Round { factor, size_before: @explored.size }
}

fn next_bar(last_bar: F64, greatest_leak: F64, factor: F64, harmless: F64) -> F64 {
  require not (last_bar < 0.0), greatest_leak > 0.0, not (factor > 1000.0 or factor < 2.0)

  claim not (result < 0.0)
  claim not (result > last_bar / 2.0)
  claim not (result < min(greatest_leak, last_bar) / 1000.0)

  // A leak can end up above the last bar, if it passed it too late to be seen. The bar still has to
  // fall, or each round might add only that one state.
  greatest = min(greatest_leak, last_bar)
  prove not (greatest / 2.0 < greatest / 1000.0)
  prove not (greatest / 2.0 > last_bar / 2.0)
  min(max(greatest / factor, harmless), greatest / least_factor)
}

spec fn Region.has_every_leak_above(self, chance: F64, leaks: [Leak]) -> Bool {
  every leak in leaks {
    if leak.chance > chance { @explored.has(leak.state) }
  }
}

// A round shouldn't run out of room long before its end. So it aims halfway to the limit on a log
// scale, or at the limit once that's near.
fn Region.wanted_growth(self) -> F64 {
  room = F64(@max_states) / F64(@explored.size)
  max(room.sqrt(), min(room, 2.0))
}

// Supposes that growth answers to the factor as it did in the last round.
fn Region.next_factor(self) -> F64 {
  // States that passed even the high bar say nothing about the factor. The likeliest path is long,
  // so each round is costly, and the allowance is there if this proves too bold.
  if @explored.size > @allowed_size { return greatest_factor }

  factor = match @last_round {
    some(last) if last.size_before < @explored.size => {
      last.factor.pow(@wanted_growth().ln() / (F64(@explored.size) / F64(last.size_before)).ln())
    }
    else => @wanted_growth()
  }

  factor.clamp(least_factor, greatest_factor)
}

// Allows twice the states that a round aims to add, short of the last eighth of the room.
fn Region.next_allowed_size(self) -> Int {
  size = @explored.size
  twice_wanted = (2.0 * F64(size) * (@wanted_growth() - 1.0)).ceil().to_int()
    else panic("the start is explored, and a round aims for far fewer states than an Int can count")

  room = @max_states - size
  size + min(twice_wanted, room - room.ceil_div(8))
}
