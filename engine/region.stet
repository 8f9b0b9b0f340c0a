// The states that one question has explored, and the choice of which to explore next.
//
// A round explores states in the order that they pass its bar, whatever their leaks come to, and
// that favors a fast path. So a round has a low bar for an allowance of states, and then a high
// one, which keeps the rest of the room for leaks that are near the greatest.

import ./branches { Branches }

// One round lowers the bar for exploring a state by a factor between these. A small factor follows
// the order of the leaks more closely, and a large one needs fewer rounds.
const least_factor = 2.0
const greatest_factor = 1000.0

// The high bar is lowered by no more than this. So if an endless path takes the states from three
// likelier ones, the remainder is at most ten times its own leak.
const careful_factor = 3.0

// The chance that has flowed into a state that isn't explored.
pub data Leak { state: Size, chance: F64 } where chance > 0.0

// The leaks go from the greatest down.
pub spec fn is_ranked(leaks: [Leak]) -> Bool {
  every i in 0..leaks.size {
    every j in i..leaks.size { leaks[i].chance >= leaks[j].chance }
  }
}

pub type Region {
  pub readonly max_states: Int,
  pub readonly explored: Set<Size> = Set(),
  low_bar: F64 = 1.0,
  high_bar: F64 = 1.0,
  // The low bar holds until this many states are explored.
  allowed_size: Int = 1,
  last_round: Round? = none,
  branches: Branches = Branches.new(),
}
  claim @explored.size <= @max_states
  claim not (@low_bar < 0.0 or @high_bar < 0.0 or @high_bar < @low_bar)
  claim every pub method { @max_states == old @max_states }

// The factor that a round chose for its low bar, and how many states there were before it.
type Round { factor: F64, size_before: Size }

pub fn Region.new(max_states: Int) -> Region {
  require max_states >= 1

  claim result.max_states == max_states

  Region { max_states }
}

// Explores the likeliest start, and sets the first bars at its chance.
pub fn Region.begin(edit self, likeliest: Leak) {
  @low_bar = likeliest.chance
  @high_bar = likeliest.chance
  @offer(likeliest.state, likeliest.chance)
}

pub fn Region.is_full(self) -> Bool { @explored.size >= @max_states }

fn Region.has_allowance(self) -> Bool { @explored.size < @allowed_size }

// Returns the chance that has to leak into a state for it to be explored.
pub fn Region.bar(self) -> F64 {
  if @has_allowance() { @low_bar } else { @high_bar }
}

// Explores a state, if its leak reaches the bar and there's room.
pub fn Region.offer(edit self, state: Size, chance: F64) {
  claim identical(self, Region { ..old self, explored: @explored })
  claim @explored.size >= old @explored.size
  claim every other: Size {
    @explored.has(other)
      == ((old @explored).has(other)
        or other == state and chance >= (old self).bar() and old @explored.size < @max_states)
  }

  // The room beyond the allowance only goes to leaks that reach the high bar.
  claim if @explored.size > max(old @explored.size, @allowed_size) { chance >= @high_bar }

  if chance >= @bar() and not @is_full() { @explored.add(state) }
}

// Begins a round by setting its bars, and exploring the greatest leaks, in order, for as long as
// there's room.
pub fn Region.grow(edit self, leaks: [Leak], tolerance: F64) {
  require not leaks.is_empty()

  claim @has_lowered_bars(old self), @keeps_room(old @explored.size)
  claim any greatest in leaks {
    (every leak in leaks { leak.chance <= greatest.chance })
      and @has_bars_near(greatest.chance, (old self).bar())
  }

  // A leak that reaches the bar is explored unless room runs out.
  claim every leak in leaks {
    if leak.chance >= @bar() { @explored.has(leak.state) or @is_full() }
  }

  // Nothing else is explored, and no leak is passed over for a smaller one.
  claim every state in @explored {
    (old @explored).has(state) or any leak in leaks {
      leak.state == state and @reaches_a_bar(leak) and @has_every_leak_above(leak.chance, leaks)
    }
  }

  ranked = leaks.sorted_by(leak => -leak.chance)
  prove every leak in leaks { leak.chance <= ranked[0].chance }
  @plan_round(ranked, tolerance)
  spec planned = self
  spec var taken = 0
  for at, leak in ranked {
    invariant identical(self, Region { ..planned, explored: @explored })
    invariant 0 <= taken <= at
    invariant taken == at or @is_full() or not (ranked[taken].chance >= @bar())
    invariant every i in 0..taken {
      planned.reaches_a_bar(ranked[i]) and @explored.has(ranked[i].state)
    }

    invariant every state in @explored {
      (old @explored).has(state) or any i in 0..taken { ranked[i].state == state }
    }

    spec taken += if leak.chance >= @bar() and not @is_full() { 1 } else { 0 }
    @offer(leak.state, leak.chance)
  }

  prove leaks.has(ranked[0])
  prove every i in taken..ranked.size { @is_full() or not (ranked[i].chance >= @bar()) }
  prove every leak in ranked {
    if leak.chance >= @bar() { @explored.has(leak.state) or @is_full() }
  }

  prove every i in 0..taken { @has_every_leak_above(ranked[i].chance, leaks) }
}

// Sets the bars and the allowance.
fn Region.plan_round(edit self, ranked: [Leak], tolerance: F64) {
  require not ranked.is_empty()
  proved require is_ranked(ranked)

  claim identical(@explored, old @explored), @max_states == old @max_states
  claim @has_lowered_bars(old self), @has_bars_near(ranked[0].chance, (old self).bar())
  claim @keeps_room(@explored.size)

  // A fast path may be what spent the last allowance, and it shouldn't get another.
  if not @has_allowance() or not @branches.have_parted() { @branches.note(ranked) }

  // Leaks that are all below this would use only an eighth of the tolerance between them.
  harmless = tolerance / (8.0 * F64(ranked.size))
  factor = @next_factor()
  low_bar = next_bar(@bar(), ranked[0].chance, factor, harmless)
  careful_bar = next_bar(@bar(), ranked[0].chance, careful_factor, harmless)

  @allowed_size = @next_allowed_size()
  @low_bar = @branches.raise(low_bar, careful_bar, ranked, tolerance)
  @high_bar = max(@low_bar, careful_bar)
  @last_round = Round { factor, size_before: @explored.size }
}

fn next_bar(last_bar: F64, greatest_leak: F64, factor: F64, harmless: F64) -> F64 {
  require not (last_bar < 0.0), greatest_leak > 0.0, not (factor > 1000.0 or factor < 2.0)

  claim not (result < 0.0)
  claim not (result > last_bar / 2.0 or result > greatest_leak)
  claim not (result < min(greatest_leak, last_bar) / 1000.0)
  claim if factor == 3.0 { not (result < min(greatest_leak, last_bar) / 3.0) }

  // A leak can end up above the last bar, if it passed it too late to be seen. The bar still has to
  // fall, or each round might add only that one state.
  greatest = min(greatest_leak, last_bar)
  prove not (greatest / 2.0 < greatest / 1000.0)
  prove not (greatest / 2.0 < greatest / 3.0)
  prove not (greatest / 2.0 > last_bar / 2.0)
  prove not (greatest / 2.0 > greatest)
  min(max(greatest / factor, harmless), greatest / least_factor)
}

// Both bars are at most half of the last, unless this is one of the five rounds that may make a
// branch wait.
spec fn Region.has_lowered_bars(self, earlier: Region) -> Bool {
  @branches.waits == earlier.branches.waits + 1
    or @branches.waits == earlier.branches.waits
      and not (@low_bar > earlier.bar() / 2.0 or @high_bar > earlier.bar() / 2.0)
}

// The low bar is at least a thousandth of the greatest leak, or of the last bar if that's lower,
// and the high one is at least a third. Neither shuts out the greatest leak.
spec fn Region.has_bars_near(self, greatest_leak: F64, last_bar: F64) -> Bool {
  not (@low_bar < min(greatest_leak, last_bar) / 1000.0)
    and not (@high_bar < min(greatest_leak, last_bar) / 3.0)
    and not (@low_bar > greatest_leak or @high_bar > greatest_leak)
}

// At least an eighth of the room that the round began with is kept for leaks at the high bar.
spec fn Region.keeps_room(self, size_before: Int) -> Bool {
  8 * (@max_states - @allowed_size) >= @max_states - size_before
}

spec fn Region.reaches_a_bar(self, leak: Leak) -> Bool {
  leak.chance >= @low_bar or leak.chance >= @high_bar
}

spec fn Region.has_every_leak_above(self, chance: F64, leaks: [Leak]) -> Bool {
  every leak in leaks {
    if leak.chance > chance { @explored.has(leak.state) }
  }
}

// A round shouldn't run out of room long before its end. So it aims halfway to the limit on a log
// scale, or at the limit once that's near.
fn Region.wanted_growth(self) -> F64 {
  room = F64(@max_states) / F64(@explored.size)
  max(room.sqrt(), min(room, 2.0))
}

// Supposes that growth answers to the factor as it did in the last round.
fn Region.next_factor(self) -> F64 {
  claim not (result > 1000.0 or result < 2.0)

  // If most of the states passed even the high bar, their number says nothing about the factor. The
  // likeliest path is long, so rounds are costly, and the allowance is there if this is too bold.
  if @explored.size / 2 > @allowed_size { return greatest_factor }

  factor = match @last_round {
    some(last) if last.size_before < @explored.size => {
      last.factor.pow(@wanted_growth().ln() / (F64(@explored.size) / F64(last.size_before)).ln())
    }
    else => @wanted_growth()
  }

  factor.clamp(least_factor, greatest_factor)
}

// Allows twice the states that a round aims to add, short of the last eighth of the room.
fn Region.next_allowed_size(self) -> Int {
  claim 8 * (@max_states - result) >= @max_states - @explored.size

  size = @explored.size
  twice_wanted = (2.0 * F64(size) * (@wanted_growth() - 1.0)).ceil().to_int()
    else panic("a start is explored, and a round aims for far fewer states than an Int can count")

  room = @max_states - size
  size + min(twice_wanted, room - room.ceil_div(8))
}
