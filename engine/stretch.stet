// Advances a distribution across one stretch of time, by uniformization. A clock ticks at a rate
// that no state exceeds. At each tick, each state passes on the part of its mass that its rates
// call for, and the answer is the weighted sum of the distributions between the ticks.
//
// A state is closed until the caller opens it by giving its row. A closed state keeps whatever
// flows into it, so the work is only done where there's probability.

import ./amounts { Amount, Tally, greatest_drift, is_amount, longest_run, sum_by_halves, total_of }
import ./graph { Row }
import ./poisson { Weight, Weights }
import ./steps { Budget, TooManySteps }

// The rate of the clock, how long it runs, and the mass that's too small to be worth following.
// Counts of ticks that are less likely than `rare` aren't weighed, even if they aren't negligible.
pub data Plan {
  rate: Amount,
  duration: Amount,
  negligible: Amount,
  rare: Amount = 0.0,
  // What a closed state begins with counts in full toward the bound on its chance, at every tick.
  counts_held: Bool = false,
}

// What to do with a closed state that probability has reached: open it, or ask again when it holds
// a greater chance.
pub type Verdict = open(Row) | closed_until(F64)

// The tallies by state number, the tally of the mass that was dropped as negligible, and the
// greatest exit rate among the open states that still matter at the end.
pub data Spread {
  tallies: List<(Size, Tally)>,
  dropped: Tally,
  fastest: Amount,
  // The closed states that end with enough to be asked about again, and their chances.
  overdue: List<(Size, Amount)> = [],
}

// If a state is opened that's faster than the clock, the stretch has to be planned again.
pub type Outcome = finished(Spread) | outrun_by(Amount)

// Where the stretch keeps one state. Its moves are those from `first_move` up to `end_move`.
type Slot { exit_rate: Amount = 0.0, stay: Amount = 1.0, first_move: Size = 0, end_move: Size = 0 }

// The share of a slot's mass that each tick passes to another slot.
type Move { to: Size, share: Amount }

// A way into a slot that has too many for their flows to be added one after another.
type WayIn { from: Size, share: Amount }

type Closed { slot: Size, until: F64, held: Amount = 0.0 }

type Stretch {
  plan: Plan,
  // A state's position here is its slot, which indexes the next six lists.
  states: Set<Size> = Set(),
  slots: List<Slot> = [],
  // A slot's mass is what it kept at the last tick, plus what flowed in. Small flows are added up
  // apart from what's kept, since each would be rounded if it joined a large mass by itself. These
  // are amounts by a claim, which unlike a `where` costs the inner loop nothing.
  kept: List<F64> = [],
  inflows: List<F64> = [],
  next_inflows: List<F64> = [],
  tallies: List<Tally> = [],
  moves_in: List<Size> = [],
  moves: List<Move> = [],
  // Only `longest_run` moves lead into one slot. Any further ways into it are here.
  crowds: Map<Size, List<WayIn>> = Map(),
  closed: List<Closed> = [],
  dropped_mass: Amount = 0.0,
  dropped: Tally = Tally {},
}
  claim @states.size
    == @slots.size
    == @kept.size
    == @inflows.size
    == @next_inflows.size
    == @tallies.size
    == @moves_in.size
  claim are_amounts(@kept), are_amounts(@inflows), are_amounts(@next_inflows)
  claim every slot in @slots { slot.first_move <= slot.end_move <= @moves.size }
  claim every move in @moves { move.to < @slots.size }
  claim every to, _ in @crowds { to < @slots.size }
  claim every closed in @closed { closed.slot < @slots.size }

spec fn are_amounts(values: [F64]) -> Bool {
  every value in values { is_amount(value) }
}

// Advances the chances, which are given by state number. `judge` is given a closed state and a
// lower bound on the chance that it will hold at the end.
pub fn advance<E>(
  chances: [(Size, Amount)],
  plan: Plan,
  edit budget: Budget,
  judge: fn(Size, Amount) -> Verdict fails E,
) -> Outcome fails E | TooManySteps {
  var stretch = Stretch.new(chances, plan)
  weights = plan.weights()
  for weight in weights.by_ticks {
    invariant budget.has_paid_since(old budget)

    if stretch.open_reached(weight.reached, judge) is some(rate) { return :outrun_by(rate) }
    budget.spend()
    stretch.tick(weight)
  }

  :finished(stretch.spread(total_of(chances.map(((_, chance)) => chance)), weights.left_out))
}

// Moves the chances by an instant event, which is exactly one tick. The rows that `judge` gives
// have chances for their rates.
pub fn jump<E>(
  chances: [(Size, Amount)],
  negligible: Amount,
  edit budget: Budget,
  judge: fn(Size, Amount) -> Verdict fails E,
) -> Spread fails E | TooManySteps {
  var stretch = Stretch.new(chances, Plan { rate: 1.0, duration: 0.0, negligible })
  if stretch.open_reached(1.0, judge) is not none {
    panic("a state's chances add up to at most one")
  }

  budget.spend()
  stretch.tick(Weight { at_end: 0.0, reached: 1.0, time_share: 0.0 })
  Spread {
    tallies: stretch.masses(),
    dropped: Tally { chance: stretch.dropped_mass },
    fastest: 0.0,
  }
}

// Returns the present distribution, as tallies with no time.
fn Stretch.masses(self) -> List<(Size, Tally)> {
  var tallies = List<(Size, Tally)>()
  for at, kept in @kept {
    mass = kept + @inflows[at]
    if mass > 0.0 { tallies.push((@states.key_at(at), Tally { chance: mass })) }
  }

  tallies
}

fn Plan.weights(self) -> Weights {
  prove is_amount(@rate * @duration)
  poisson.weights(@rate * @duration, max(@negligible, @rare))
}

fn Stretch.new(chances: [(Size, Amount)], plan: Plan) -> Stretch {
  var stretch = Stretch { plan }
  for (state, chance) in chances {
    slot = stretch.slot_of(state)
    prove is_amount(stretch.kept[slot] + chance)
    stretch.kept[slot] += chance
  }

  if plan.counts_held {
    for edit closed in stretch.closed { closed.held = stretch.kept[closed.slot] }
  }

  stretch
}

fn Stretch.slot_of(edit self, state: Size) -> Size {
  claim old @slots.size <= @slots.size, old @closed.size <= @closed.size, result < @slots.size

  if @states.position(state) is some(slot) { return slot }
  slot = @slots.size
  @states.add(state)
  @slots.push(Slot {})
  @kept.push(0.0)
  @inflows.push(0.0)
  @next_inflows.push(0.0)
  @tallies.push(Tally {})
  @moves_in.push(0)
  @closed.push(Closed { slot, until: 0.0 })
  slot
}

// Asks about the closed states that are due. Returns the exit rate of one that outruns the clock.
fn Stretch.open_reached<E>(
  edit self,
  tick_chance: Amount,
  judge: fn(Size, Amount) -> Verdict fails E,
) -> Amount? fails E {
  // Going backward skips what `open` adds, which has no mass yet.
  for at in reverse 0..@closed.size {
    (state, chance) = @due(at, tick_chance) else continue
    match judge(state, chance) {
      :closed_until(greater) => @closed[at].until = greater
      :open(row) => {
        if row.exit_rate > @plan.rate { return row.exit_rate }
        @open(at, row)
      }
    }
  }

  none
}

// Returns a closed state and a lower bound on its chance, if it's time to ask about it.
fn Stretch.due(self, at: Size, tick_chance: Amount) -> (Size, Amount)? {
  require at < @closed.size

  Closed { slot, until, held } = @closed[at]
  mass = @kept[slot] + @inflows[slot]
  prove is_amount(mass)
  chance = held + max(mass - held, 0.0) * tick_chance
  if mass < @plan.negligible or chance < until { return none }
  prove is_amount(chance)
  (@states.key_at(slot), chance)
}

// Opens the state that's at this position among the closed ones.
fn Stretch.open(edit self, at: Size, row: Row) {
  require at < @closed.size, not (row.exit_rate > @plan.rate)

  claim @closed.size >= old @closed.size - 1

  slot = @closed.swap_remove(at).slot

  // A state with no way out acts as it did while it was closed, and the clock's rate may be zero.
  if not (row.exit_rate > 0.0) { return }

  first_move = @moves.size
  for edge in row.edges {
    to = @slot_of(edge.to)
    share = edge.rate / @plan.rate
    prove is_amount(share)
    if @moves_in[to] < longest_run {
      @moves_in[to] += 1
      @moves.push(Move { to, share })
    } else {
      @crowds.get_or_insert(to, []).push(WayIn { from: slot, share })
    }
  }

  stay = 1.0 - row.exit_rate / @plan.rate
  prove is_amount(stay)
  @slots[slot] = Slot { exit_rate: row.exit_rate, stay, first_move, end_move: @moves.size }
}

// Adds the present distribution to the tallies, and then moves it on by one tick.
fn Stretch.tick(edit self, weight: Weight) {
  @gather_crowds()

  // This spares the loops a test of each index.
  if not (@slots.size == @kept.size == @inflows.size == @next_inflows.size == @tallies.size) {
    never
  }

  var dropped_mass = @dropped_mass
  for at, slot in @slots {
    invariant are_amounts(@kept), are_amounts(@inflows), are_amounts(@next_inflows)
    invariant is_amount(dropped_mass)

    mass = replace(edit @kept[at], 0.0) + replace(edit @inflows[at], 0.0)
    prove is_amount(mass)

    // Dropping these lets a state go quiet, and keeps slow subnormal numbers out of this loop.
    if mass < @plan.negligible {
      prove is_amount(dropped_mass + mass)
      dropped_mass += mass
      continue
    }

    add_mass(edit @tallies[at], mass, weight)
    prove is_amount(mass * slot.stay)
    @kept[at] = mass * slot.stay
    for move in @moves[slot.first_move..slot.end_move] {
      invariant are_amounts(@next_inflows)

      prove is_amount(@next_inflows[move.to] + mass * move.share)
      @next_inflows[move.to] += mass * move.share
    }
  }

  swap(edit @inflows, edit @next_inflows)
  @dropped_mass = dropped_mass
  add_mass(edit @dropped, dropped_mass, weight)
}

// Begins each crowded slot's next inflow, with what its further ways bring in.
fn Stretch.gather_crowds(edit self) {
  for to, ways in @crowds { @next_inflows[to] = sum_by_halves(ways, way => @flow(way)) }
}

fn Stretch.flow(self, way: WayIn) -> Amount {
  if way.from >= @slots.size { panic("a way comes from a slot") }
  mass = @kept[way.from] + @inflows[way.from]
  if mass < @plan.negligible { return 0.0 }
  prove is_amount(mass), is_amount(mass * way.share)
  mass * way.share
}

// Until the stretch ends, a tally's time is a fraction of the duration.
fn add_mass(edit tally: Tally, mass: Amount, weight: Weight) {
  prove is_amount(tally.chance + mass * weight.at_end)
  tally.chance += mass * weight.at_end
  prove is_amount(tally.time + mass * weight.time_share)
  tally.time += mass * weight.time_share
}

// `mass` is what the stretch began with, and `left_out` is the chance of the counts of ticks that
// weren't weighed.
fn Stretch.spread(self, mass: Amount, left_out: Amount) -> Spread {
  unweighed = left_out * mass
  dropped_time = @dropped.time + unweighed

  // The masses round the same way at every tick, so the times drift, as the chances do. The caller
  // rescales those.
  total = total_of(@tallies.map(tally => tally.time)) + dropped_time
  if not total.is_near(mass, greatest_drift) { panic("a stretch gained or lost time") }
  scale = if total > 0.0 { mass / total } else { 1.0 }

  var tallies = List<(Size, Tally)>(), fastest: Amount = 0.0
  for at, Tally { chance, time } in @tallies {
    prove is_amount(time * scale * @plan.duration)
    tallies.push((@states.key_at(at), Tally { chance, time: time * scale * @plan.duration }))
    if chance >= @plan.negligible { fastest = max(fastest, @slots[at].exit_rate) }
  }

  prove is_amount(@dropped.chance + unweighed), is_amount(dropped_time * scale * @plan.duration)
  dropped = Tally {
    chance: @dropped.chance + unweighed,
    time: dropped_time * scale * @plan.duration,
  }

  Spread { tallies, dropped, fastest, overdue: @overdue() }
}

fn Stretch.overdue(self) -> List<(Size, Amount)> {
  @closed.filter_map(closed => {
    chance = @tallies[closed.slot].chance
    if chance > 0.0 and chance >= closed.until {
      (@states.key_at(closed.slot), chance)
    } else {
      none
    }
  })
}
