// Follows the distribution from time zero, a stretch at a time. Each stretch's clock is only as
// fast as the states that hold probability then, so a fast state costs nothing once it has emptied.
// No stretch goes past the end of a period.

import math { ExactSum }
import ./amounts { Amount, Tally, greatest_drift, is_amount }
import ./graph { Cause }
import ./latecomers { Latecomers }
import ./steps { Budget, TooManySteps }
import ./stretch { Plan, Spread, Verdict }
import ./timetable { Point, Timetable, Turn }

// A longer stretch spends less of its work on the Poisson tail, but loses more if it's outrun.
const ticks_per_stretch = 4096.0

// The clock runs this much faster than it has to, so that rising rates seldom outrun it.
const headroom = 1.125

// By `time`, the model has a rate that's so high that a stretch at that rate would be lost in the
// rounding of the time. A period that would be lost has the rate of once in its length.
pub data TooStiff { time: F64, rate: F64 }

pub TooStiff is Shown {
  fn text(self) -> Text { "the rate {@rate} is too high to follow at the time {@time}" }
}

// A state, during the periods of one kind.
pub data Place { state: Size, kind: Size }

pub type Sweep {
  negligible: Amount,
  rare: Amount,
  // The period that's under way, with its kind, the time when it began, and the time since then.
  turn: Turn = Turn {},
  kind: Size = timetable.first_kind,
  began: F64 = 0.0,
  now: Amount = 0.0,
  // The exit rate that the next stretch's clock has to keep up with.
  fastest: Amount = 0.0,
  // A tally for each place that has been reached, whether or not its state was opened. Only those
  // of one kind have a chance.
  pub readonly tallies: Map<Place, Tally>,
  // The positions of the tallies that have a chance, in order. A schedule can have a great many
  // stretches, and they shouldn't pay for the places that were left long ago.
  live: List<Size>,
  latecomers: Latecomers = Latecomers.new(),
  pub readonly dropped: Tally = Tally {},
}
  claim every at in @live { at < @tallies.size }

// The chances at time zero are by state number. `negligible` and `rare` go into each stretch's
// plan.
pub fn Sweep.new(start_chances: [Amount], negligible: Amount, rare: Amount = 0.0) -> Sweep {
  var tallies = Map<Place, Tally>()
  for state, chance in start_chances {
    tallies[Place { state, kind: timetable.first_kind }] = Tally { chance }
  }

  Sweep { negligible, rare, tallies, live: List.filled_by(tallies.size, at => at) }
}

// Moves on to a later point. A period's event only happens on the way into the next period. `judge`
// says which states are open to a cause, as it does for a stretch.
pub fn Sweep.advance_to<E>(
  edit self,
  stop: Point,
  periods: Timetable,
  edit budget: Budget,
  judge: fn(Size, Cause, Amount) -> Verdict fails E,
) fails E | TooStiff | TooManySteps {
  loop {
    invariant budget.has_paid_since(old budget)

    span = periods.span(@turn)
    is_last = not @turn.is_before(stop.turn)
    until = if is_last { stop.elapsed } else { span.length }
    @advance_in_period(
      until,
      edit budget,
      (state, chance) => judge(state, :kind(span.kind), chance),
    )
    if is_last { return }
    @begin_next_period(periods)
    if span.event is some(event) {
      spread = stretch.jump(@chances(), @negligible, edit budget, (state, chance) => {
        if @latecomers.hold(state, chance) is some(bar) { return :closed_until(bar) }
        judge(state, :event(event), chance)
      })

      @absorb(spread, 0.0)
    }
  }
}

fn Sweep.begin_next_period(edit self, periods: Timetable) {
  @turn = periods.after(@turn)
  @kind = periods.span(@turn).kind
  @began = periods.start_of(@turn)
  @now = 0.0

  // The last period's rates mustn't set this one's pace. A clock that's too slow for the states
  // that hold probability is outrun before it takes a step.
  @fastest = 0.0
}

// Moves on to a later time since the period began.
fn Sweep.advance_in_period<E>(
  edit self,
  stop: Amount,
  edit budget: Budget,
  judge: fn(Size, Amount) -> Verdict fails E,
) fails E | TooStiff | TooManySteps {
  while @now < stop {
    invariant budget.has_paid_since(old budget)

    (plan, end) = @next_stretch(stop)
    outcome = stretch.advance(@chances(), plan, edit budget, (state, chance) => {
      if @latecomers.hold(state, chance) is some(bar) { return :closed_until(bar) }
      judge(state, chance)
    })

    match outcome {
      :outrun_by(exit_rate) => @fastest = exit_rate
      :finished(spread) => {
        @absorb(spread, plan.duration)
        @rescale()
        @now = end
        if end == stop { @latecomers.note(spread.overdue) }
      }
    }
  }
}

// Returns the next stretch's plan, and the time when it ends.
fn Sweep.next_stretch(self, stop: Amount) -> (Plan, Amount) fails TooStiff {
  rate = min(@fastest * headroom, F64.max_value())
  longest = if rate == 0.0 { F64.infinity() } else { ticks_per_stretch / rate }
  end = min(@now + longest, stop)
  time = @began + @now
  if end <= @now or time + longest <= time { fail TooStiff { time, rate: @fastest } }

  prove is_amount(rate), is_amount(end - @now)

  // A leak that has built up over many short periods would otherwise be a latecomer every time.
  counts_held = @began > 0.0
  (Plan { rate, duration: end - @now, negligible: @negligible, rare: @rare, counts_held }, end)
}

fn Sweep.chances(self) -> List<(Size, Amount)> {
  @live.map(at => (@tallies.key_at(at).state, @tallies.value_at(at).chance))
}

fn Sweep.absorb(edit self, spread: Spread, duration: Amount) {
  // What has been dropped stays dropped, and misses the whole of each later stretch.
  claim @dropped.covers(old @dropped) and @dropped.covers(spread.dropped)
  claim not (@dropped.time < (old @dropped.chance) * duration)

  for at in @live { @tallies.value_at(at).chance = 0.0 }
  @live.clear()
  for (state, added) in spread.tallies {
    at = @tallies.position_or_insert(Place { state, kind: @kind }, Tally {})
    if added.chance > 0.0 { @live.push(at) }
    edit tally = @tallies.value_at(at)
    tally.chance = added.chance
    tally.time += added.time
  }

  @live.sort_by_int(at => at)
  @dropped.time += @dropped.chance * duration + spread.dropped.time
  @dropped.chance += spread.dropped.chance
  @fastest = spread.fastest
}

// A state's shares round the same way at every tick, so without this the total would drift
// steadily away from one.
fn Sweep.rescale(edit self) {
  var sum = ExactSum.new()
  sum.add(@dropped.chance)
  for at in @live { sum.add(@tallies.value_at(at).chance) }
  total = sum.value()
  if not total.is_near(1.0, greatest_drift) { panic("a stretch gained or lost probability") }

  prove total > 0.0, is_amount(@dropped.chance / total)
  @dropped.chance /= total
  for at in @live {
    edit tally = @tallies.value_at(at)
    prove is_amount(tally.chance / total)
    tally.chance /= total
  }
}
