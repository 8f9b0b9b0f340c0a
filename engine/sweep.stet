// Follows the distribution from time zero, a stretch at a time. Each stretch's clock is only as
// fast as the states that hold probability then, so a fast state costs nothing once it has emptied.

import math { ExactSum }
import ./amounts { Amount, Tally, greatest_drift, is_amount }
import ./graph
import ./steps { Budget, TooManySteps }
import ./stretch { Plan, Spread, Verdict }

// A longer stretch spends less of its work on the Poisson tail, but loses more if it's outrun.
const ticks_per_stretch = 4096.0

// The clock runs this much faster than it has to, so that rising rates seldom outrun it.
const headroom = 1.125

// By `time`, the model has a rate that's so high that a stretch at that rate would be lost in the
// rounding of the time.
pub data TooStiff { time: F64, rate: F64 }

pub TooStiff is Shown {
  fn text(self) -> Text { "the rate {@rate} is too high to follow at the time {@time}" }
}

pub type Sweep {
  negligible: Amount,
  rare: Amount,
  now: Amount = 0.0,
  // The exit rate that the next stretch's clock has to keep up with.
  fastest: Amount = 0.0,
  // A tally for each state that has been reached, whether or not it was opened.
  pub readonly tallies: Map<Size, Tally>,
  pub readonly dropped: Tally = Tally {},
}

// `negligible` and `rare` go into each stretch's plan.
pub fn Sweep.new(negligible: Amount, rare: Amount = 0.0) -> Sweep {
  Sweep { negligible, rare, tallies: Map.of_pairs([(graph.start, Tally { chance: 1.0 })]) }
}

// Moves on to a later time. `judge` says which states are open, as it does for a stretch.
pub fn Sweep.advance_to<E>(
  edit self,
  stop: Amount,
  edit budget: Budget,
  judge: fn(Size, Amount) -> Verdict fails E,
) fails E | TooStiff | TooManySteps {
  while @now < stop {
    invariant budget.has_paid_since(old budget)

    (plan, end) = @next_stretch(stop)
    match stretch.advance(@chances(), plan, edit budget, judge) {
      :outrun_by(exit_rate) => @fastest = exit_rate
      :finished(spread) => {
        @absorb(spread, plan.duration)
        @rescale()
        @now = end
      }
    }
  }
}

// Returns the next stretch's plan, and the time when it ends.
fn Sweep.next_stretch(self, stop: Amount) -> (Plan, Amount) fails TooStiff {
  rate = min(@fastest * headroom, F64.max_value())
  end = if rate == 0.0 { stop } else { min(@now + ticks_per_stretch / rate, stop) }
  if end <= @now { fail TooStiff { time: @now, rate: @fastest } }

  prove is_amount(rate), is_amount(end - @now)
  (Plan { rate, duration: end - @now, negligible: @negligible, rare: @rare }, end)
}

fn Sweep.chances(self) -> List<(Size, Amount)> {
  @tallies.filter_map((state, tally) => if tally.chance > 0.0 {
    (state, tally.chance)
  } else {
    none
  })
}

fn Sweep.absorb(edit self, spread: Spread, duration: Amount) {
  // What has been dropped stays dropped, and misses the whole of each later stretch.
  claim @dropped.covers(old @dropped) and @dropped.covers(spread.dropped)
  claim not (@dropped.time < (old @dropped.chance) * duration)

  for (state, added) in spread.tallies {
    edit tally = @tallies.get_or_insert(state, Tally {})
    tally.chance = added.chance
    tally.time += added.time
  }

  @dropped.time += @dropped.chance * duration + spread.dropped.time
  @dropped.chance += spread.dropped.chance
  @fastest = spread.fastest
}

// A state's shares round the same way at every tick, so without this the total would drift
// steadily away from one.
fn Sweep.rescale(edit self) {
  var sum = ExactSum.new()
  sum.add(@dropped.chance)
  for _, tally in @tallies { sum.add(tally.chance) }
  total = sum.value()
  if not total.is_near(1.0, greatest_drift) { panic("a stretch gained or lost probability") }

  prove total > 0.0, is_amount(@dropped.chance / total)
  @dropped.chance /= total
  for _, edit tally in @tallies {
    prove is_amount(tally.chance / total)
    tally.chance /= total
  }
}
