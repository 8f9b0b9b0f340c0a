import sim
import tasks
import ./graph { Edge, Row }

// State n leaves for state n + 1 at the nth rate, and the state after those has no way out.
fn line(rates: [Amount], state: Size) -> Verdict {
  rate = rates.get(state) else return :open(Row {})
  :open(Row { edges: [Edge { to: state + 1, rate }], exit_rate: rate })
}

fn flip(state: Size) -> Verdict {
  rate = if state == 0 { 0.1 } else { 0.7 }
  :open(Row { edges: [Edge { to: 1 - state, rate }], exit_rate: rate })
}

fn Sweep.run_to(edit self, stop: Amount, judge: fn(Size, Amount) -> Verdict) {
  var budget = Budget.new(none)
  @advance_to(stop, edit budget, judge)
}

test "many stretches keep the total at one, and add up their times" {
  var sweep = Sweep.new(1e-30)
  sweep.run_to(200_000.0, (state, _) => flip(state))
  expect (sweep.tallies[0].chance + sweep.tallies[1].chance).is_near(1.0, 3e-16)
  expect sweep.tallies[1].chance.is_near(0.125, 1e-14)
  expect sweep.tallies[1].time.is_near(0.125 * (200_000.0 - 1.0 / 0.8), 1e-7)
}

test "stopping on the way doesn't change the answer" {
  var sweep = Sweep.new(1e-30)
  for stop in [0.0, 0.25, 0.25, 1.0] { sweep.run_to(stop, (state, _) => line([1.0, 20.0], state)) }

  expect sweep.tallies[1].chance.is_near(((-1.0).exp() - (-20.0).exp()) / 19.0, 1e-15)
}

test "a fast start doesn't slow down what follows, even far in the future" {
  var sweep = Sweep.new(1e-30)
  sweep.run_to(1000.0, (state, _) => line([1e15, 0.001], state))
  expect sweep.tallies[1].chance.is_near((-1.0).exp(), 1e-13)

  sweep.run_to(1e300, (state, _) => line([1e15, 0.001], state))
  expect sweep.tallies[2].chance == 1.0
  expect sweep.tallies[1].time.is_near(1000.0, 1e-9)
}

test "the greatest and the least rates work" {
  rate = each(F64.max_value(), 1e-308)
  var sweep = Sweep.new(1e-30)
  sweep.run_to(1.0 / rate, (state, _) => line([rate], state))
  expect sweep.tallies[0].chance.is_near((-1.0).exp(), 1e-14)
}

test "a rate that the time's precision can't follow is refused" {
  var sweep = Sweep.new(1e-30)
  sweep.now = 1e6
  expect sweep.run_to(2e6, (state, _) => line([1.0, 1e300], state)) fails TooStiff { .. }
  sweep.run_to(2e6, (state, _) => line([1.0, 1e300], state)) catch TooStiff { time, rate } {
    expect time == 1e6 and rate == 1e300
  }
}

test "mass that one stretch drops misses the time of every later one" {
  var sweep = Sweep.new(1e-3)
  for stop in 1..=20 {
    sweep.run_to(F64(stop), (state, _) => line([1.0, 1.0, 1.0], state))
  }

  expect sweep.dropped.chance > 1e-3
  expect (sweep.tallies.values().sum(tally => tally.time) + sweep.dropped.time).is_near(20.0, 1e-12)
}

test "a high rate late in the day is followed, if the time's precision allows" {
  var sweep = Sweep.new(1e-30)
  sweep.now = 1e6
  sweep.run_to(2e6, (state, _) => line([1e12], state))
  expect sweep.tallies[1].chance == 1.0
}

test "chances that no longer add up to one aren't rescaled as if that were rounding" {
  var sweep = Sweep.new(1e-30)
  sweep.dropped.chance = 2e-6
  sim.allow_panics(1)
  expect tasks.isolated(() => {
    var drifted = copy sweep
    drifted.rescale()
  }) fails tasks.StopReport { .. }
}
