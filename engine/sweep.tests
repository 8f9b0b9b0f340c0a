import sim
import tasks
import ./graph { Edge, Row }
import ./timetable { Span }

// State n leaves for state n + 1 at the nth rate, and the state after those has no way out.
fn line(rates: [Amount], state: Size) -> Verdict {
  rate = rates.get(state) else return :open(Row {})
  :open(Row { edges: [Edge { to: state + 1, rate }], exit_rate: rate })
}

fn flip(state: Size) -> Verdict {
  rate = if state == 0 { 0.1 } else { 0.7 }
  :open(Row { edges: [Edge { to: 1 - state, rate }], exit_rate: rate })
}

fn Sweep.run_to(edit self, stop: Amount, judge: fn(Size, Amount) -> Verdict) {
  var budget = Budget.new(none)
  steady = Timetable.steady()
  @advance_to(steady.locate(stop), steady, edit budget, (state, _, chance) => judge(state, chance))
}

fn Sweep.tally(self, state: Size, kind: Size = 0) -> Tally { @tallies[Place { state, kind }] }

test "many stretches keep the total at one, and add up their times" {
  var sweep = Sweep.new([1.0], 1e-30)
  sweep.run_to(200_000.0, (state, _) => flip(state))
  expect (sweep.tally(0).chance + sweep.tally(1).chance).is_near(1.0, 3e-16)
  expect sweep.tally(1).chance.is_near(0.125, 1e-14)
  expect sweep.tally(1).time.is_near(0.125 * (200_000.0 - 1.0 / 0.8), 1e-7)
}

test "stopping on the way doesn't change the answer" {
  var sweep = Sweep.new([1.0], 1e-30)
  for stop in [0.0, 0.25, 0.25, 1.0] { sweep.run_to(stop, (state, _) => line([1.0, 20.0], state)) }

  expect sweep.tally(1).chance.is_near(((-1.0).exp() - (-20.0).exp()) / 19.0, 1e-15)
}

test "a fast start doesn't slow down what follows, even far in the future" {
  var sweep = Sweep.new([1.0], 1e-30)
  sweep.run_to(1000.0, (state, _) => line([1e15, 0.001], state))
  expect sweep.tally(1).chance.is_near((-1.0).exp(), 1e-13)

  sweep.run_to(1e300, (state, _) => line([1e15, 0.001], state))
  expect sweep.tally(2).chance == 1.0
  expect sweep.tally(1).time.is_near(1000.0, 1e-9)
}

test "the greatest and the least rates work" {
  rate = each(F64.max_value(), 1e-308)
  var sweep = Sweep.new([1.0], 1e-30)
  sweep.run_to(1.0 / rate, (state, _) => line([rate], state))
  expect sweep.tally(0).chance.is_near((-1.0).exp(), 1e-14)
}

test "a rate that the time's precision can't follow is refused" {
  var sweep = Sweep.new([1.0], 1e-30)
  sweep.now = 1e6
  expect sweep.run_to(2e6, (state, _) => line([1.0, 1e300], state)) fails TooStiff { .. }
  sweep.run_to(2e6, (state, _) => line([1.0, 1e300], state)) catch TooStiff { time, rate } {
    expect time == 1e6 and rate == 1e300
  }
}

test "mass that one stretch drops misses the time of every later one" {
  var sweep = Sweep.new([1.0], 1e-3)
  for stop in 1..=20 {
    sweep.run_to(F64(stop), (state, _) => line([1.0, 1.0, 1.0], state))
  }

  expect sweep.dropped.chance > 1e-3
  expect (sweep.tallies.values().sum(tally => tally.time) + sweep.dropped.time).is_near(20.0, 1e-12)
}

test "a high rate late in the day is followed, if the time's precision allows" {
  var sweep = Sweep.new([1.0], 1e-30)
  sweep.now = 1e6
  sweep.run_to(2e6, (state, _) => line([1e12], state))
  expect sweep.tally(1).chance == 1.0
}

test "chances that no longer add up to one aren't rescaled as if that were rounding" {
  var sweep = Sweep.new([1.0], 1e-30)
  sweep.dropped.chance = 2e-6
  sim.allow_panics(1)
  expect tasks.isolated(() => {
    var drifted = copy sweep
    drifted.rescale()
  }) fails tasks.StopReport { .. }
}

// A period of kind 0 and then one of kind 1, over and over.
fn alternating(first: Amount, second: Amount) -> Timetable {
  spans = [
    Span { start: 0.0, length: first, kind: 0 },
    Span { start: first, length: second, kind: 1 },
  ]
  Timetable.new(copy spans, first + second)
}

// State 0 is left at the rate for the period's kind.
fn Sweep.drain(edit self, stop: Amount, periods: Timetable, rates: [Amount], max_steps: Int) {
  var budget = Budget.new(max_steps)
  @advance_to(periods.locate(stop), periods, edit budget, (state, cause, _) => {
    line([rates[if cause == :kind(0) { 0 } else { 1 }]], state)
  })
}

test "each kind has its own times, and only the present kind has the chances" {
  var sweep = Sweep.new([1.0], 1e-30)
  for stop in [1.0, 3.0, 3.5] { sweep.drain(stop, alternating(1.0, 2.0), [0.0, 0.5], 1000) }

  left = (-1.0).exp()
  expect sweep.tally(0).chance.is_near(left, 1e-15) and sweep.tally(0, 1).chance == 0.0
  expect sweep.tally(0).time.is_near(1.0 + 0.5 * left, 1e-15)
  expect sweep.tally(0, 1).time.is_near(2.0 * (1.0 - left), 1e-15)
}

test "a short period keeps its length late in the day, and doesn't set the next one's pace" {
  var sweep = Sweep.new([1.0], 1e-30)
  sweep.drain(1e10, alternating(1e-5, 1e9), [1e4, 0.0], 300)
  expect sweep.tally(0, 1).chance.is_near((-1.0).exp(), 1e-14)
}

test "a rate is too stiff for the time since zero, even as its period begins" {
  var sweep = Sweep.new([1.0], 1e-30)
  expect sweep.drain(2e6, alternating(1e6, 1e6), [0.0, 1e300], 100) fails TooStiff { .. }
}

test "an event happens once, as its period is left" {
  periods = Timetable.new([Span { start: 0.0, length: 2.0, kind: 0, event: 0 }], 2.0)
  var sweep = Sweep.new([1.0], 1e-30), budget = Budget.new(none)
  for (stop, count) in [(2.0, 0), (2.0, 0), (2.5, 1), (4.0, 1), (9.0, 4)] {
    sweep.advance_to(periods.locate(stop), periods, edit budget, (state, cause, _) => {
      line(List.filled(if cause is :event(_) { 9 } else { 0 }, 1.0), state)
    })

    expect sweep.tally(count).chance == 1.0
  }

  expect sweep.tallies.map((_, tally) => tally.time) == [2.0, 2.0, 2.0, 2.0, 1.0]
}
