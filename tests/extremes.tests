// Tries rates and times from all over the range of an F64.

import state_chances { BadReward, Limits, Model, Transition }

type State = Int where 0 <= it < 4
type Exponent = Int where -1074 <= it <= 1015
data Arrow { from: State, to: State, exponent: Exponent }

fn transitions(state: Int, arrows: [Arrow]) -> List<Transition<Int>> {
  arrows
    .filter(arrow => arrow.from == state)
    .map(arrow => Transition<Int> { to: arrow.to, rate: 1.0.ldexp(arrow.exponent) })
}

test "no rates make a chance negative, or lose any of the total" (arrows: List<Arrow>, ticks: u8) {
  // The work grows with the fastest rate times the time, so the time is chosen to suit it.
  fastest = 1.0.ldexp(arrows.map(arrow => arrow.exponent).max() else 0)
  time = min(F64(ticks) / fastest, F64.max_value())
  var model = Model<Int>.new(0, transitions(_, arrows))
  snapshot = model.at([time], Limits { tolerance: each(1e-6, 1e-250) })[0]

  expect snapshot.meets_tolerance and snapshot.remainder >= 0.0
  expect snapshot.visits.all(visit => visit.chance >= 0.0 and 0.0 <= visit.time <= F64.max_value())
  expect (snapshot.visits.sum(visit => visit.chance) + snapshot.remainder).is_near(1.0, 1e-15)
  expect snapshot.time_in(_ => true).low.is_near(time - snapshot.remainder_time, time * 1e-12)
}

fn leave(state: Int, rate: F64) -> List<Transition<Int>> {
  if state == 0 { [Transition { to: 1, rate }] } else { [] }
}

test "the greatest time doesn't overflow" {
  var model = Model<Int>.new(0, leave(_, 1.0.ldexp(each(-1074..=-900)) * each(1.0, 1.3, 1.7)))
  for snapshot in model.at([F64.max_value(), F64.max_value() * each(1.0, 0.3)]) {
    expect snapshot.visits.all(visit => visit.time.is_finite())
    expect snapshot.reward(_ => 0.0).counted == 0.0
  }
}

// States 0 and 1 swap quickly, and each leaks slowly into state 2.
fn stiff(state: Int) -> List<Transition<Int>> {
  if state == 2 { return [] }
  [Transition { to: 1 - state, rate: 1000.0 }, Transition { to: 2, rate: 0.003 }]
}

test "rounding stays below 1e-16 for each step of a stiff model" {
  var model = Model<Int>.new(0, stiff)
  chance = model.at([300.0])[0].chance(state => state == 2)
  expect chance.low.is_near(1.0 - (-0.9).exp(), 300.0 * 1000.0 * 1e-16)
}

// The time up to the first stop and the time after it are rounded, and add up to too much.
test "a stop on the way to the greatest time doesn't overflow it" {
  var model = Model<Int>.new(0, leave(_, 0.0))
  snapshot = model.at([1.5.ldexp(971), F64.max_value()])[1]
  expect snapshot.visits[0].time == F64.max_value()
  expect snapshot.reward(_ => 0.0).counted == 0.0
}

test "a reward that's beyond an F64 is refused, and one that's just within is counted" {
  var model = Model<Int>.new(0, leave(_, 0.01))
  [early, late] = model.at([1.0, 100.0]) else panic("there are two times")
  expect late.reward(state => if state == 0 { 1e308 } else { -1e308 }) fails BadReward {
    position: 0,
    ..,
  }

  expect early.reward(_ => -1e308).counted.is_near(-1e308, 1e295)
}

test "no reward is a NaN, or has the wrong sign" (gain: Exponent, cost: Exponent, time: Exponent) {
  var model = Model<Int>.new(0, leave(_, 1.0))
  snapshot = model.at([1.0.ldexp(time)])[0]
  rates = [1.0.ldexp(gain), -(1.0.ldexp(cost))]
  reward = snapshot.reward(state => rates[state]) catch BadReward { position, .. } {
    expect snapshot.visits[position].time * rates[position].abs() > F64.max_value()
    return
  }

  expect not reward.counted.is_nan()
  expect snapshot.reward(state => max(rates[state], 0.0)).counted >= 0.0
}
