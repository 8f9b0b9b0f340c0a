// Checks the rounding in models where a state has a great many ways in or out. Every state but -1
// ends there at the same rate, so the chance of having ended is known whatever else the model does.

import math { exact_sum }
import state_chances { Limits, Model, Snapshot, Transition }

const time = 200.0
const ending_rate = 1.0 / 256.0
const ended = -1

// `count` transitions out of state 0, each with this rate. They lead to one state, or to a state
// each, and those lead back to state 0.
data Fan { count: Int, rate: F64, is_to_one_state: Bool, rate_back: F64 = 1.0 }

const states_per_fan = 1_000_000

fn transitions(state: Int, fans: List<Fan>) -> List<Transition<Int>> {
  if state == ended { return [] }
  var found: List<Transition<Int>> = [Transition { to: ended, rate: ending_rate }]
  if state > 0 {
    return found + [Transition { to: 0, rate: fans[(state - 1) / states_per_fan].rate_back }]
  }

  for at, fan in fans {
    for way in 0..fan.count {
      to = 1 + at * states_per_fan + if fan.is_to_one_state { 0 } else { way }
      found.push(Transition { to, rate: fan.rate })
    }
  }

  found
}

fn ask(fans: List<Fan>, max_states: Int) -> Snapshot<Int> {
  var model = Model<Int>.new(0, transitions(_, fans))
  model.at([time], Limits { tolerance: 1e-20, max_states })[0]
}

// Allows 1e-15 for each jump of the fastest state. No state is left faster than this rate.
fn check_rounding(fans: List<Fan>, fastest: F64) {
  chance = ask(fans, Int.max_value()).chance(state => state == ended)
  truth = 1.0 - (-ending_rate * time).exp()
  rounding = 1e-15 * fastest * time
  expect chance.low - rounding <= truth <= chance.high + rounding
}

fn check_total(fans: List<Fan>, max_states: Int) {
  Snapshot { visits, remainder, remainder_time, .. } = ask(fans, max_states)
  expect exact_sum(visits.map(visit => visit.chance) + [remainder]).is_near(1.0, 4e-15)
  expect exact_sum(visits.map(visit => visit.time) + [remainder_time]).is_near(time, 4e-15 * time)
}

const main_way = Fan { count: 1, rate: 1.0, is_to_one_state: true }

test "many rare ways out of a state make no probability" {
  check_rounding([main_way, Fan { count: 3000, rate: 1e-16, is_to_one_state: true }], 1.0)
}

// These rates add up with no rounding, so it's only the flows that could be lost.
test "many rare ways into a state lose no probability" {
  rare = Fan { count: 10_000, rate: F64.epsilon(), is_to_one_state: false, rate_back: 0.001 }
  check_rounding([main_way, rare], 1.0)
}

test "a remainder with many parts still makes the total one" {
  check_total([Fan { count: 8192, rate: 1.0 / 8192.0, is_to_one_state: false }], 1)
}

type Count = Int where 1 <= it <= 2000
type Halvings = Int where 0 <= it <= 63
type FewHalvings = Int where 0 <= it <= 11

// A fan whose rates add up to at most two, and may be far too small to change a sum of that size.
data DrawnFan {
  count: Count,
  halvings: Halvings,
  is_to_one_state: Bool,
  back_halvings: FewHalvings,
}

type DrawnFans = List<DrawnFan> where it.size <= 3

fn DrawnFan.fan(self) -> Fan {
  Fan {
    count: @count,
    rate: 1.9.ldexp(-@halvings) / F64(@count),
    is_to_one_state: @is_to_one_state,
    rate_back: 1.0.ldexp(-@back_halvings),
  }
}

test "rounding doesn't grow with the number of ways in or out" (drawn: DrawnFans, limit: Count) {
  fans = [main_way] + drawn.map(fan => fan.fan())
  check_rounding(fans, fans.sum(fan => F64(fan.count) * fan.rate))
  check_total(fans, limit)
}
