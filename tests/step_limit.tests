// Tries limits on steps, on small generated chains.

import random
import state_chances {
  Afterward, Limits, Model, Outcome, Period, Schedule, ScheduledModel, Snapshot, Start,
  TooManySteps, TooStiff, Transition,
}

type State = Int where 0 <= it < 4
data Arrow { from: State, to: State, rate: F64 }

// A ring makes sure that there's somewhere to go, however few the arrows.
fn transitions(state: Int, arrows: List<Arrow>) -> List<Transition<Int>> {
  var found: List<Transition<Int>> = [Transition { to: (state + 1) % 4, rate: 1.0 }]
  for Arrow { from, to, rate } in arrows {
    if from == state and to != state { found.push(Transition { to, rate }) }
  }

  found
}

data Question { times: List<F64>, target: State?, max_states: Int }

// Returns none if the question runs out of steps.
fn ask(edit model: Model<Int>, question: Question, max_steps: Int?) -> List<Snapshot<Int>>? {
  Question { times, target, max_states } = question
  limits = Limits { max_states, max_steps }
  {
    if target is none { return model.at(times, limits) }
    model.first_arrival(times, state => state == target, limits).map(arrival => arrival.stopped)
  } catch TooManySteps { max_steps: named } {
    expect named == max_steps
    none
  }
}

// Finds the least limit that's enough, and checks each answer on the way.
fn least_enough(edit model: Model<Int>, question: Question, unlimited: List<Snapshot<Int>>) -> Int {
  var too_few = 0, enough = 1 << 20
  while enough - too_few > 1 {
    limit = min(2 * too_few + 64, (too_few + enough) / 2)
    if ask(edit model, question, limit) is some(snapshots) {
      expect snapshots == unlimited
      enough = limit
    } else {
      too_few = limit
    }
  }

  enough
}

type Small = Int where 0 <= it <= 8
type SmallArrows = List<(State, State, Small)> where it.size <= 12
type SmallTimes = List<Small> where it.size <= 3

test "a limit that's enough changes no answer, and one that isn't leaves no trace" (
  drawn_arrows: SmallArrows,
  drawn_times: SmallTimes,
  target: State?,
  spare_states: State,
) {
  arrows = drawn_arrows.map(((from, to, rate)) => Arrow { from, to, rate: F64(rate * rate) / 4.0 })
  question = Question {
    times: drawn_times.map(time => F64(time)),
    target,
    max_states: 1 + spare_states,
  }

  new_model = Model<Int>.new(0, transitions(_, arrows))
  var fresh = copy new_model, used = copy new_model
  unlimited = ask(edit fresh, question, none) else panic("there's no limit by default")
  needed = least_enough(edit used, question, unlimited)

  // Earlier questions make no difference to the steps that one needs.
  var model = copy new_model
  if needed > 1 { expect ask(edit model, question, needed - 1) is none }
  expect ask(edit model, question, needed) == unlimited
  expect ask(edit model, question, Int.max_value()) == unlimited

  // A list of one start takes the same steps.
  var listed = Model<Int>.from_starts([Start { state: 0, chance: 1.0 }], transitions(_, arrows))
  if needed > 1 { expect ask(edit listed, question, needed - 1) is none }
  expect ask(edit listed, question, needed) == unlimited

  // A step makes at most one jump.
  for snapshot in unlimited {
    jumps = snapshot.reward(state => {
      if state == target { 0.0 } else { transitions(state, arrows).sum(way => way.rate) }
    })

    expect jumps.counted <= F64(needed)
  }
}

type Exponent = Int where -1074 <= it <= 1015
type WildArrows = List<(State, State, Exponent)> where it.size <= 12

test "a question with a limit comes to an end, whatever its rates and its time" (
  drawn_arrows: WildArrows,
  time: Exponent,
  target: State?,
) {
  arrows = drawn_arrows.map(((from, to, exponent)) => Arrow { from, to, rate: 1.0.ldexp(exponent) })
  question = Question { times: [1.0.ldexp(time)], target, max_states: 4 }
  var model = Model<Int>.new(0, transitions(_, arrows)), fresh = copy model
  snapshots = ask(edit model, question, 30_000) catch TooStiff { .. } { return }
  if snapshots is not none { expect snapshots == ask(edit fresh, question, none) }
}

// A queue with side doors, which lead back to it or nowhere. The doors open from every length, or
// else only from a lobby that the model starts in and never comes back to.
data Shop { arrival_rate: F64, doors: List<F64>, return_rate: F64, has_lobby: Bool }

type Spot = lobby | queue(Int) | outside(Size)

fn shop_ways(spot: Spot, shop: Shop) -> List<Transition<Spot>> {
  doors = List.filled_by(shop.doors.size, at => {
    Transition<Spot> { to: :outside(at), rate: shop.doors[at] }
  })

  match spot {
    :lobby => doors + [Transition { to: :queue(0), rate: 10.0 }]
    :outside(_) => [Transition { to: :queue(0), rate: shop.return_rate }]
    :queue(jobs) => {
      ways: List<Transition<Spot>> = [
        Transition { to: :queue(jobs + 1), rate: shop.arrival_rate },
        Transition { to: :queue(jobs - 1), rate: if jobs > 0 { 10.0 } else { 0.0 } },
      ]

      if shop.has_lobby { ways } else { ways + doors }
    }
  }
}

fn draw_shop(edit rng: random.Rng) -> Shop {
  Shop {
    arrival_rate: 14.0 * rng.float(),
    doors: List.filled_by(rng.below(20), _ => 10.0.pow(-1.0 - 7.0 * rng.float())),
    return_rate: 5.0 * F64(rng.below(2)),
    has_lobby: rng.below(2) == 0,
  }
}

// The starts may be side by side or far apart, and their chances alike or far apart.
fn draw_starts(edit rng: random.Rng, shop: Shop, are_several: Bool) -> List<Start<Spot>> {
  if not are_several {
    return [Start { state: if shop.has_lobby { :lobby } else { :queue(0) }, chance: 1.0 }]
  }

  digits = F64(rng.below(12))
  reach = 1 + rng.below(200)
  weights = List.filled_by(2 + rng.below(30), _ => 10.0.pow(-digits * rng.float()))
  weights.map(weight => {
    state: Spot = if shop.has_lobby and rng.below(4) == 0 {
      :lobby
    } else {
      :queue(rng.below(reach))
    }

    Start { state, chance: weight / weights.sum() }
  })
}

// The most rounds are taken where the doors differ widely, and the state limit is tight.
test "the steps that README.md advises are enough" {
  has_several_starts = each(false, true)
  var rng = random.new(each(0..300))
  shop = draw_shop(edit rng)
  time = 1.0 + 15.0 * rng.float()
  jumps = (shop.arrival_rate + 10.0 + shop.doors.sum()) * time
  limits = Limits {
    max_states: if rng.below(3) == 0 { 1_000_000 } else { 10 + rng.below(200) },
    max_steps: (20.0 * jumps + 1000.0).to_int() else panic("the jumps are few"),
  }

  var model =
    Model<Spot>.from_starts(draw_starts(edit rng, shop, has_several_starts), shop_ways(_, shop))
  snapshot = model.at([time], limits)[0]
  expect snapshot.meets_tolerance or snapshot.explored_count == limits.max_states
}

// A kind sets the shop's speed, and a crowd draws others. So after each event that empties the
// queue, the clock is outrun again and again.
fn crowded_ways(spot: Spot, kind: Int, shop: Shop, speeds: List<F64>) -> List<Transition<Spot>> {
  jobs = if spot is :queue(length) { min(length, 40) } else { 0 }
  crowded = Shop { ..shop, arrival_rate: shop.arrival_rate * (1.0 + F64(jobs) / 10.0) }
  shop_ways(spot, crowded).map(way => Transition { to: way.to, rate: way.rate * speeds[kind] })
}

// An event is the most jobs that it leaves in the queue.
fn trim_queue(spot: Spot, most: Int) -> List<Outcome<Spot>> {
  :queue(jobs) = spot else return []
  [Outcome { to: :queue(min(jobs, most)), chance: 1.0 }]
}

test "the steps that README.md advises for a schedule are enough" {
  has_several_starts = each(false, true)
  var rng = random.new(each(0..200))
  shop = draw_shop(edit rng)
  var speeds = List<F64>(), periods = List<Period<Int, Int>>(), end = 0.0, jumps = 0.0
  for kind in 0..=rng.below(3) {
    length = 10.0.pow(0.3 - 2.0 * rng.float())
    end += length
    speeds.push(if rng.below(5) == 0 { 0.0 } else { 10.0.pow(0.5 - 2.0 * rng.float()) })
    periods.push(Period { end, kind, event: if rng.below(3) == 0 { none } else { rng.below(5) } })
    jumps += (5.0 * shop.arrival_rate + 10.0 + shop.doors.sum()) * speeds[kind] * length
  }

  laps = 1 + rng.below(6)
  advised = F64(laps) * (100.0 * jumps + 5000.0 * F64(periods.size)) + 1000.0
  limits = Limits {
    max_states: if rng.below(3) == 0 { 1_000_000 } else { 10 + rng.below(200) },
    max_steps: advised.to_int() else panic("the jumps are few"),
  }

  var model = ScheduledModel<Spot, Int, Int>.from_starts_with_events(
    draw_starts(edit rng, shop, has_several_starts),
    Schedule.new(periods, :start_over),
    crowded_ways(_, _, shop, speeds),
    trim_queue,
  )

  snapshot = model.at([F64(laps) * end], limits)[0]
  expect snapshot.meets_tolerance or snapshot.explored_count == limits.max_states
}

// A kind is the exponent of its rate.
fn wild_ring(state: Int, exponent: Int) -> List<Transition<Int>> {
  [Transition { to: (state + 1) % 4, rate: 1.0.ldexp(exponent) }]
}

fn turn_back(state: Int, _event: Bool) -> List<Outcome<Int>> {
  [Outcome { to: (state + 3) % 4, chance: 0.5 }]
}

type WildPeriods = List<(Exponent, Exponent, Bool?)> where 1 <= it.size <= 4

test "a question with a limit comes to an end, whatever its schedule" (
  drawn: WildPeriods,
  afterward: Afterward,
  exponent: Exponent,
) {
  var periods =
    drawn.map(((end, kind, event)) => Period<Int, Bool> { end: 1.0.ldexp(end), kind, event })
  periods.sort_by(period => period.end)
  periods.dedup_by(period => period.end)
  schedule = Schedule.new(periods, afterward)
  var model = ScheduledModel<Int, Int, Bool>.with_events(0, schedule, wild_ring, turn_back)
  time = each(1.0.ldexp(exponent), 2.5 * periods[periods.size - 1].end, F64.max_value())
  snapshot = (model.at([time], Limits { max_steps: 10_000 })[0] catch TooStiff { .. } {
    return
  }) catch TooManySteps { .. } {
    return
  }

  expect snapshot.meets_tolerance
  expect (snapshot.visits.sum(visit => visit.chance) + snapshot.remainder).is_near(1.0, 1e-15)
  expect snapshot.time_in(_ => true).high.is_near(time, time * 1e-12 + 1e-300)
}
