import sim
import tasks
import ./graph { Edge }

fn only_to(state: Size, rate: Amount) -> Verdict {
  :open(Row { edges: [Edge { to: state, rate }], exit_rate: rate })
}

fn advance_from_zero(plan: Plan, judge: fn(Size, Amount) -> Verdict) -> Outcome {
  var budget = Budget.new(none)
  advance([(0, 1.0)], plan, edit budget, judge)
}

fn spread_from_zero(plan: Plan, judge: fn(Size, Amount) -> Verdict) -> Spread {
  :finished(spread) = advance_from_zero(plan, judge) else panic("the clock is fast enough")
  spread
}

test "a machine that breaks and is repaired follows its formula, at any clock rate" {
  plan = Plan { rate: each(3.0, 3.5, 900.0), duration: 0.7, negligible: 1e-30 }
  spread =
    spread_from_zero(plan, (state, _) => if state == 0 { only_to(1, 1.0) } else { only_to(0, 3.0) })
  down = spread.tallies[1].1
  settled = 1.0 - (-4.0 * 0.7).exp()
  expect down.chance.is_near(settled / 4.0, 1e-13)
  expect down.time.is_near(0.7 / 4.0 - settled / 16.0, 1e-13)
  expect spread.fastest == 3.0
}

test "a state that's faster than the clock stops the stretch" {
  plan = Plan { rate: 2.0, duration: 1.0, negligible: 1e-30 }
  outcome = advance_from_zero(plan, (state, _) => only_to(state + 1, F64(state + 1)))
  expect outcome == :outrun_by(3.0)
}

test "a closed state keeps what flows in, and is asked about again only when it's due" {
  var asked = List<F64>()
  spread = spread_from_zero(
    Plan { rate: 50.0, duration: 1.0, negligible: 1e-30 },
    (state, chance) => {
      if state == 0 { return only_to(1, 1.0) }
      asked.push(chance)
      :closed_until(if chance < 0.3 { 0.3 } else { 0.7 })
    },
  )

  expect spread.tallies[1].1.chance.is_near(1.0 - (-1.0).exp(), 1e-13)
  expect asked.size == 2 and 0.3 <= asked[1] < 0.32
}

test "mass and time that are dropped are accounted for" {
  plan = Plan { rate: 2.0, duration: 20.0, negligible: 1e-3 }
  spread = spread_from_zero(plan, (state, _) => only_to(state + 1, 1.0))
  expect spread.dropped.chance > 1e-3
  chance = spread.tallies.sum(((_, tally)) => tally.chance) + spread.dropped.chance
  time = spread.tallies.sum(((_, tally)) => tally.time) + spread.dropped.time
  expect chance.is_near(1.0, 1e-14) and time.is_near(20.0, 1e-12)
}

test "mass that's dropped doesn't also go on to a state with many ways in" {
  plan = Plan { rate: 2.0, duration: 20.0, negligible: 1e-3 }
  spread = spread_from_zero(plan, (state, _) => {
    :open(Row { edges: List.filled(64, Edge { to: state + 1, rate: 1.0 / 64.0 }), exit_rate: 1.0 })
  })

  expect spread.dropped.chance > 1e-3
  expect (spread.tallies.sum(((_, tally)) => tally.chance) + spread.dropped.chance).is_near(
    1.0,
    1e-14,
  )
}

test "a state that has emptied no longer sets the pace" {
  plan = Plan { rate: 1000.0, duration: 1.0, negligible: 1e-30 }
  spread = spread_from_zero(plan, (state, _) => match state {
    0 => only_to(1, 900.0)
    1 => only_to(2, 0.5)
    else => :open(Row {})
  })

  expect spread.fastest == 0.5
}

test "a stretch that loses mass isn't rescaled as if that were rounding" {
  leaky = Row { edges: [Edge { to: 1, rate: 1.0 }], exit_rate: 1.0001 }
  plan = Plan { rate: 2.0, duration: 1.0, negligible: 1e-30 }
  sim.allow_panics(1)
  expect tasks.isolated(() => {
    advance_from_zero(plan, (state, _) => :open(if state == 0 { leaky } else { Row {} }))
  }) fails tasks.StopReport { .. }
}

test "the times add up, however the masses round" {
  plan = Plan { rate: 1.1, duration: 3000.0, negligible: 1e-30 }
  spread = spread_from_zero(plan, (state, _) => {
    :open(Row { edges: List.filled(100, Edge { to: 1 - state, rate: 0.01 }), exit_rate: 1.0 })
  })

  expect spread.tallies.sum(((_, tally)) => tally.time).is_near(3000.0, 2e-12)
}

test "a stretch that's outrun pays for the steps that it took, and not for those that it planned" {
  plan = Plan { rate: 2.0, duration: 1000.0, negligible: 1e-30 }
  var budget = Budget.new(2)
  outcome = advance([(0, 1.0)], plan, edit budget, (state, _) => only_to(state + 1, F64(state + 1)))
  expect outcome == :outrun_by(3.0)
  expect budget.spend() fails TooManySteps { max_steps: 2 }
}

test "rare counts of ticks take no steps, and their chance is accounted for" {
  plan = Plan { rate: 1.0, duration: 100.0, negligible: 1e-30, rare: 1e-12 }
  var budget = Budget.new(190)
  outcome = advance([(0, 1.0)], plan, edit budget, (state, _) => only_to(1 - state, 1.0))
  :finished(spread) = outcome else panic("the clock is fast enough")
  expect 1e-15 < spread.dropped.chance < 1e-12
  expect (spread.tallies.sum(((_, tally)) => tally.chance) + spread.dropped.chance).is_near(
    1.0,
    1e-14,
  )
}

fn jump_from(chances: [(Size, Amount)], judge: fn(Size) -> Verdict) -> Spread {
  var budget = Budget.new(1)
  jump(chances, 1e-30, edit budget, (state, _) => judge(state))
}

test "an event moves each open state once, and only asks about those that hold probability" {
  var asked = List<Size>()
  spread = jump_from([(0, 0.5), (1, 0.25), (5, 0.25), (7, 1e-40)], state => {
    asked.push(state)
    if state == 5 {
      :closed_until(1.0)
    } else {
      only_to(state + 1, if state == 0 { 1.0 } else { 0.5 })
    }
  })

  expect spread.tallies.map(((state, tally)) => (state, tally.chance))
    == [(1, 0.625), (5, 0.25), (2, 0.125)]
  expect spread.dropped == Tally { chance: 1e-40 } and asked.sorted() == [0, 1, 5]
}

test "an event that gathers many small chances loses none of them" {
  chances = List.filled_by(100_001, at => (Size(at), Amount(if at == 0 { 0.5 } else { 1e-17 })))
  expect jump_from(chances, _ => only_to(0, 1.0)).tallies[0].1.chance.is_near(0.5 + 1e-12, 1e-15)
}

test "a closed state that passes its bar unseen is overdue, unless what it held gives it away" {
  plan = Plan { rate: 1.0, duration: 0.1, negligible: 1e-30, counts_held: each(false, true) }
  var budget = Budget.new(none)
  outcome = advance([(0, 0.5), (1, 0.5)], plan, edit budget, (state, chance) => {
    if state == 0 { return only_to(1, 1.0) }
    if chance < 0.53 { :closed_until(0.53) } else { :open(Row {}) }
  })

  :finished(spread) = outcome else panic("the clock is fast enough")
  expect spread.overdue.size == if plan.counts_held { 0 } else { 1 }
}
