// Tries schedules whose periods end with events.

import state_chances {
  Afterward, BadChance, BadStarts, Bounds, Limits, Outcome, Period, Schedule, ScheduledModel,
  Snapshot, Start, TooManySteps, Transition,
}
import ./periods { pins }

type Kind = usual
type Event = bell

fn bell_at(end: F64, afterward: Afterward = :start_over) -> Schedule<Kind, Event> {
  Schedule<Kind, Event>.new([Period { end, kind: :usual, event: :bell }], afterward)
}

fn chance_of(state: Int, snapshot: Snapshot<(Int, Kind)>) -> Bounds {
  snapshot.chance(((other, _)) => other == state)
}

fn pumps(down: Int, _kind: Kind) -> List<Transition<Int>> {
  [Transition { to: down + 1, rate: 0.0001 * F64(2 - down) }]
}

fn inspect(down: Int, _event: Event) -> List<Outcome<Int>> {
  if down == 0 { [] } else { [Outcome { to: 0, chance: 0.9 }] }
}

test "inspections mend the pumps, but don't undo an arrival" {
  var model = ScheduledModel.with_events(0, bell_at(730.0), pumps, inspect)
  snapshots = model.at([730.0, 731.0, 8760.0])
  for at, truth in [0.0049560431, 0.0004969230, 0.0065367878] {
    expect pins(chance_of(2, snapshots[at]), truth)
  }

  expect pins(snapshots[2].time_in(((down, _)) => down == 2), 23.6874298719)
  expect pins(model.first_arrival([8760.0], down => down == 2)[0].chance, 0.0675123239)
}

fn pumps_from(chances: [F64]) -> ScheduledModel<Int, Kind, Event> {
  starts = List.filled_by(chances.size, down => Start<Int> { state: down, chance: chances[down] })
  ScheduledModel.from_starts_with_events(starts, bell_at(730.0), pumps, inspect)
}

test "pumps may be down from the start" {
  var model = pumps_from([0.9801, 0.0198, 0.0001])
  snapshots = model.at([730.0, 731.0])
  for at, truth in [0.0063513214, 0.0006366088] {
    expect pins(chance_of(2, snapshots[at]), truth) and snapshots[at].meets_tolerance
  }

  arrivals = model.first_arrival([0.0, 8760.0], down => down == 2)
  for at, truth in [0.0001, 0.0689272158] {
    expect pins(arrivals[at].chance, truth) and arrivals[at].stopped.meets_tolerance
  }

  expect pumps_from([]) fails BadStarts.empty
}

fn still(_state: Int, _kind: Kind) -> List<Transition<Int>> { [] }

fn rotate(state: Int, _event: Event) -> List<Outcome<Int>> {
  [Outcome { to: (state + 1) % 3, chance: 1.0 }]
}

const surely = Bounds { low: 1.0, high: 1.0 }

test "all states move at once, and an answer for a period's end is from before its event" {
  var model = ScheduledModel.with_events(0, bell_at(1.0), still, rotate)
  for _ in 0..2 {
    for at, snapshot in model.at([0.0, 1.0, 1.5, 2.0, 1001.5]) {
      expect chance_of([0, 0, 1, 1, 2][at], snapshot) == surely
    }

    arrivals = model.first_arrival([2.0, 10.0], state => state == 2)
    expect pins(arrivals[0].chance, 0.0) and arrivals[1].chance == surely
    expect pins(arrivals[1].wait, 2.0)
    expect model.at([1e12], Limits { max_steps: 100_000 }) fails TooManySteps { max_steps: 100_000 }
  }
}

test "where the last kind is kept, its event happens once" {
  var model = ScheduledModel.with_events(0, bell_at(1.0, :keep_last_kind), still, rotate)
  expect chance_of(1, model.at([each(1.5, 2.5, 1e300)])[0]) == surely
}

test "a time that rounds to just after an end is still before its event" {
  var model = ScheduledModel.with_events(0, bell_at(0.7), still, rotate)
  expect 3.0 * 0.7 < 2.1 and chance_of(2, model.at([2.1])[0]) == surely
  expect chance_of(0, model.at([2.100000000001])[0]) == surely
}

fn rise(count: Int, _kind: Kind, most: Int) -> List<Transition<Int>> {
  if count > most { panic("an unexplored count was asked about") }
  [Transition { to: count + 1, rate: 1.0 }]
}

fn reset(count: Int, _event: Event, most: Int) -> List<Outcome<Int>> {
  if count > most { panic("an unexplored count was asked about") }
  [Outcome { to: 0, chance: 1.0 }]
}

test "an event brings nothing back from the remainder" {
  var model = ScheduledModel.with_events(0, bell_at(1.0), rise(_, _, 2), reset(_, _, 2))
  snapshot = model.at([2.5], Limits { max_states: 3 })[0]
  expect snapshot.explored_count == 3 and not snapshot.meets_tolerance
  expect snapshot.remainder.to_fixed(10) == "0.1663242327"
  expect chance_of(0, snapshot).low.to_fixed(10) == "0.5130312414"

  var roomy = ScheduledModel.with_events(0, bell_at(1.0), rise(_, _, 99), reset(_, _, 99))
  expect pins(chance_of(0, roomy.at([2.5])[0]), 0.6065306597)
}

test "a state that only an event leads to counts toward the limit" {
  var model = ScheduledModel.with_events(0, bell_at(1.0), still, rotate)
  snapshot = model.at([3.5], Limits { max_states: 2 })[0]
  expect snapshot.explored_count == 2 and snapshot.remainder == 1.0
  expect snapshot.remainder_time == 1.5
}

fn scatter(state: Int, _event: Event, chances: List<F64>) -> List<Outcome<Int>> {
  if state != 0 { panic("only the start is there when the event happens") }
  List.filled_by(chances.size, at => Outcome { to: at + 1, chance: chances[at] })
}

fn scattering(chances: List<F64>) -> ScheduledModel<Int, Kind, Event> {
  ScheduledModel.with_events(0, bell_at(1.0, :keep_last_kind), still, scatter(_, _, chances))
}

test "chances whose sum rounds to just over one leave nothing behind" {
  chances: List<F64> = [0.33, 0.56, 0.11]
  var model = scattering(chances)
  snapshot = model.at([2.0])[0]
  expect chance_of(0, snapshot) == Bounds { low: 0.0, high: 0.0 }
  for at, chance in chances { expect pins(chance_of(at + 1, snapshot), chance) }
}

test "a bad chance is only refused once its event happens, and that's named" {
  var model = scattering(each([0.7, 0.4, 0.0], [0.5, -0.1, 0.1]))
  for _ in 0..2 {
    expect chance_of(0, model.at([1.0])[0]) == surely
    expect model.at([2.0]) fails BadChance { .. }
    refusal = model.last_refused() else panic("a chance was refused")
    expect refusal.from == 0 and refusal.to == 2 and refusal.listed_for == :event(:bell)
  }
}

expect "{BadChance { chance: -0.1 }}"
  == "an event's chances have to be finite and 0 or more, but one is -0.1"

expect "{BadChance { chance: 0.4 }}"
  == "a state's chances in an event can't add up to over 1, but the chance 0.4 takes them over"
