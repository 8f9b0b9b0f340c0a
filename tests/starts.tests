// Tries models that start from several states.

import state_chances { BadStarts, Bounds, Limits, Model, Snapshot, Start, Transition }
import ./periods { pins }

fn queue(jobs: Int, arrival_rate: F64) -> List<Transition<Int>> {
  [
    Transition { to: jobs + 1, rate: arrival_rate },
    Transition { to: jobs - 1, rate: if jobs > 0 { 10.0 } else { 0.0 } },
  ]
}

fn starts_of(pairs: [(Int, F64)]) -> List<Start<Int>> {
  pairs.map(((state, chance)) => Start { state, chance })
}

fn queue_from(pairs: [(Int, F64)]) -> Model<Int> {
  Model.from_starts(starts_of(pairs), queue(_, 9.0))
}

const backlog = [(0, 0.5), (5, 0.3), (15, 0.2)]

fn is_over_20(jobs: Int) -> Bool { jobs > 20 }

fn chances_in(snapshot: Snapshot<Int>) -> List<(Int, F64)> {
  snapshot.visits.map(visit => (visit.state, F64(visit.chance)))
}

test "the queue starts from the backlog, however that's listed" {
  pairs: List<(Int, F64)> =
    each(copy backlog, [(0, 0.25), (5, 0.3), (7, 0.0), (15, 0.2), (0, 0.25)])
  var model = queue_from(pairs)
  [first, last] = model.at([0.0, 8.0]) else panic("there are two times")
  expect chances_in(first) == backlog[..] and chances_in(model.at([0.0])[0]) == backlog[..]
  expect first.remainder == 0.0 and last.meets_tolerance
  expect pins(last.chance(is_over_20), 0.0508275427)
  expect pins(last.time_in(jobs => jobs == 0), 1.0502329022)
  expect last.reward(jobs => F64(jobs)).counted.to_fixed(5) == "49.82467"

  arrival = model.first_arrival([8.0], is_over_20)[0]
  expect pins(arrival.chance, 0.1433990868) and pins(arrival.wait, 7.3715334638)
  expect arrival.stopped.meets_tolerance
}

test "a start that's a target is reached at time zero, with its chance" {
  var model = queue_from([(0, 0.75), (25, 0.25)])
  [first, last] = model.first_arrival([0.0, 8.0], is_over_20) else panic("there are two times")
  expect first.chance == Bounds { low: 0.25, high: 0.25 }
  expect pins(last.chance, 0.2954872841) and pins(last.wait, 5.8950146382)
  expect last.stopped.meets_tolerance
}

test "if every start is a target, nothing is explored" {
  var model = queue_from([(21, 0.75), (25, 0.25)])
  for arrival in model.first_arrival([0.0, 8.0], is_over_20) {
    expect arrival.chance == Bounds { low: 1.0, high: 1.0 } and arrival.wait.high == 0.0
    expect arrival.stopped.explored_count == 0
  }
}

test "a list of one state gives exactly the answers from that state" {
  var listed = queue_from([(0, 1.0)]), plain = Model<Int>.new(0, queue(_, 9.0))
  expect pins(listed.at([8.0])[0].chance(is_over_20), 0.0252841854)
  expect listed.at([8.0]) == plain.at([8.0])
  expect listed.first_arrival([0.0, 8.0], is_over_20) == plain.first_arrival([0.0, 8.0], is_over_20)
}

test "a list that makes no sense gives no model" {
  expect queue_from([]) fails BadStarts.empty
  expect queue_from([(0, 0.5), (1, 0.25)]) fails BadStarts.total(_)
  expect queue_from([(0, 1.25), (1, -0.25)]) fails BadStarts.chance(1, _)
}

test "chances whose total is nearly one add up to one at time zero" {
  chances = each([0.33, 0.56, 0.11], [0.3333333333333; 3])
  var model = queue_from(List.filled_by(3, at => (at, chances[at])))
  snapshot = model.at([0.0])[0]
  expect snapshot.visits.size == 3
    and snapshot.visits.sum(visit => visit.chance).is_near(1.0, 1e-15)
  for visit in snapshot.visits { expect visit.chance.is_near(chances[visit.state], 1e-13) }
}

test "a start that there's no room for is in the remainder from time zero" {
  var model = queue_from(backlog)
  snapshot = model.at([0.0], Limits { max_states: 2, max_steps: 1 })[0]
  expect chances_in(snapshot) == backlog[..2] and snapshot.remainder == 0.2
  expect snapshot.explored_count == 2 and not snapshot.meets_tolerance
}

fn queue_with_a_fast_state(jobs: Int) -> List<Transition<Int>> {
  if jobs < 0 { [Transition { to: -3 - jobs, rate: 1e18 }] } else { queue(jobs, 9.0) }
}

test "a fast start that's too unlikely to matter doesn't set the pace" {
  var model = Model.from_starts(starts_of([(-1, 1e-15), (0, 1.0)]), queue_with_a_fast_state)
  snapshot = model.at([8.0], Limits { max_steps: 4040 })[0]
  expect snapshot.meets_tolerance and pins(snapshot.chance(is_over_20), 0.0252841854)
  expect snapshot.chance(jobs => jobs < 0).high >= 1e-15
}

test "a rare start keeps its digits, given a tolerance that's smaller still" {
  rare = each(1e-12, 1e-100, 1e-250)
  var model = Model.from_starts(starts_of([(0, 1.0 - rare), (1, rare)]), queue(_, 0.0))
  snapshot = model.at([0.1], Limits { tolerance: rare * 1e-12 })[0]
  expect (snapshot.chance(jobs => jobs == 1).low / rare).is_near((-1.0).exp(), 1e-14)
}

test "earlier questions make no difference to an answer from several starts" {
  var fresh = queue_from(backlog), used = queue_from(backlog)
  _ = used.first_arrival([30.0], jobs => jobs == 0)
  limits = Limits { max_states: each(2, 12, 1000) }
  expect used.at([1.0], limits) == fresh.at([1.0], limits)
}
