type Machine = up | down

fn machine(state: Machine) -> List<Transition<Machine>> {
  match state {
    :up => [Transition { to: :down, rate: 1.0 }]
    :down => [Transition { to: :up, rate: 3.0 }]
  }
}

// Customers arrive at a steady rate, and each has a server of their own.
fn crowd(size: Int, arrival_rate: F64) -> List<Transition<Int>> {
  [Transition { to: size + 1, rate: arrival_rate }, Transition { to: size - 1, rate: F64(size) }]
}

fn counter(count: Int, rate: F64) -> List<Transition<Int>> { [Transition { to: count + 1, rate }] }

fn poisson_chance(mean: F64, count: Int) -> F64 {
  (F64(count) * mean.ln() - mean - F64(count + 1).ln_gamma()).exp()
}

fn Bounds.holds(self, truth: F64) -> Bool { @low - 1e-12 <= truth <= @high + 1e-12 }

fn Bounds.pins(self, truth: F64) -> Bool { @holds(truth) and @high - @low <= 1e-8 }

test "snapshots come in the order of their times, even unsorted or repeated" {
  var model = Model<Machine>.new(:up, machine)
  times = [2.0, 0.0, 0.1, 2.0, 1000.0]
  snapshots = model.at(times)
  expect snapshots.map(snapshot => snapshot.time) == times[..]
  for snapshot in snapshots {
    expect snapshot.chance(state => state == :down).pins((1.0 - (-4.0 * snapshot.time).exp()) / 4.0)
  }

  expect model.at([]).is_empty()
}

test "at time zero, the model is surely at its start" {
  var model = Model<Machine>.new(:down, machine)
  snapshot = model.at([0.0])[0]
  expect snapshot.visits.map(visit => (visit.state, visit.chance)) == [(Machine.down, 1.0)]
  expect snapshot.remainder == 0.0
}

test "a start with no way out is never left" {
  var model = Model<Int>.new(7, counter(_, 0.0))
  expect model.at([F64.max_value()])[0].chance(count => count == 7)
    == Bounds { low: 1.0, high: 1.0 }
}

test "rates may rise without limit" {
  var model = Model<Int>.new(0, crowd(_, 40.0))
  snapshot = model.at([3.0])[0]
  expect snapshot.meets_tolerance and snapshot.remainder <= 1e-9 and snapshot.explored_count < 100
  for size in 0..120 {
    expect snapshot
      .chance(each_size => each_size == size)
      .pins(poisson_chance(40.0 * (1.0 - (-3.0).exp()), size))
  }
}

test "at the state limit, the answer says so and its bounds still hold" {
  var model = Model<Int>.new(0, counter(_, 1.0))
  [early, late] = model.at([0.01, 10.0], Limits { max_states: 8 }) else panic("there are two times")
  expect early.meets_tolerance and not late.meets_tolerance and late.explored_count == 8
  expect late.remainder.is_near(1.0 - List.filled_by(8, n => poisson_chance(10.0, n)).sum(), 1e-12)
  expect late.chance(count => count == 12).holds(poisson_chance(10.0, 12))
}

test "a remainder that's only just above the tolerance isn't good enough, while there's room" {
  var model = Model<Int>.new(0, crowd(_, 4.0))
  nearly = model.at([1.0], Limits { max_states: each(1..20) })[0].remainder
  expect model.at([1.0], Limits { tolerance: nearly * (1.0 - 1e-9) })[0].meets_tolerance
}

test "earlier questions make no difference to an answer" {
  var fresh = Model<Int>.new(5, crowd(_, 4.0)), used = Model<Int>.new(5, crowd(_, 4.0))
  _ = used.at([30.0], Limits { tolerance: 1e-14 })
  limits = Limits { max_states: each(6, 1000) }
  expect used.at([1.0], limits) == fresh.at([1.0], limits)
}

data Room { floor: Int, name: Text }

fn stairs(room: Room) -> List<Transition<Room>> {
  [Transition { to: Room { floor: room.floor + 1, name: "{room.name}+" }, rate: 2.0 }]
}

test "a state can be a record that holds text" {
  var model = Model<Room>.new(Room { floor: 0, name: "hall" }, stairs)
  expect model.at([1.0])[0].chance(room => room.name == "hall++").pins(poisson_chance(2.0, 2))
}

test "a question that makes no sense is refused" {
  var model = Model<Machine>.new(:up, machine)
  bad = each(-1.0, F64.infinity(), F64.nan())
  expect model.at([1.0, bad]) fails BadQuestion.time(_)
  expect model.at([1.0], Limits { tolerance: each(bad, 0.0, 1.0) }) fails BadQuestion.tolerance(_)
  expect model.at([], Limits { max_states: each(0, -1) }) fails BadQuestion.max_states(_)
}

fn refusal(times: [F64], limits: Limits) -> BadQuestion? {
  var model = Model<Machine>.new(:up, machine)
  _ = model.at(times, limits) catch BadQuestion(problem) { return problem }
  none
}

test "a refusal names the value that makes no sense" {
  expect refusal([1.0, -2.0, 3.0], Limits {}) == :time(-2.0)
  expect refusal([1.0], Limits { tolerance: 1.5 }) == :tolerance(1.5)
  expect refusal([1.0], Limits { max_states: -3 }) == :max_states(-3)
  expect refusal([1.0], Limits { max_steps: -4 }) == :max_steps(-4)
}

test "a bad rate is refused each time that it's reached" {
  var model = Model<Int>.new(7, counter(_, -2.0))
  expect model.last_refused() is none
  for _ in 0..2 {
    expect model.at([1.0]) fails BadRate { .. }
    expect model.last_refused() == (7, 8)
  }
}

test "the time in a condition counts from time zero" {
  var model = Model<Machine>.new(:up, machine)
  for snapshot in model.at([8.0, 0.0, 0.5]) {
    downtime = snapshot.time / 4.0 - (1.0 - (-4.0 * snapshot.time).exp()) / 16.0
    expect snapshot.time_in(state => state == :down).pins(downtime)
    expect snapshot.time_in(_ => true).pins(snapshot.time)
    expect snapshot
      .reward(state => if state == :up { 10.0 } else { -50.0 }).counted
      .is_near(10.0 * snapshot.time - 60.0 * downtime, 1e-11)
  }
}

test "time that's left out widens the bounds, and is reported with a reward" {
  var model = Model<Int>.new(0, counter(_, 1.0))
  snapshot = model.at([5.0], Limits { max_states: 1 })[0]
  at_start = 1.0 - (-5.0).exp()
  Bounds { low, high } = snapshot.time_in(count => count > 0)
  expect low == 0.0 and high.is_near(5.0 - at_start, 1e-13)

  reward = snapshot.reward(_ => 2.0)
  expect reward.counted.is_near(2.0 * at_start, 1e-13)
  expect reward.missing_time.is_near(5.0 - at_start, 1e-13)
}

test "a reward may be as unbounded as the states" {
  var model = Model<Int>.new(0, counter(_, 3.0))
  expect model.at([10.0])[0].reward(count => F64(count)).counted.is_near(150.0, 1e-7)
}

test "a reward's rate has to be finite" {
  var model = Model<Int>.new(0, counter(_, 3.0))
  snapshot = model.at([1.0])[0]
  expect snapshot.reward(count => 1.0 / F64(count - 2)) fails BadReward { position: 2, .. }
  _ = snapshot.reward(_ => -F64.infinity()) catch BadReward { rate, .. } {
    expect rate == -F64.infinity()
  }

  expect snapshot.visits[2].state == 2
}

test "an arrival counts even if the target has been left since" {
  var model = Model<Machine>.new(:up, machine)
  for arrival in model.first_arrival([2.0, 0.0, 1e300], state => state == :down) {
    broken = 1.0 - (-arrival.stopped.time).exp()
    expect arrival.chance.pins(broken) and arrival.wait.holds(broken)
    expect arrival.wait.low.is_near(broken, 1e-12)
  }

  // The target is only a stop for that one question.
  expect model.at([50.0])[0].chance(state => state == :down).pins(0.25)
}

test "a start that's a target is reached at once" {
  var model = Model<Int>.new(0, counter(_, -1.0))
  for arrival in model.first_arrival([0.0, 5.0], _ => true) {
    expect arrival.chance == Bounds { low: 1.0, high: 1.0 }
    expect arrival.wait == Bounds { low: 0.0, high: 0.0 }
  }
}

test "a target that can't be reached has no chance beyond the remainder" {
  var model = Model<Int>.new(0, counter(_, 1.0))
  arrival = model.first_arrival([5.0], count => count < 0)[0]
  expect arrival.chance == Bounds { low: 0.0, high: arrival.stopped.remainder }
  expect arrival.stopped.meets_tolerance
}

fn fair_game(purse: Int) -> List<Transition<Int>> {
  [Transition { to: purse + 1, rate: 0.5 }, Transition { to: purse - 1, rate: 0.5 }]
}

test "the gambler's ruin has its textbook odds and length" {
  var model = Model<Int>.new(3, fair_game)
  arrival = model.first_arrival([1e6], purse => purse is 0 | 10)[0]
  expect arrival.stopped.chance(purse => purse == 10).pins(0.3)
  expect arrival.wait.pins(21.0)
}

test "a rare arrival keeps its digits, given a tolerance that's smaller still" {
  var model = Model<Int>.new(0, counter(_, 1.0))
  chance = model.first_arrival([1.0], count => count == 30, Limits { tolerance: 1e-45 })[0].chance
  truth = List.filled_by(40, extra => poisson_chance(1.0, 30 + extra)).sum()
  expect (chance.low / truth).is_near(1.0, 1e-11) and (chance.high / truth).is_near(1.0, 1e-11)
}

fn ask_two_models() -> F64 {
  var first = Model<Machine>.new(:up, machine), second = Model<Int>.new(0, counter(_, 1.0))
  first.at([1.0])[0].reward(_ => 1.0).counted + second.at([2.0])[0].reward(_ => 1.0).counted
}

test "one function can pass on the failures of models with different types of state" {
  expect ask_two_models().is_near(3.0, 1e-8)
}

// A queue whose state 9 has a bad rate. A stored function can't count its calls, so it's told
// which states it has been asked about already.
fn queue_asked_once(length: Int, asked: Set<Int>) -> List<Transition<Int>> {
  if asked.has(length) { panic("a state was requested twice") }
  if length == 9 { counter(length, -1.0) } else { crowd(length, 4.0) }
}

type QueueLength = Int where 0 <= it <= 11
data Question { time: QueueLength, spare_states: QueueLength, target: QueueLength? }

fn Model.ask(edit self, question: Question, is_target: fn(State) -> Bool) -> Snapshot<State> {
  times = [F64(question.time) / 4.0]
  limits = Limits { max_states: 1 + question.spare_states }
  if question.target is none { return @at(times, limits)[0] }
  @first_arrival(times, is_target, limits)[0].stopped
}

test "a model requests no state twice, whatever it's asked or refuses" (questions: List<Question>) {
  var asked = Set<Int>(), model = Model<Int>.new(0, queue_asked_once(_, Set()))
  for question in questions {
    model.transitions = queue_asked_once(_, asked)
    snapshot = model.ask(question, length => length == question.target) catch BadRate { .. } {
      expect model.last_refused() == (9, 10)
      asked.extend(List.filled_by(10, length => length))
      continue
    }

    // Time zero needs no transitions, and nor does a target.
    for visit in snapshot.visits {
      if snapshot.time > 0.0 and visit.state != question.target { asked.add(visit.state) }
    }

    var fresh = Model<Int>.new(0, queue_asked_once(_, Set()))
    expect snapshot == fresh.ask(question, length => length == question.target)
  }
}

// The start leaves for state 1, or very rarely for state 2, and neither is ever left.
fn fork(state: Int, rare_rate: F64) -> List<Transition<Int>> {
  if state > 0 { return [] }
  [Transition { to: 1, rate: 1.0 }, Transition { to: 2, rate: rare_rate }]
}

test "the bounds hold a chance that's too small to be followed, and all of its time" {
  rare_rate = each(1e-12, 1e-28, 1e-30, 1e-200)
  var model = Model<Int>.new(0, fork(_, rare_rate))
  time = each(1e3, 1e12, 1e300)
  snapshot = model.at([time])[0]
  least = rare_rate * (1.0 - 1e-11)
  expect snapshot.chance(state => state == 2).high >= least
  expect snapshot.time_in(state => state == 2).high >= least * (time - 1.0)
  expect snapshot.reward(_ => 1.0).missing_time >= least * (time - 1.0)
  expect model.first_arrival([time], state => state == 2)[0].chance.high >= least
}

test "a tolerance that's small enough finds a rare chance, beside a far greater rate" {
  rare_rate = each(1e-20, 1e-100, 1e-270)
  var model = Model<Int>.new(0, fork(_, rare_rate))
  snapshot = model.at([1.0, 1e3], Limits { tolerance: rare_rate * 1e-12 })[1]
  Bounds { low, high } = snapshot.chance(state => state == 2)
  expect snapshot.meets_tolerance
  expect (low / rare_rate).is_near(1.0, 1e-11) and (high / rare_rate).is_near(1.0, 1e-11)
}

// A walk either way from zero, with a bad rate at each end.
fn ledge(place: Int) -> List<Transition<Int>> {
  if place.abs() == 30 { return [Transition { to: 0, rate: -F64(place + 31) }] }
  fair_game(place)
}

test "a bad rate that's far from the start is refused, and the latest one is named" {
  var model = Model<Int>.new(0, ledge)
  expect model.at([1.0])[0].meets_tolerance
  for side in [1, -1] {
    _ = model.first_arrival([500.0], place => place == -side) catch BadRate { rate } {
      expect rate == -F64(30 * side + 31)
    }

    expect model.last_refused() == (30 * side, 0)
  }
}

expect Limits {} == Limits { tolerance: 1e-9, max_states: 1_000_000, max_steps: none }

fn pair(state: Int) -> List<Transition<Int>> {
  [Transition { to: 1 - state, rate: F64(1 + state) }]
}

// State n leaves for state n + 1 at the nth rate, and the state after those has no way out.
fn line(state: Int, rates: List<F64>) -> List<Transition<Int>> {
  counter(state, rates.get(state) else 0.0)
}

fn never_asked(_state: Int) -> List<Transition<Int>> { panic("a state was requested needlessly") }

const million_steps = Limits { max_steps: 1_000_000 }

test "a time that's too far off runs out of steps, and the model can still be asked" {
  var model = Model<Int>.new(0, pair), fresh = Model<Int>.new(0, pair)
  expect model.at([1e18], million_steps) fails TooManySteps { max_steps: 1_000_000 }

  // The question that failed has requested both states.
  model.transitions = never_asked
  snapshots = model.at([1.0], million_steps)
  expect snapshots[0].chance(state => state == 1).low.to_fixed(10) == "0.3167376439"
  expect snapshots == fresh.at([1.0])
}

test "a rate that's too high runs out of steps, for the chances and for a first arrival" {
  var model = Model<Int>.new(0, line(_, [1.0, 1.7e308]))
  expect model.at([1.0], million_steps) fails TooManySteps { max_steps: 1_000_000 }
  expect model.first_arrival([1.0], state => state == 2, million_steps) fails TooManySteps {
    max_steps: 1_000_000,
  }
}

test "a model that comes to rest needs few steps, however far off the time" {
  var model = Model<Int>.new(0, line(_, [1.0]))
  snapshot = model.at([1e18], million_steps)[0]
  expect snapshot.chance(state => state == 1).low.to_fixed(10) == "1.0000000000"
}

test "a step limit below 1 is refused before any state is requested" {
  var model = Model<Int>.new(0, never_asked)
  limits = Limits { max_steps: each(0, -1) }
  times: List<F64> = each([1.0], [0.0], [])
  expect model.at(times, limits) fails BadQuestion.max_steps(_)
  expect model.first_arrival(times, state => state == 1, limits) fails BadQuestion.max_steps(_)
}

test "time zero needs no steps, and a later time can need more than a small limit" {
  var model = Model<Int>.new(0, pair)
  expect model.at([0.0], Limits { max_steps: 1 })[0].chance(state => state == 0)
    == Bounds { low: 1.0, high: 1.0 }

  expect model.at([1000.0], Limits { max_steps: 100 }) fails TooManySteps { max_steps: 100 }
}

expect "{TooManySteps { max_steps: 100 }}"
  == "the question needs more steps than max_steps, which is 100"

// A count rises by one under each kind and each event, up to 3.
fn rise_unless_asked(count: Int, kind: Text, asked: List<Text>) -> List<Transition<Int>> {
  if asked.has(kind) { panic("a state and a kind were asked about twice") }
  counter(count, if count < 3 { 1.0 } else { 0.0 })
}

fn jump_unless_asked(count: Int, event: Text, asked: List<Text>) -> List<Outcome<Int>> {
  if asked.has(event) { panic("a state and an event were asked about twice") }
  [Outcome { to: min(count + 1, 3), chance: 0.5 }]
}

test "a kind or an event that comes again isn't asked about again" {
  periods: List<Period<Text, Text>> = [
    Period { end: 1.0, kind: "quiet", event: "bell" },
    Period { end: 2.0, kind: "rush", event: "bell" },
    Period { end: 3.0, kind: "quiet", event: "horn" },
  ]

  var model = ScheduledModel<Int, Text, Text>.with_events(
    0,
    Schedule.new(periods, :start_over),
    rise_unless_asked(_, _, []),
    jump_unless_asked(_, _, []),
  )

  var fresh = copy model, asked = List<Text>()
  for (time, name) in [(1.0, "quiet"), (1.5, "rush"), (1.5, "bell"), (3.5, "horn")] {
    _ = model.at([time])
    asked.push(name)
    model.transitions = rise_unless_asked(_, _, asked)
    model.outcomes = jump_unless_asked(_, _, asked)
  }

  expect model.at([10.0]) == fresh.at([10.0])
}
