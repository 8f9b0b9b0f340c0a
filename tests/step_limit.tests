// Tries limits on steps, on small generated chains.

import state_chances { Limits, Model, Snapshot, TooManySteps, TooStiff, Transition }

type State = Int where 0 <= it < 4
data Arrow { from: State, to: State, rate: F64 }

// A ring makes sure that there's somewhere to go, however few the arrows.
fn transitions(state: Int, arrows: List<Arrow>) -> List<Transition<Int>> {
  var found: List<Transition<Int>> = [Transition { to: (state + 1) % 4, rate: 1.0 }]
  for Arrow { from, to, rate } in arrows {
    if from == state and to != state { found.push(Transition { to, rate }) }
  }

  found
}

data Question { times: List<F64>, target: State?, max_states: Int }

// Returns none if the question runs out of steps.
fn ask(edit model: Model<Int>, question: Question, max_steps: Int?) -> List<Snapshot<Int>>? {
  Question { times, target, max_states } = question
  limits = Limits { max_states, max_steps }
  {
    if target is none { return model.at(times, limits) }
    model.first_arrival(times, state => state == target, limits).map(arrival => arrival.stopped)
  } catch TooManySteps { max_steps: named } {
    expect named == max_steps
    none
  }
}

// Finds the least limit that's enough, and checks each answer on the way.
fn least_enough(edit model: Model<Int>, question: Question, unlimited: List<Snapshot<Int>>) -> Int {
  var too_few = 0, enough = 1 << 20
  while enough - too_few > 1 {
    limit = min(2 * too_few + 64, (too_few + enough) / 2)
    if ask(edit model, question, limit) is some(snapshots) {
      expect snapshots == unlimited
      enough = limit
    } else {
      too_few = limit
    }
  }

  enough
}

type Small = Int where 0 <= it <= 8
type SmallArrows = List<(State, State, Small)> where it.size <= 12
type SmallTimes = List<Small> where it.size <= 3

test "a limit that's enough changes no answer, and one that isn't leaves no trace" (
  drawn_arrows: SmallArrows,
  drawn_times: SmallTimes,
  target: State?,
  spare_states: State,
) {
  arrows = drawn_arrows.map(((from, to, rate)) => Arrow { from, to, rate: F64(rate * rate) / 4.0 })
  question = Question {
    times: drawn_times.map(time => F64(time)),
    target,
    max_states: 1 + spare_states,
  }

  new_model = Model<Int>.new(0, transitions(_, arrows))
  var fresh = copy new_model, used = copy new_model
  unlimited = ask(edit fresh, question, none) else panic("there's no limit by default")
  needed = least_enough(edit used, question, unlimited)

  // Earlier questions make no difference to the steps that one needs.
  var model = copy new_model
  if needed > 1 { expect ask(edit model, question, needed - 1) is none }
  expect ask(edit model, question, needed) == unlimited
  expect ask(edit model, question, Int.max_value()) == unlimited

  // A step makes at most one jump.
  for snapshot in unlimited {
    jumps = snapshot.reward(state => {
      if state == target { 0.0 } else { transitions(state, arrows).sum(way => way.rate) }
    })

    expect jumps.counted <= F64(needed)
  }
}

type Exponent = Int where -1074 <= it <= 1015
type WildArrows = List<(State, State, Exponent)> where it.size <= 12

test "a question with a limit comes to an end, whatever its rates and its time" (
  drawn_arrows: WildArrows,
  time: Exponent,
  target: State?,
) {
  arrows = drawn_arrows.map(((from, to, exponent)) => Arrow { from, to, rate: 1.0.ldexp(exponent) })
  question = Question { times: [1.0.ldexp(time)], target, max_states: 4 }
  var model = Model<Int>.new(0, transitions(_, arrows)), fresh = copy model
  snapshots = ask(edit model, question, 30_000) catch TooStiff { .. } { return }
  if snapshots is not none { expect snapshots == ask(edit fresh, question, none) }
}
