// Answers one question, by exploring more states until the remainder is small enough.
//
// A scouting sweep explores each state as soon as enough has leaked into it, so one sweep can go
// any distance. But what had leaked in goes on late, which makes its chances only estimates. So
// every answer comes from a measuring sweep, which explores nothing new.
//
// Only the likeliest start is explored at first. Each of the others is a leak that's there from
// time zero, so an unlikely one doesn't take a state from a likelier path, or set the pace of the
// clock.

import ./amounts { Amount, Tally, is_amount, sum_by_halves }
import ./graph { Cause, Graph, Row, Transition }
import ./region { Leak, Region }
import ./steps { Budget, TooManySteps }
import ./stretch { Verdict }
import ./sweep { Place, Sweep }
import ./timetable { Timetable }

// A mass is negligible below this fraction of the tolerance. Dropping enough of those to matter
// would take years.
const negligible_fraction = 1e-18

// A scout only estimates, so it doesn't wait for a count of ticks that's less likely than this, or
// than a thousandth of the tolerance if that's less.
const greatest_rare = 1e-12

// The tallies of the explored states and the targets at one time, and the tally of all the rest.
pub data Reading { tallies: List<(Place, Tally)> = [], remainder: Tally = Tally {} }

// A reading for each time, in the order that the times were given.
pub data Findings { readings: List<Reading>, explored_count: Size }

// One sweep's readings, and its leaks at the last of their times.
data Pass { readings: List<Reading>, leaks: List<Leak> }

type Purpose = measuring | scouting

// `targets` has the target states that probability has reached.
type Search { negligible: Amount, rare: Amount, region: Region, targets: Set<Size> = Set() }

// The model stops at any target. Those need no transitions, so they don't count as explored.
pub fn run<State: Key + Copy + Owned>(
  edit states: Graph<State>,
  transitions: fn(State, Cause) -> List<Transition<State>>,
  is_target: fn(State) -> Bool,
  periods: Timetable,
  times: [Amount],
  tolerance: Amount,
  max_states: Int,
  edit budget: Budget,
) -> Findings {
  require max_states >= 1

  claim if succeeds { result.explored_count <= max_states }
  claim if succeeds { result.readings.size == times.size }
  claim before graph.request<State>(state, cause, _) {
    graph.is_first_request(state, cause, old states)
  }

  claim states.records_requests_since(old states)
  claim (old budget).covers_the_call(), budget.has_paid_since(old budget)
  claim if fails TooManySteps(_) { budget.is_spent() }

  horizon = times.max() else return Findings { readings: [], explored_count: 0 }
  periods.check_lengths(horizon)
  var search = Search.new(tolerance, max_states)
  search.begin(states.start_chances, state => is_target(states.state(state)))
  loop {
    invariant states.records_requests_since(old states), budget.has_paid_since(old budget)

    Pass { readings, leaks } =
      search.sweep(edit states, edit budget, transitions, is_target, periods, times, :measuring)
    is_met = readings.all(reading => reading.remainder.chance <= tolerance)
    if is_met or search.region.is_full() or leaks.is_empty() {
      return Findings { readings, explored_count: search.region.explored.size }
    }

    search.region.grow(leaks, tolerance)
    search.scout(edit states, edit budget, transitions, is_target, periods, horizon, tolerance)
  }
}

fn Search.new(tolerance: Amount, max_states: Int) -> Search {
  require max_states >= 1

  negligible = max(tolerance * negligible_fraction, F64.smallest_normal())
  rare = min(tolerance / 1000.0, greatest_rare)
  prove is_amount(negligible), is_amount(rare)
  Search { negligible, rare, region: Region.new(max_states) }
}

// Notes the starts that are targets, and explores the likeliest of the rest.
fn Search.begin(edit self, start_chances: [Amount], is_target: fn(Size) -> Bool) {
  // No target is missed, however unlikely.
  claim every state in 0..start_chances.size {
    if is_target(state) { @targets.has(state) }
  }

  // No room is spent on a target, or on a start that's less likely than another.
  claim every state in @region.explored {
    (old @region.explored).has(state)
      or state < start_chances.size
        and not is_target(state)
        and every other, chance in start_chances {
          is_target(other) or not (chance > start_chances[state])
        }
  }

  var others = List<Leak>()
  for state, chance in start_chances {
    invariant every leak in others {
      leak.state < state and not is_target(leak.state) and leak.chance == start_chances[leak.state]
    }

    invariant every at in 0..state {
      is_target(at) or not (start_chances[at] > 0.0) or any leak in others { leak.state == at }
    }

    if is_target(state) {
      @targets.add(state)
    } else if chance > 0.0 {
      others.push(Leak { state, chance })
    }
  }

  if others.max_by(leak => leak.chance) is some(likeliest) { @region.begin(likeliest) }
}

// Scouts round after round, until little enough leaks out by the horizon or there's no more room.
fn Search.scout<State: Key + Copy + Owned>(
  edit self,
  edit states: Graph<State>,
  edit budget: Budget,
  transitions: fn(State, Cause) -> List<Transition<State>>,
  is_target: fn(State) -> Bool,
  periods: Timetable,
  horizon: Amount,
  tolerance: Amount,
) {
  claim @region.max_states == old @region.max_states
  claim before graph.request<State>(state, cause, _) {
    graph.is_first_request(state, cause, old states)
  }

  claim states.records_requests_since(old states)
  claim (old budget).covers_the_call(), budget.has_paid_since(old budget)
  claim if fails TooManySteps(_) { budget.is_spent() }

  while not @region.is_full() {
    invariant states.records_requests_since(old states), budget.has_paid_since(old budget)

    leaks =
      @sweep(edit states, edit budget, transitions, is_target, periods, [horizon], :scouting).leaks

    // A scout's leaks tend to run low, but a margin could only be won by following a path that the
    // tolerance can afford, and that may have no end. The measurement decides.
    is_enough = leaks.sum(leak => leak.chance) <= tolerance
    if is_enough or leaks.is_empty() { break }
    @region.grow(leaks, tolerance)
  }
}

// Sweeps through the times. A scout explores any state whose leak reaches the bar on the way.
fn Search.sweep<State: Key + Copy + Owned>(
  edit self,
  edit states: Graph<State>,
  edit budget: Budget,
  transitions: fn(State, Cause) -> List<Transition<State>>,
  is_target: fn(State) -> Bool,
  periods: Timetable,
  times: [Amount],
  purpose: Purpose,
) -> Pass {
  claim @region.max_states == old @region.max_states
  claim if purpose is :measuring { identical(@region, old @region) }
  claim if succeeds { result.readings.size == times.size }
  claim before graph.request<State>(state, cause, _) {
    graph.is_first_request(state, cause, old states)
  }

  claim states.records_requests_since(old states)
  claim (old budget).covers_the_call(), budget.has_paid_since(old budget)
  claim if fails TooManySteps(_) { budget.is_spent() }

  rare = if purpose is :scouting { @rare } else { 0.0 }
  var progress = Sweep.new(states.start_chances, @negligible, rare)
  var readings = List.filled(times.size, Reading {})
  numbered = List.filled_by(times.size, at => (at, times[at]))
  for (at, time) in numbered.sorted_by(((_, time)) => time) {
    invariant states.records_requests_since(old states), budget.has_paid_since(old budget)

    progress.advance_to(periods.locate(time), periods, edit budget, (state, cause, chance) => {
      @judge(edit states, transitions, is_target, purpose, state, cause, chance)
    })

    edit reading = readings.get(at) else panic("each time has a reading")
    reading = @reading(progress)
  }

  Pass { readings, leaks: @leaks(progress) }
}

// Decides what to do with a state that probability has reached. Inlining this and `Graph.row`
// spares a copy of each row in each stretch.
inline fn Search.judge<State: Key + Copy + Owned>(
  edit self,
  edit states: Graph<State>,
  transitions: fn(State, Cause) -> List<Transition<State>>,
  is_target: fn(State) -> Bool,
  purpose: Purpose,
  state: Size,
  cause: Cause,
  chance: Amount,
) -> Verdict {
  // A state is explored only once its leak reaches the bar, and only an explored one is requested.
  claim every other in @region.explored {
    (old @region.explored).has(other) or other == state and chance >= (old @region).bar()
  }

  claim if graph.request called { @region.explored.has(state) }
  claim before graph.request<State>(asked, asked_for, _) {
    graph.is_first_request(asked, asked_for, old states)
  }

  claim states.records_requests_since(old states)

  if is_target(states.state(state)) {
    @targets.add(state)
    return :open(Row {})
  }

  if purpose is :scouting { @region.offer(state, chance) }
  if @region.explored.has(state) { return :open(states.row(state, cause, transitions)) }
  may_grow = purpose is :scouting and not @region.is_full()
  :closed_until(if may_grow { @region.bar() } else { F64.infinity() })
}

fn Search.accounts_for(self, state: Size) -> Bool {
  @region.explored.has(state) or @targets.has(state)
}

fn Search.reading(self, progress: Sweep) -> Reading {
  // Nothing goes missing: what was dropped is in the remainder, and so is each state that isn't
  // listed.
  claim result.remainder.covers(progress.dropped)
  claim every place, tally in progress.tallies {
    @accounts_for(place.state) or result.remainder.covers(tally)
  }

  var tallies = List<(Place, Tally)>(), left_out: List<Tally> = [progress.dropped]
  for place, tally in progress.tallies {
    invariant every other, part in progress.tallies {
      _rest.has(other)
        or @accounts_for(other.state)
        or any listed in left_out { identical(listed, part) }
    }

    if @accounts_for(place.state) { tallies.push((place, tally)) } else { left_out.push(tally) }
  }

  chance = sum_by_halves(left_out, tally => tally.chance)
  time = sum_by_halves(left_out, tally => tally.time)
  Reading { tallies, remainder: Tally { chance, time } }
}

fn Search.leaks(self, progress: Sweep) -> List<Leak> {
  progress.tallies.filter_map((place, tally) => {
    is_leak = tally.chance > 0.0 and not @accounts_for(place.state)
    if is_leak { Leak { state: place.state, chance: tally.chance } } else { none }
  })
}
