// Answers one question, by exploring more states until the remainder is small enough.
//
// A scouting sweep explores each state as soon as enough has leaked into it, so one sweep can go
// any distance. But what had leaked in goes on late, which makes its chances only estimates. So
// every answer comes from a measuring sweep, which explores nothing new.

import ./amounts { Amount, Tally }
import ./graph { Graph, Transition }
import ./region { Leak, Region }
import ./sweep { Sweep }

// A mass is negligible below this fraction of the tolerance. Dropping enough of those to matter
// would take years.
const negligible_fraction = 1e-18

// The tallies of the explored states at one time, and the tally of all the rest.
pub data Reading { tallies: List<(Size, Tally)> = [], remainder: Tally = Tally {} }

// A reading for each time, in the order that the times were given.
pub data Findings { readings: List<Reading>, explored_count: Size }

// One sweep's readings, and its leaks at the last of their times.
data Pass { readings: List<Reading>, leaks: List<Leak> }

type Search { negligible: Amount, region: Region }

pub fn run<State: Key + Copy + Owned>(
  edit states: Graph<State>,
  transitions: fn(State) -> List<Transition<State>>,
  times: [Amount],
  tolerance: Amount,
  max_states: Int,
) -> Findings {
  horizon = times.max() else return Findings { readings: [], explored_count: 0 }
  negligible = max(tolerance * negligible_fraction, F64.smallest_normal())
  var search = Search { negligible, region: Region.new(max_states) }
  search.region.admit(graph.start)

  loop {
    Pass { readings, leaks } = search.sweep(edit states, transitions, times, F64.infinity())
    is_met = readings.all(reading => reading.remainder.chance <= tolerance)
    if is_met or search.region.is_full() or leaks.is_empty() {
      return Findings { readings, explored_count: search.region.explored.size }
    }

    var bar = search.region.grow(leaks, tolerance)
    while not search.region.is_full() {
      scouted = search.sweep(edit states, transitions, [horizon], bar).leaks

      // A scout's leaks run low, so it has to leave a margin.
      if scouted.sum(leak => leak.chance) <= tolerance / 2.0 { break }
      bar = search.region.grow(scouted, tolerance)
    }
  }
}

// Sweeps through the times, and explores any state whose leak reaches the bar on the way.
fn Search.sweep<State: Key + Copy + Owned>(
  edit self,
  edit states: Graph<State>,
  transitions: fn(State) -> List<Transition<State>>,
  times: [Amount],
  bar: F64,
) -> Pass {
  var progress = Sweep.new(@negligible), readings = List.filled(times.size, Reading {})
  for at in List.filled_by(times.size, at => at).sorted_by(at => times[at]) {
    progress.advance_to(times[at], (state, chance) => {
      if chance >= bar { @region.admit(state) }
      if @region.explored.has(state) { return :open(states.row(state, transitions)) }
      :closed_until(if @region.is_full() { F64.infinity() } else { bar })
    })

    readings[at] = @reading(progress)
  }

  Pass { readings, leaks: @leaks(progress) }
}

fn Search.reading(self, progress: Sweep) -> Reading {
  var reading = Reading { remainder: progress.dropped }
  for state, tally in progress.tallies {
    if @region.explored.has(state) {
      reading.tallies.push((state, tally))
    } else {
      reading.remainder.chance += tally.chance
      reading.remainder.time += tally.time
    }
  }

  reading
}

fn Search.leaks(self, progress: Sweep) -> List<Leak> {
  progress.tallies.filter_map((state, tally) => {
    if tally.chance == 0.0 or @region.explored.has(state) { return none }
    Leak { state, chance: tally.chance }
  })
}
