// Tries models in which a little probability passes quickly through some states when it's quiet.
// Only what's caught there as a rush begins goes down an endless line, which mustn't take the
// states from the likelier paths.

import random
import state_chances { Limits, Period, Schedule, ScheduledModel, Transition }

type Load = quiet | rush
type Spot = start | main(Int) | feeder | fleeting(Int) | sink | endless(Int)

// `share` of the probability goes to the feeder, which leaves at `feed` when it's quiet, and at
// `trickle` times that in the rush.
data Layout {
  share: F64,
  feed: F64,
  trickle: F64,
  drain: F64,
  fleeting_count: Int,
  main_count: Int,
}

fn only(to: Spot, rate: F64) -> List<Transition<Spot>> { [Transition { to, rate }] }

fn transitions(spot: Spot, load: Load, layout: Layout) -> List<Transition<Spot>> {
  match spot {
    :start => only(:main(1), 100.0 * (1.0 - layout.share)) + only(:feeder, 100.0 * layout.share)
    :main(at) => only(:main(at + 1), if at < layout.main_count { 20.0 } else { 0.0 })
    :feeder => only(:fleeting(1), layout.feed * (if load == :rush { layout.trickle } else { 1.0 }))
    :fleeting(_) if load == :rush => only(:endless(1), 300.0)
    :fleeting(at) =>
      only(if at < layout.fleeting_count { :fleeting(at + 1) } else { :sink }, layout.drain)
    :sink => []
    :endless(at) => only(:endless(at + 1), 300.0)
  }
}

test "a leak that built up in one period doesn't spend the states on the next one's paths" {
  var rng = random.new(each(0..200))
  layout = Layout {
    share: 0.8 * 10.0.pow(-3.0 * rng.float()),
    feed: 10.0.pow(-rng.float()),
    trickle: 0.001 * F64(rng.below(2)),
    drain: 200.0 + 300.0 * rng.float(),
    fleeting_count: 1 + rng.below(5),
    main_count: 5 + rng.below(25),
  }

  periods: List<Period<Load>> = [
    Period { end: 1.0, kind: :quiet },
    Period { end: 2.0, kind: :rush },
  ]
  schedule = Schedule.new(periods, :start_over)
  var model = ScheduledModel<Spot, Load>.new(:start, schedule, transitions(_, _, layout))
  times = [2.0 * F64(1 + rng.below(6))]

  // Nothing but the endless line has to be left out.
  least = model.first_arrival(times, spot => spot is :endless(_))[0].chance.low
  expect model.at(times, Limits { max_states: 50 + rng.below(100) })[0].remainder <= 10.0 * least
}
