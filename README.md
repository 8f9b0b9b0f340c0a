# state_chances
What's the chance that a queue overflows, or that both backups are down, within the next eight
hours? This Stet package answers such questions about a continuous-time Markov model. You give it a
starting state and a function that lists a state's transitions. There may be endlessly many states:
it explores only the likely ones, and tells you how much probability that left out.

Add it to a project with `stet add PATH/TO/THIS/FOLDER local/state_chances`.

```stet
import local/state_chances { Model, Transition }

// Jobs arrive at 9 an hour, and are served at 10 an hour.
fn queue(jobs: Int) -> List<Transition<Int>> {
  [
    Transition { to: jobs + 1, rate: 9.0 },
    Transition { to: jobs - 1, rate: if jobs > 0 { 10.0 } else { 0.0 } },
  ]
}

fn main() {
  var model = Model<Int>.new(0, queue)
  shift = model.at([8.0])[0]
  Console.print(shift.chance(jobs => jobs > 20).low.to_fixed(4))  // 0.0253 to be over 20 at the end
  Console.print(shift.time_in(jobs => jobs == 0).low.to_fixed(4))  // 1.4020 idle hours
  Console.print(shift.reward(jobs => F64(jobs)).counted.to_fixed(4))  // 34.7613 job-hours

  overflow = model.first_arrival([8.0], jobs => jobs > 20)[0]
  Console.print(overflow.chance.low.to_fixed(4))  // 0.0606 to be over 20 at some point
}
```
demo/main.stet is a longer example, with a record as its state.

## Calls
| Call | What it gives |
|-|-|
| `Model.new(start, transitions)` | A model. A state is any value that can be a Map's key, so it can't hold a float. `transitions` is a named function, which may have some arguments filled in, as in `queue(_, settings)`. |
| `model.at(times)` | A `Snapshot` for each time. Asking for several at once shares the work. |
| `snapshot.chance(condition)` | The chance that the condition holds at that time. |
| `snapshot.time_in(condition)` | The expected time for which it has held since time zero. |
| `snapshot.reward(rate_of)` | The expected reward since time zero, as `counted`, with the `missing_time` that it leaves out. For a reward on each use of a transition, add its amount times its rate to the state's. |
| `snapshot.visits` | Each explored state's chance and expected time. |
| `model.first_arrival(times, is_target)` | An `Arrival` for each time: the `chance` of having reached a target, the expected `wait` up to that time, and a `stopped` snapshot that says which target came first. |

A chance or a time comes as `Bounds { low, high }`, and the true value lies between them, within
rounding. For a chance, the gap is the snapshot's `remainder`, which is the probability that was
left out. For a time, it can be as great as the remainder times the time asked about, so a time
that's far off needs a smaller tolerance.

Both questions take `Limits { tolerance: 1e-9, max_states: 1_000_000, max_steps: none }` as a last
argument, and those are the defaults. **Reaching `max_states` isn't a failure:** the bounds are just
wider, and the snapshot's `meets_tolerance` is false. For a rare event, set the tolerance well below
its chance.

A question fails with `BadQuestion` if a time or a limit makes no sense, and with `BadRate` if a rate
is negative or isn't finite, in which case `model.last_refused()` gives the two states. `TooStiff`
means that a step would be lost in the rounding of the time, and `TooManySteps` that the question
needs more than `max_steps`. A reward fails with `BadReward` if a state's rate isn't finite, or if
what the state earns is beyond an F64.

## Schedules
Real queues have rush hours, and real backups get inspected. A `ScheduledModel` follows a schedule of
periods. Each period has a kind, which sets the rates, and may end with an instant event.

```stet
import local/state_chances { Outcome, Period, Schedule, ScheduledModel, Transition }

type Load = quiet | rush
type Chore = hand_over

// Jobs arrive at 6 an hour when it's quiet and 18 in the rush, and are served at 10 an hour.
fn queue(jobs: Int, load: Load) -> List<Transition<Int>> {
  [
    Transition { to: jobs + 1, rate: if load == :rush { 18.0 } else { 6.0 } },
    Transition { to: jobs - 1, rate: if jobs > 0 { 10.0 } else { 0.0 } },
  ]
}

// Nine times in ten, another team takes the jobs that are left at the end of a shift.
fn hand_over(_jobs: Int, _chore: Chore) -> List<Outcome<Int>> { [Outcome { to: 0, chance: 0.9 }] }

fn main() {
  periods: List<Period<Load, Chore>> = [
    Period { end: 3.0, kind: :quiet },
    Period { end: 5.0, kind: :rush },
    Period { end: 8.0, kind: :quiet, event: :hand_over },
  ]

  var model = ScheduledModel.with_events(0, Schedule.new(periods, :start_over), queue, hand_over)
  overflow = model.first_arrival([8.0], jobs => jobs > 20)[0]
  Console.print(overflow.chance.low.to_fixed(4))  // 0.4718 to be over 20 at some point in a shift

  shift = model.at([8.0])[0]
  cost = shift.reward(((jobs, load)) => F64(jobs) * (if load == :rush { 3.0 } else { 1.0 }))
  Console.print(cost.counted.to_fixed(4))  // 102.3706, if a job-hour costs 3 in the rush

  later = model.at([13.0])[0]
  Console.print(later.chance(((jobs, _)) => jobs > 20).low.to_fixed(4))  // 0.3738 after the next rush
}
```

| Call | What it gives |
|-|-|
| `Schedule.new(periods, afterward)` | A schedule. The first period begins at zero. After the last, it will `:start_over` without end, or `:keep_last_kind` for good, with no more events. A kind or an event is any value that can be a Map's key. |
| `ScheduledModel<State, Kind>.new(start, schedule, transitions)` | A model with no events, whose periods are each a `Period<Kind>`. `transitions` is given a state and a kind. |
| `ScheduledModel.with_events(start, schedule, transitions, outcomes)` | A model with events. `outcomes` is given a state and an event, and lists where it moves to. Whatever chance is left stays put. All states move at once, and only once. |
| `model.at(times)`, `model.first_arrival(times, is_target)` | The same answers as a Model's, but about `(state, kind)` pairs, so a condition or a reward may depend on both. `visits` lists a state once for each kind that it was reached under. A target is just a state. An event can reach one, and never moves anything out of one. |
| `model.last_refused()` | The `from` and `to` of the latest bad rate or chance, and the kind or event that it was `listed_for`. |

**An answer for a period's end is from before its event,** and has that period's kind. A time counts
as an end if it's after it by at most 5e-16 of the time, and by less than 1. So whole numbers are
exact, and 2.1 is the end of the third period of 0.7, though 3 × 0.7 rounds to just under it. Any
other time is taken as it is. A period lasts just as long in every repeat, however late.

The limits apply to the whole question, with one remainder, and a state counts once toward
`max_states`. `transitions` is asked at most once about each state and kind, and `outcomes` about each
state and event. They're only asked about explored states, and the kinds and events that a question
reaches.

`Schedule.new` fails with `BadSchedule` if there are no periods, or an end isn't finite, above zero
and after the one before. A question can also fail with `BadChance`, if an event's chance is negative
or isn't finite, or a state's chances add up to over 1 + 1e-12. A total that's over one by less
counts as one. It fails at once with `TooStiff` if it would enter a period that's shorter than the
gap between neighboring F64s at that time. The failure's `rate` is then one over the period's length.

## Starting from several states
If you don't know which state a model starts in, list the possible ones with their chances. Each
answer is the average of those from each start alone, weighted by their chances.

```stet
import local/state_chances { Model, Start, Transition }

fn queue(jobs: Int) -> List<Transition<Int>> {
  [
    Transition { to: jobs + 1, rate: 9.0 },
    Transition { to: jobs - 1, rate: if jobs > 0 { 10.0 } else { 0.0 } },
  ]
}

fn main() {
  // Half of the shifts begin with an empty queue, and the rest with jobs left over.
  backlog: List<Start<Int>> = [
    Start { state: 0, chance: 0.5 },
    Start { state: 5, chance: 0.3 },
    Start { state: 15, chance: 0.2 },
  ]

  var model = Model.from_starts(backlog, queue)
  overflow = model.first_arrival([8.0], jobs => jobs > 20)[0]
  Console.print(overflow.chance.low.to_fixed(4))  // 0.1434 to be over 20 at some point
}
```

| With one start | With a list |
|-|-|
| `Model.new` | `Model.from_starts(starts, transitions)` |
| `ScheduledModel<State, Kind>.new` | `ScheduledModel<State, Kind>.from_starts(starts, schedule, transitions)` |
| `ScheduledModel.with_events` | `ScheduledModel.from_starts_with_events(starts, schedule, transitions, outcomes)` |

The chances are those at time zero, and on a schedule they come under the first period's kind. A
state that's listed twice has the sum of its chances, and a chance of zero is ignored. A start that's
a target is reached at time zero, with its chance.

A start that isn't a target is explored as any state is, likeliest first, and counts toward
`max_states`. So one that the tolerance can afford to leave out, or that there's no room for, may be
in the remainder, even at time zero.

The chances have to add up to one, and a total that's within 1e-12 of one counts as one. A list is
refused as the model is made, with `BadStarts`:
- `:empty` if it has no starts.
- `:chance(position, chance)` for its first chance that's negative or isn't finite. Positions count
  from zero.
- `:total(total)` if the chances are fine one by one, but their total is further from one.

## Where the states are spent
States are explored in rounds, greatest leaks first, and a path doesn't get ahead of a much likelier
one by being faster. Where paths part, one that's under a third as likely as the likeliest waits its
turn. A path that's found in the middle of a round can only take that round's allowance of states.
A starting state's chance counts as a leak into it.

Beside taking one greatest leak at a time, this is the remainder at the state limit:
- **On small drawn chains,** it averages 4% more, and is 2.6 times as great at the worst seen. From
  several starts, that's 5% and 3.7 times.
- **On drawn forks,** with up to three slow lines and two endless fast ones, it's seldom over 7 times
  at any limit, and just over ten times at the worst seen. Where a few states would meet the
  tolerance, the question stays far from the limit, on all but about 1 fork in 2,500. That goes for a
  list of starts on the lines too.

No ratio holds for every model, and a higher limit can still give a worse answer. On forks with up
to 16 slow lines, the worst seen was 43 times. These are the limits that are left:
- Paths within a factor of three count as equally likely, so a fast one can take the states from
  several such. Even one that the tolerance can afford doesn't wait for a path that's under 1%
  likelier.
- Paths only wait where there are at most 64 leaks, for five rounds of a question, and while their
  own leaks stay the same. Otherwise an unlikely one can take an allowance in each round. That's
  2,000 states at first with the default limit, and near the limit it's seven eighths of the room. A
  likely path that needs more than the rest is left unfinished.
- On a schedule, what has built up in an unexplored state is followed by the rates in force when
  it's explored. That waits for a period that feeds the state, but a path can still look likelier
  than it is. The bounds hold all the same.

## Cost and rounding
The method is uniformization, which takes about one step for each jump that the fastest likely state
would make in the time asked for. A question goes over that time several times, as it finds more
states. So don't model an instant change as a huge rate. Once a model has come to rest, a later time
costs next to nothing, however far off it is. But one that's slow to get there takes every step,
and so does a schedule that starts over: each period and each event takes at least one. A fast period
costs only for its own length.

Each step visits the states that hold probability, and can add about 1e-16 of rounding to a chance,
which the bounds don't include. It's under 1e-15 even where a state has 100,000 ways in or out. Each
period can add as much to an expected time, in proportion to it. Each snapshot keeps its own list of
states. These times are from bench/main.stet, on one core:

| Model | States | Steps in all | Time |
|-|-:|-:|-:|
| Four machines over ten years | 4 | 34,000,000 | 1.5 s |
| A walk in three dimensions, at 200 times | 41,000 | 6,800 | 6 s, in 440 MB |
| The same walk, at one later time | 520,000 | 2,600 | 12 s, in 310 MB |
| A count of 100,000 arrivals | 102,000 | 640,000 | 13 s |
| The walk, later still, stopped by the state limit | 1,000,000 | 5,800 | 55 s, in 480 MB |

## Limiting the steps
**By default nothing limits the steps,** so one mistyped rate or time can keep a question running
without end. If those come from your own users, import `Limits` and set `max_steps` to 1 or more:

```stet
shift = model.at([8.0], Limits { max_steps: 1_000_000 })[0]
```
A question that needs more fails with `TooManySteps { max_steps }`, and gives no partial answer. One
that needs no more gives exactly the answer that it would with no limit. Every step counts, even in
work that's done again or thrown away. Each question starts from zero, and after a failure the model
answers as ever.

- **To be enough,** allow roughly 20 steps for each jump of the fastest likely state, which is its
  total rate times the latest time, and 1,000 more for each time that you ask about. A tolerance far
  below the default takes more. The queue at the top of this page makes 152 jumps, in 1,650 steps.
- **On a schedule,** allow 100 steps for each jump, and 5,000 more for each period that's entered,
  counting every repeat, besides the 1,000 for each time. A period's jumps are its length times the
  greatest total rate under its kind, among the states that are ever likely. Most schedules take far
  fewer: the shift above makes 152 jumps in 3 periods, in 1,900 steps.
- **To be quick,** reckon on 10 ns a step for each state that holds probability, or more if states
  have many transitions. A million steps suits most small models, and takes a fraction of a second
  with a few states. With a million states it takes hours, so lower `max_states` as well. A period
  or an event costs about as much as a few dozen more steps.

## What's proved, checked and tested
**That the numbers are right, and that the true value lies within the bounds, is only tested.** The
proofs are about what's refused, the limits, and the range of an answer.

**Proved,** with or without a schedule, for the few types of state that this project uses, and for
calls that return:
- **Questions.** One fails with `BadQuestion` exactly when a time or a limit is out of range. If it
  succeeds, there's one answer for each time, labeled with that time.
- **Schedules.** One is refused exactly when it has no periods, or an end isn't finite, above zero
  and after the one before. That each period and event then comes at its time is only tested.
- **Lists of starts.** One is refused exactly when it's empty, a chance is negative or isn't finite,
  or its total isn't within 1e-12 of one. The check names the first bad chance and its position, or
  else the total. It keeps exactly the states with a chance above zero, and the first state to be
  explored is a likeliest one that isn't a target. That each start has the right chance at time zero,
  even one that's a target, is only tested.
- **Rates and events' chances.** The check on a state's list never passes one that's negative,
  infinite or a NaN. Of the transitions, it keeps exactly those that have a positive rate and lead to
  another state. A state that isn't explored is never checked. These are only tested: that a question
  fails with `BadRate` or `BadChance` when it should, that it doesn't fail needlessly with those or
  with `TooStiff`, and that the steps use every transition and outcome.
- **The step limit.** A question never takes more steps than `max_steps`, counting all of its work,
  and fails with `TooManySteps` only once it has taken that many. That the failure names the limit,
  that a limit which is enough changes no answer, and that a question with a limit always comes to
  an end are only tested.
- **The state limit.** A question never explores more than `max_states` states. `meets_tolerance` is
  true exactly when the remainder is within the tolerance. That the tolerance is met unless the limit
  is reached is only tested.
- **Never negative.** No arithmetic in the package makes a negative chance or time, and no index is
  out of range. In a snapshot, each chance is from 0 to 1, and each time is from 0 to the snapshot's.
  The upper limits hold because answers are capped there. NaNs and exact sums are checked, as below.
- **Bounds.** Those from `chance` and `time_in`, and an arrival's `chance` and `wait`, are in order and
  in the same ranges. `high` is `low` plus what's left out, up to the top of the range.
- **The remainder.** As it's added up, it covers any one unexplored state's share, and what was
  dropped as too small to follow. That it's the whole sum of these is only tested.
- **Rewards.** One is refused exactly when the rate or the earnings of a state in the snapshot aren't
  finite, and otherwise reports the snapshot's missing time. Its `counted` is only tested, for its
  sign too.
- **At most once.** A model remembers what `transitions` and `outcomes` list. Across all of its
  questions, even those that fail, it requests no state twice for the same kind or event, and only
  requests explored states. That nothing else calls those two functions, that a kind or an event
  which comes again is known for the same, and that none is asked about before it's reached are only
  tested. The rule doesn't cover `is_target`, which is asked many times, even about unexplored states.
- **Where states are spent.** A state's leak is the probability that has flowed into it while it's
  unexplored. Each round sets a bar, and explores a state only once its leak reaches that. It begins
  with the known leaks, and passes none over for a smaller one. The bar is low for an allowance of
  states, and high for the rest of the room, which is at least an eighth.

  The low bar is at least a thousandth, and the high one a third, of whichever is smaller: the
  greatest known leak, or the last bar. Neither is above that leak. Both are at most half of the last
  bar, except in up to five rounds that make a path wait. So even the high bar can be far below the
  greatest leak, and **it isn't proved that the likeliest paths get the states.** That, and finding
  the leaks, are only tested. REVIEWS.md has a model where they don't get them.

**Checked as it runs,** with a panic if a bug ever broke them:
- No chance or time in an answer is a NaN, and no exact sum of chances or times is negative.
- Every few thousand steps, the chances and the remainder add up to within 1e-6 of one, and the times
  add up as nearly. Both are then rescaled, so that the steps' rounding can't build up in the totals.
- A few facts that the proofs assume, such as that a state's number is known. `stet prove -v` lists
  these panics.

**Only tested,** besides what's named above:
- That the numbers are right and the bounds hold the truth, against textbook formulas and against a
  matrix exponential on generated chains. That comparison is in proportion to each value, so it
  covers chances that are far below the tolerance. It's made on generated schedules too.
- That each answer from several starts is the weighted average of those from each alone, by the same
  comparisons. And that a list of one start gives exactly that state's answers, in the same steps.
- That cutting a period in two, writing the repeats out or asking about more times changes no answer
  by more than the remainder and rounding.
- That rounding doesn't grow with the number of ways into or out of a state, on generated models.
- How near the rounds come to taking one greatest leak at a time, on fixed samples of chains and
  of forks, from one start and from several, and on forks with schedules.
- That the advice on steps is enough, on fixed samples of queues, with and without schedules,
  from one start and from several.
- That the package can be added to a new project without an error, and that the examples above run
  there. The scripts in slow/ do that, and release a program that uses it. They're run by hand.
