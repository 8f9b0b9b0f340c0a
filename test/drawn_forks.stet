// Measures the rounds against taking one greatest leak at a time, on forks: models whose start
// leads into slow lines that end, and fast ones that don't. The forks are the same on every run.

import random
import state_chances {
  Limits, Model, Period, Schedule, ScheduledModel, Snapshot, Start, Transition,
}

const time = 5000.0
const slow_rate = 0.01
const fast_rate = 1000.0

// A line with no length is fast and endless.
data Line { chance: F64, length: Int? }

// The start is reached from the far end of a stem, which is a fast line of that many states. Or
// else there's no such start, and the model is given a list of the lines' first states.
data Fork { stem: Int, lines: List<Line>, origin: Origin }

type Origin = one_start | start_list

type Place = stem(Int) | along(Size, Int)
data Strayed { about: Text }

fn transitions(place: Place, fork: Fork) -> List<Transition<Place>> {
  match place {
    :stem(0) => List.filled_by(fork.lines.size, at => {
      Transition { to: :along(at, 1), rate: fast_rate * fork.lines[at].chance }
    })
    :stem(left) => [Transition { to: :stem(left - 1), rate: fast_rate }]
    :along(line, step) => {
      length = fork.lines[line].length
      if step == length { return [] }
      rate = if length is none { fast_rate } else { slow_rate }
      [Transition { to: :along(line, step + 1), rate }]
    }
  }
}

fn Fork.ask(self, limits: Limits) -> Snapshot<Place> {
  starts = List.filled_by(@lines.size, at => Start<Place> {
    state: :along(at, 1),
    chance: @lines[at].chance,
  })

  var model = match @origin {
    :one_start => Model<Place>.new(:stem(@stem), transitions(_, self))
    :start_list => Model<Place>.from_starts(starts, transitions(_, self))
  }

  model.at([time], limits)[0]
}

// Returns a number from 1 down to 10 to the minus `digits`.
fn draw_fraction(edit rng: random.Rng, digits: F64) -> F64 { 10.0.pow(-digits * rng.float()) }

// One to three slow lines, whose chances may be alike or far apart, and one or two fast ones.
fn draw_fork(edit rng: random.Rng, origin: Origin) -> Fork {
  fast = List.filled_by(1 + rng.below(2), _ => {
    Line { chance: 0.1 * draw_fraction(edit rng, 4.0), length: none }
  })

  digits = F64(rng.below(5))
  weights = List.filled_by(1 + rng.below(3), _ => draw_fraction(edit rng, digits))
  scale = (1.0 - fast.sum(line => line.chance)) / weights.sum()
  slow = weights.map(weight => Line { chance: weight * scale, length: 3 + rng.below(28) })
  Fork { stem: if rng.below(4) == 0 { 3 } else { 0 }, lines: slow + fast, origin }
}

// The states that come before the lines.
fn Fork.lead_size(self) -> Int {
  if @origin == :one_start { @stem + 1 } else { 0 }
}

fn Fork.slow_size(self) -> Int { @lead_size() + @lines.sum(line => line.length else 0) }

// Returns what leaks out of a line once that many of its states are explored. A slow line's jumps
// are a Poisson count. The instant that it takes to get into the line is left out.
fn Line.leak(self, explored: Int) -> F64 {
  length = @length else return @chance
  if explored == length { return 0.0 }

  mean = slow_rate * time
  too_few = List.filled_by(explored, jumps => {
    (F64(jumps) * mean.ln() - mean - F64(jumps + 1).ln_gamma()).exp()
  })

  @chance * (1.0 - too_few.sum())
}

// Returns the plain search's remainder, and how many states it explores.
fn Fork.plain_search(self, limits: Limits) -> (F64, Int) {
  var explored = List.filled(@lines.size, 0), leaks = @lines.map(line => line.chance)
  var size = @lead_size()
  while size < limits.max_states and leaks.sum() > limits.tolerance {
    at = leaks.find_max_by(leak => leak) else panic("a fork has lines")
    explored[at] += 1
    leaks[at] = @lines[at].leak(explored[at])
    size += 1
  }

  (leaks.sum(), size)
}

// Prints how many of the values are above `most`, and returns whether none is.
fn are_at_most(about: Str, values: [F64], most: F64) -> Bool {
  above = values.count(value => not (value <= most))
  Console.print("{about}: {above} of {values.size} over {most}, the worst {values.max() else 0.0}")
  above == 0 and not values.is_empty()
}

// Returns the remainder as a multiple of the plain search's, or 1 if it's within the tolerance.
fn Fork.remainder_ratio(self, limits: Limits) -> F64 {
  snapshot = @ask(limits)
  if snapshot.meets_tolerance { return 1.0 }
  if snapshot.explored_count != limits.max_states { fail Strayed { about: "the states explored" } }
  snapshot.remainder / @plain_search(limits).0
}

fn draw_tolerance(edit rng: random.Rng) -> F64 {
  if rng.below(2) == 0 { 1e-9 } else { 0.1 * draw_fraction(edit rng, 4.0) }
}

fn is_near_at_any_limit(edit rng: random.Rng, origin: Origin) -> Bool {
  ratios = List.filled_by(400, _ => {
    max_states = (3000.0 * draw_fraction(edit rng, 3.0)).to_int() else panic("it's 3 to 3,000")
    draw_fork(edit rng, origin)
      .remainder_ratio(Limits { tolerance: draw_tolerance(edit rng), max_states })
  })

  are_at_most("{origin.name}: the remainder's ratio, at any limit", ratios, 10.0)
}

// Here a few states that are spent too soon leave a slow line unfinished.
fn is_near_at_a_tight_limit(edit rng: random.Rng, origin: Origin) -> Bool {
  ratios = List.filled_by(1000, _ => {
    fork = draw_fork(edit rng, origin)
    max_states = fork.slow_size() + rng.below(3) * rng.below(20)
    fork.remainder_ratio(Limits { tolerance: draw_tolerance(edit rng), max_states })
  })

  are_at_most("{origin.name}: the remainder's ratio, with few states to spare", ratios, 10.0)
}

fn Fork.share_used(self, limits: Limits) -> F64 {
  F64(@ask(limits).explored_count) / F64(limits.max_states)
}

// The tolerance can afford the fast lines, sometimes only just.
fn stays_far_from_the_limit(edit rng: random.Rng, origin: Origin) -> Bool {
  var shares = List<F64>()
  while shares.size < 300 {
    fork = draw_fork(edit rng, origin)
    endless = fork.lines.sum(line => if line.length is none { line.chance } else { 0.0 })
    limits = Limits { tolerance: endless * (1.01 + 3.0 * rng.float()), max_states: 2000 }
    if fork.plain_search(limits).1 > fork.slow_size() { continue }
    share = fork.share_used(limits)

    // A list is held to what the same lines do from one start, where that's over the mark itself.
    // NOTES.md has the open question about those.
    if origin == :start_list and share > 0.1 {
      if share <= Fork { ..fork, origin: :one_start }.share_used(limits) { continue }
    }

    shares.push(share)
  }

  are_at_most(
    "{origin.name}: the share of the limit that's used, where few states would do",
    shares,
    0.1,
  )
}

fn transitions_in(place: Place, _kind: Int, fork: Fork) -> List<Transition<Place>> {
  transitions(place, fork)
}

// A state that reaches the bar as a period ends has to wait, which mustn't hold up a slow line.
fn is_near_when_cut_into_periods(edit rng: random.Rng) -> Bool {
  ratios = List.filled_by(300, _ => {
    fork = draw_fork(edit rng, :one_start)
    limits = Limits { max_states: fork.slow_size() + rng.below(3) * rng.below(100) }
    period = Period<Int> { end: 2000.0 * draw_fraction(edit rng, 2.0), kind: 0 }
    schedule = Schedule<Int>.new([period], :start_over)
    var model =
      ScheduledModel<Place, Int>.new(:stem(fork.stem), schedule, transitions_in(_, _, fork))
    model.at([time], limits)[0].remainder / fork.plain_search(limits).0
  })

  are_at_most("the remainder's ratio, on a schedule", ratios, 10.0)
}

fn main() {
  var rng = random.new(1)
  verdicts = [
    is_near_at_any_limit(edit rng, :one_start),
    is_near_at_a_tight_limit(edit rng, :one_start),
    stays_far_from_the_limit(edit rng, :one_start),
    is_near_when_cut_into_periods(edit rng),
    is_near_at_any_limit(edit rng, :start_list),
    is_near_at_a_tight_limit(edit rng, :start_list),
    stays_far_from_the_limit(edit rng, :start_list),
  ]

  if verdicts.has(false) { fail Strayed { about: "the forks" } }
}
