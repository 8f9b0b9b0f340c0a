// Models whose rates follow a schedule.

part of state_chances

// A period lasts from the end of the one before it, or from zero, until `end`. Its event, if it has
// one, happens then.
pub data Period<Kind: Owned, Event: Owned = NoEvent> { end: F64, kind: Kind, event: Event? = none }

// The type of event for a schedule that has none.
pub data NoEvent {}

// What follows the last period: the schedule starts over without end, or that period's kind is kept
// for good.
pub type Afterward = start_over | keep_last_kind

// `not_after` has an end, and the time when its period would begin.
pub type BadSchedule = no_periods | not_finite(F64) | not_after(F64, F64)

pub BadSchedule is Shown {
  fn text(self) -> Text {
    match self {
      :no_periods => "a schedule needs at least one period"
      :not_finite(end) => "a period's end has to be finite, but one is {end}"
      :not_after(end, start) =>
        "a period that begins at {start} has to end after that, but ends at {end}"
    }
  }
}

// The timetable numbers the kinds and the events by their positions in these sets.
pub type Schedule<Kind: Key + Copy + Owned, Event: Key + Copy + Owned = NoEvent> {
  kinds: Set<Kind>,
  events: Set<Event>,
  periods: Timetable,
}

pub fn Schedule.new(periods: [Period<Kind, Event>], afterward: Afterward) -> Schedule<Kind, Event>
    fails BadSchedule {
  claim succeeds == are_in_order(periods)

  var kinds = Set<Kind>(), events = Set<Event>(), spans = List<Span>(), start: Amount = 0.0
  for Period { end, kind, event } in periods {
    if not end.is_finite() { fail :not_finite(end) }
    if end <= start { fail :not_after(end, start) }
    spans.push(Span {
      start,
      length: end - start,
      kind: number_in(edit kinds, kind),
      event: event.map(name => number_in(edit events, name)),
    })

    start = end
  }

  last = spans.last() else fail :no_periods
  timetable = match afterward {
    :start_over => Timetable.new(spans, start)
    :keep_last_kind => {
      kept = Span { start, length: F64.infinity(), kind: last.kind }
      Timetable.new(spans + [kept], F64.infinity())
    }
  }

  Schedule { kinds, events, periods: timetable }
}

spec fn are_in_order<Kind: Owned, Event: Owned>(periods: [Period<Kind, Event>]) -> Bool {
  periods.size > 0 and every at, period in periods {
    period.end.is_finite() and period.end > if at == 0 { 0.0 } else { periods[at - 1].end }
  }
}

fn number_in<Name: Key + Copy + Owned>(edit names: Set<Name>, name: Name) -> Size {
  names.add(name)
  names.position(name) else panic("the name was just added")
}

fn name_in<Name: Key + Copy + Owned>(names: Set<Name>, number: Size) -> Name {
  if number >= names.size { panic("the number came from this schedule") }
  names.key_at(number)
}

// A state that an event may move to, and the chance that it does.
pub data Outcome<State: Owned> { to: State, chance: F64 }

// An event's chance is negative or isn't finite, or it takes its state's total over 1 + 1e-12.
// `ScheduledModel.last_refused` gives the states and the event.
pub data BadChance { chance: F64 }

pub BadChance is Shown {
  fn text(self) -> Text {
    if @chance < 0.0 or not @chance.is_finite() {
      return "an event's chances have to be finite and 0 or more, but one is {@chance}"
    }

    "a state's chances in an event can't add up to over 1, but the chance {@chance} takes them over"
  }
}

// A Model whose rates depend on the kind of period. Its answers are about pairs of a state and a
// kind, so a condition or a reward can depend on both.
pub type ScheduledModel<State: Key + Copy + Owned, Kind: Key + Copy + Owned, Event: Key + Copy + Owned = NoEvent> {
  states: Graph<State>,
  schedule: Schedule<Kind, Event>,
  transitions: fn(State, Kind) -> List<Transition<State>>,
  outcomes: fn(State, Event) -> List<Outcome<State>>,
  refused: BadEdge? = none,
}
  claim every method { @states.records_requests_since(old @states) }

// Makes a model whose schedule has no events. `transitions` is a named function, as for a Model.
pub fn ScheduledModel.new(
  start: State,
  take schedule: Schedule<Kind>,
  take transitions: fn(State, Kind) -> List<Transition<State>>,
) -> ScheduledModel<State, Kind> {
  ScheduledModel<State, Kind>.with_events(start, schedule, transitions, no_outcomes<State>)
}

fn no_outcomes<State: Owned>(_state: State, _event: NoEvent) -> List<Outcome<State>> { [] }

// `outcomes` lists where an event moves a state. Whatever chance is left stays put.
pub fn ScheduledModel.with_events(
  start: State,
  take schedule: Schedule<Kind, Event>,
  take transitions: fn(State, Kind) -> List<Transition<State>>,
  take outcomes: fn(State, Event) -> List<Outcome<State>>,
) -> ScheduledModel<State, Kind, Event> {
  ScheduledModel { states: Graph.new(start), schedule, transitions, outcomes }
}

// As `new`, but from one of several states, as for `Model.from_starts`. Their chances come under
// the first period's kind.
pub fn ScheduledModel.from_starts(
  starts: [Start<State>],
  take schedule: Schedule<Kind>,
  take transitions: fn(State, Kind) -> List<Transition<State>>,
) -> ScheduledModel<State, Kind> fails BadStarts {
  ScheduledModel<State, Kind>.from_starts_with_events(
    starts,
    schedule,
    transitions,
    no_outcomes<State>,
  )
}

// As `with_events`, but from one of several states.
pub fn ScheduledModel.from_starts_with_events(
  starts: [Start<State>],
  take schedule: Schedule<Kind, Event>,
  take transitions: fn(State, Kind) -> List<Transition<State>>,
  take outcomes: fn(State, Event) -> List<Outcome<State>>,
) -> ScheduledModel<State, Kind, Event> fails BadStarts {
  claim succeeds == starting.make_sense(starts)

  states = Graph.from_chances(starting.chances_of(starts))
  ScheduledModel { states, schedule, transitions, outcomes }
}

// Returns a snapshot for each of the times, which may be in any order. One for a period's end is
// from before its event.
pub fn ScheduledModel.at(
  edit self,
  times: [F64],
  limits: Limits = Limits {},
) -> List<Snapshot<(State, Kind)>>
    fails BadQuestion | BadRate | BadChance | TooStiff | TooManySteps {
  claim (fails BadQuestion) == not makes_sense(times, limits)
  claim if succeeds { result.size == times.size }
  claim if succeeds {
    every at, snapshot in result { answers(snapshot, times[at], limits) }
  }

  claim before graph.request<State>(state, cause, _) {
    graph.is_first_request(state, cause, old @states)
  }

  claim steps.keeps_to(limits.max_steps)
  claim if fails TooManySteps(_) { limits.max_steps == steps.taken() }

  @snapshots(times, _ => false, limits)
}

// For each of the times, returns the chance that a target state has been reached by then, even if
// it has been left since.
pub fn ScheduledModel.first_arrival(
  edit self,
  times: [F64],
  is_target: fn(State) -> Bool,
  limits: Limits = Limits {},
) -> List<Arrival<(State, Kind)>>
    fails BadQuestion | BadRate | BadChance | TooStiff | TooManySteps {
  claim (fails BadQuestion) == not makes_sense(times, limits)
  claim if succeeds { result.size == times.size }
  claim if succeeds {
    every at, arrival in result { answers(arrival.stopped, times[at], limits) }
  }

  claim if succeeds {
    every arrival in result { arrival.allows_for_its_remainder() }
  }

  claim before graph.request<State>(state, cause, _) {
    graph.is_first_request(state, cause, old @states)
  }

  claim steps.keeps_to(limits.max_steps)
  claim if fails TooManySteps(_) { limits.max_steps == steps.taken() }

  arrivals_of(@snapshots(times, is_target, limits), ((state, _)) => is_target(state))
}

// A move that was refused, and what it was listed for.
pub data Refusal<State: Owned, Kind: Owned, Event: Owned = NoEvent> {
  from: State,
  to: State,
  listed_for: ListedFor<Kind, Event>,
}

pub type ListedFor<Kind: Owned, Event: Owned> = kind(Kind) | event(Event)

// Returns the move that the latest `BadRate` or `BadChance` was about.
pub fn ScheduledModel.last_refused(self) -> Refusal<State, Kind, Event>? {
  BadEdge { from, to, cause, .. } = try @refused
  Refusal { from: @states.state(from), to: @states.state(to), listed_for: @schedule.name_of(cause) }
}

fn Schedule.name_of(self, cause: Cause) -> ListedFor<Kind, Event> {
  match cause {
    :kind(number) => :kind(name_in(@kinds, number))
    :event(number) => :event(name_in(@events, number))
  }
}

// Returns snapshots of the model as it would be if it never left a target.
fn ScheduledModel.snapshots(
  edit self,
  times: [F64],
  is_target: fn(State) -> Bool,
  limits: Limits,
) -> List<Snapshot<(State, Kind)>>
    fails BadQuestion | BadRate | BadChance | TooStiff | TooManySteps {
  claim (fails BadQuestion) == not makes_sense(times, limits)
  claim if succeeds { result.size == times.size }
  claim if succeeds {
    every at, snapshot in result { answers(snapshot, times[at], limits) }
  }

  claim before graph.request<State>(state, cause, _) {
    graph.is_first_request(state, cause, old @states)
  }

  claim steps.keeps_to(limits.max_steps)
  claim if fails TooManySteps(_) { limits.max_steps == steps.taken() }

  checked = check_question(times, limits)
  var budget = Budget.new(checked.max_steps)
  findings = search.run(
    edit @states,
    (state, cause) => match @schedule.name_of(cause) {
      :kind(kind) => @transitions(state, kind)
      :event(event) =>
        @outcomes(state, event).map(way => Transition { to: way.to, rate: way.chance })
    },
    is_target,
    @schedule.periods,
    checked.times,
    checked.tolerance,
    checked.max_states,
    edit budget,
  ) catch BadEdge(edge) {
    @refused = edge
    if edge.cause is :event(_) { fail BadChance { chance: edge.rate } }
    fail BadRate { rate: edge.rate }
  }

  snapshots_of(findings, checked, place => {
    (@states.state(place.state), name_in(@schedule.kinds, place.kind))
  })
}
