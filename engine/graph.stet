// Numbers the user's states, and remembers each one's transitions for each cause, so that they're
// requested once.

import math { ExactSum }
import ./amounts { Amount, sum_by_halves }
import ./timetable

// A way out of a state, and how many times it would be taken for each unit of time spent there.
pub data Transition<State: Owned> { to: State, rate: F64 }

// What moves the states: a kind of period or an event, by its number. An event is like one tick of
// a clock whose rate is one, so its transitions have their chances for rates.
pub type Cause = kind(Size) | event(Size)

// A state's chances in an event may add up to this, which allows for their rounding.
const greatest_total = 1.0 + 1e-12

// A transition, by its states' numbers, whose rate is negative, isn't finite or makes the total
// too great.
pub data BadEdge { from: Size, to: Size, cause: Cause, rate: F64 }

// A transition to another state, by that state's number.
pub data Edge { to: Size, rate: Amount }

// A state's transitions, and the sum of their rates.
pub data Row { edges: List<Edge> = [], exit_rate: Amount = 0.0 }

// A refusal is remembered too, so that a later question doesn't request the state again.
type Listing = listed(Row) | refused(BadEdge)

// A state's number is its position in `states`. Its listing for the first kind is there too, which
// spares a model with fixed rates a lookup in each stretch.
pub type Graph<State: Key + Copy + Owned> {
  states: Map<State, Listing?> = Map(),
  other_listings: Map<(Size, Cause), Listing> = Map(),
  // The starting states have the first numbers, and these chances at time zero.
  pub readonly start_chances: List<Amount>,
}
  claim every key, _ in @other_listings { key.0 < @states.size }

const first_cause = Cause.kind(timetable.first_kind)

pub fn Graph.new(start: State) -> Graph<State> {
  Graph<State>.from_chances(Map<State, Amount>.of_pairs([(start, 1.0)]))
}

// The chances add up to one.
pub fn Graph.from_chances(starts: Map<State, Amount>) -> Graph<State> {
  var graph = Graph<State> { start_chances: starts.values() }
  for state, _ in starts { _ = graph.number_of(state) }
  graph
}

pub fn Graph.state(self, number: Size) -> read State {
  claim number < @states.size

  if number >= @states.size { panic("the number came from this graph") }
  @states.key_at(number)
}

// Returns a state's row, and requests its transitions if this is the first time.
pub inline fn Graph.row(
  edit self,
  number: Size,
  cause: Cause,
  transitions: fn(State, Cause) -> List<Transition<State>>,
) -> Row fails BadEdge {
  require number < @states.size

  // Only this state is requested, and only if it hasn't been before. It's on record afterward.
  claim request.calls.size <= 1
  claim before request<State>(state, asked, _) {
    state == (old self).state(number)
      and asked == cause
      and is_first_request(state, cause, old self)
  }

  claim @was_requested(@state(number), cause)
  claim @records_requests_since(old self)
  claim @keeps_numbers_of(old self)

  if @listing(number, cause) is none {
    listed = request(@state(number), cause, transitions)
    listing = match cause {
      :kind(_) => @listing_of(number, cause, listed)
      :event(_) => @event_listing_of(number, cause, listed)
    }

    @record(number, cause, listing)
  }

  listing = @listing(number, cause) else panic("the state's transitions were just requested")
  match listing {
    :listed(row) => row
    :refused(problem) => fail problem
  }
}

fn Graph.record(edit self, number: Size, cause: Cause, take listing: Listing) {
  require number < @states.size

  if cause == first_cause {
    @states.value_at(number) = listing
  } else {
    @other_listings[(number, cause)] = listing
  }
}

fn Graph.listing(self, number: Size, cause: Cause) -> read Listing? {
  require number < @states.size

  if cause != first_cause { return @other_listings.get((number, cause)) }
  if @states.value_at(number) is some(listing) { listing } else { none }
}

pub spec fn Graph.was_requested(self, state: State, cause: Cause) -> Bool {
  opaque

  @states.position(state) is some(number) and @listing(number, cause) is not none
}

spec fn Graph.keeps_numbers_of(self, earlier: Graph<State>) -> Bool {
  @states.size >= earlier.states.size
    and every number in 0..earlier.states.size { @state(number) == earlier.state(number) }
}

// The state wasn't requested for this cause before the call that a claim is about, or so far during
// it. `earlier` is the graph as that call found it.
pub spec fn is_first_request<State: Key + Copy + Owned>(
  state: State,
  cause: Cause,
  earlier: Graph<State>,
) -> Bool {
  not earlier.was_requested(state, cause) and not request<State>(state, cause, _) called
}

// No earlier request has been forgotten, and each one that this call has made is on record too.
pub spec fn Graph.records_requests_since(self, earlier: Graph<State>) -> Bool {
  every state: State, cause: Cause {
    @was_requested(state, cause)
      == (earlier.was_requested(state, cause) or request<State>(state, cause, _) called)
  }
}

// The user's function is only called from here, so that claims can count its calls.
fn request<State: Owned>(
  state: State,
  cause: Cause,
  transitions: fn(State, Cause) -> List<Transition<State>>,
) -> List<Transition<State>> {
  transitions(state, cause)
}

fn Graph.listing_of(
  edit self,
  from: Size,
  cause: Cause,
  transitions: [Transition<State>],
) -> Listing {
  require from < @states.size

  claim @keeps_numbers_of(old self)
  claim every state: State, other: Cause {
    @was_requested(state, other) == (old self).was_requested(state, other)
  }

  claim if result is :listed(_) {
    every transition in transitions { transition.rate >= 0.0 and transition.rate.is_finite() }
  }

  // No transition is lost, however small its rate, and none is added or merged with its twin.
  spec source = old @state(from)

  claim if result is :listed(listed) { @are_edges_for(listed.edges, ways_out(transitions, source)) }

  // No clock could keep up with an infinite rate.
  claim if result is :listed(listed) { listed.exit_rate.is_finite() }

  // The rough total only serves to name the rate that overflows it.
  var edges = List<Edge>(), rough_total = 0.0
  for Transition { to, rate } in transitions {
    invariant @keeps_numbers_of(old self)

    // Neither of these changes any chance, and a loop's rate would only speed up the clock.
    is_idle = rate == 0.0 or to == @state(from)
    if not is_idle { rough_total += rate }
    if rate < 0.0 or not rate.is_finite() or not rough_total.is_finite() {
      return :refused(BadEdge { from, to: @number_of(to), cause, rate })
    }

    if not is_idle { edges.push(Edge { to: @number_of(to), rate }) }
  }

  // This can still overflow, by rates that were too small to change the rough total.
  exit_rate = sum_by_halves(edges, edge => edge.rate)
  if not exit_rate.is_finite() {
    last = edges.last() else panic("a total that overflows has a rate in it")
    return :refused(BadEdge { from, to: last.to, cause, rate: last.rate })
  }

  :listed(Row { edges, exit_rate })
}

// A move to the same state is kept, since its chance may be too small to show in what's left.
fn Graph.event_listing_of(
  edit self,
  from: Size,
  cause: Cause,
  moves: [Transition<State>],
) -> Listing {
  require from < @states.size

  claim @keeps_numbers_of(old self)
  claim every state: State, other: Cause {
    @was_requested(state, other) == (old self).was_requested(state, other)
  }

  claim if result is :listed(listed) {
    not (listed.exit_rate > 1.0)
      and every move in moves { move.rate >= 0.0 and move.rate.is_finite() }
  }

  // The rounding of a plain sum of many chances could refuse a good list.
  var edges = List<Edge>(), sum = ExactSum.new()
  for Transition { to, rate: chance } in moves {
    sum.add(chance)
    if chance < 0.0 or not chance.is_finite() or sum.value() > greatest_total {
      return :refused(BadEdge { from, to: @number_of(to), cause, rate: chance })
    }

    if chance > 0.0 { edges.push(Edge { to: @number_of(to), rate: chance }) }
  }

  total = Amount.of(sum.value()) else panic("a sum of chances isn't negative")
  if total > 1.0 {
    for edit edge in edges { edge.rate /= total }
  }

  :listed(Row { edges, exit_rate: min(total, 1.0) })
}

spec fn ways_out<State: Key + Copy + Owned>(
  transitions: [Transition<State>],
  from: State,
) -> [Transition<State>] {
  transitions.filter(way => way.rate != 0.0 and way.to != from)
}

spec fn Graph.are_edges_for(self, edges: [Edge], ways: [Transition<State>]) -> Bool {
  edges.size == ways.size and every at, edge in edges {
    edge.rate == ways[at].rate and edge.to < @states.size and @states.key_at(edge.to) == ways[at].to
  }
}

fn Graph.number_of(edit self, state: State) -> Size { @states.position_or_insert(state, none) }
