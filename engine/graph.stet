// Numbers the user's states, and remembers each one's transitions so that they're requested once.

import ./amounts { Amount }

// A way out of a state, and how many times it would be taken for each unit of time spent there.
pub data Transition<State: Owned> { to: State, rate: F64 }

// A transition, by its states' numbers, whose rate is negative, isn't finite or makes the total
// overflow.
pub data BadEdge { from: Size, to: Size, rate: F64 }

// A transition to another state, by that state's number.
pub data Edge { to: Size, rate: Amount }

// A state's transitions, and the sum of their rates.
pub data Row { edges: List<Edge> = [], exit_rate: Amount = 0.0 }

// A refusal is remembered too, so that a later question doesn't request the state again.
type Listing = not_requested | listed(Row) | refused(BadEdge)

// A state's number is its position in the map.
pub type Graph<State: Key + Copy + Owned> { listings: Map<State, Listing> }

// The number of the state that a graph is made with.
pub const start = 0

pub fn Graph.new(first: State) -> Graph<State> {
  var graph = Graph<State> { listings: Map() }
  _ = graph.number_of(first)
  graph
}

pub fn Graph.state(self, number: Size) -> read State { @listings.key_at(number) }

// Returns a state's row, and requests its transitions if this is the first time.
pub fn Graph.row(edit self, number: Size, transitions: fn(State) -> List<Transition<State>>) -> Row
    fails BadEdge {
  require number < @listings.size

  // No state is requested twice: a request is only for a state that isn't marked as requested, it
  // marks that state, and no mark is ever lost.
  claim request.calls.size <= 1
  claim before request<State>(state, _) {
    state == (old self).state(number) and not (old self).was_requested(number)
  }

  claim @was_requested(number)
  claim every other in 0..old @listings.size {
    other < @listings.size
      and @state(other) == (old self).state(other)
      and (not (old self).was_requested(other) or @was_requested(other))
  }

  if @listings.value_at(number) is :not_requested {
    listing = @listing_of(number, request(@state(number), transitions))
    @listings.value_at(number) = listing
  }

  match @listings.value_at(number) {
    :listed(row) => row
    :refused(problem) => fail problem
    :not_requested => panic("the state's transitions were just requested")
  }
}

spec fn Graph.was_requested(self, number: Int) -> Bool {
  0 <= number < @listings.size and @listings.value_at(number) is not :not_requested
}

// The user's function is only called from here, so that claims can count its calls.
fn request<State: Owned>(
  state: State,
  transitions: fn(State) -> List<Transition<State>>,
) -> List<Transition<State>> {
  transitions(state)
}

fn Graph.listing_of(edit self, from: Size, transitions: [Transition<State>]) -> Listing {
  claim result is not :not_requested
  claim if result is :listed(_) {
    every transition in transitions { transition.rate >= 0.0 and transition.rate.is_finite() }
  }

  var row = Row {}
  for Transition { to, rate } in transitions {
    // Neither of these changes any chance, and a loop's rate would only speed up the clock.
    is_idle = rate == 0.0 or to == @state(from)
    exit_rate = if is_idle { row.exit_rate } else { row.exit_rate + rate }
    if rate < 0.0 or not rate.is_finite() or not exit_rate.is_finite() {
      return :refused(BadEdge { from, to: @number_of(to), rate })
    }

    if is_idle { continue }
    row.edges.push(Edge { to: @number_of(to), rate })
    row.exit_rate = exit_rate
  }

  :listed(row)
}

fn Graph.number_of(edit self, state: State) -> Size {
  @listings.position_or_insert(state, :not_requested)
}
