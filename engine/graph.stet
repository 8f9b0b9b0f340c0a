// Numbers the user's states, and remembers each one's transitions so that they're requested once.

import ./amounts { Amount }

// A way out of a state, and how many times it would be taken for each unit of time spent there.
pub data Transition<State: Owned> { to: State, rate: F64 }

// A transition, by its states' numbers, whose rate is negative, isn't finite or makes the total
// overflow.
pub data BadEdge { from: Size, to: Size, rate: F64 }

// A transition to another state, by that state's number.
pub data Edge { to: Size, rate: Amount }

// A state's transitions, and the sum of their rates.
pub data Row { edges: List<Edge> = [], exit_rate: Amount = 0.0 }

// A refusal is remembered too, so that a later question doesn't request the state again.
type Listing = not_requested | listed(Row) | refused(BadEdge)

// A state's number is its position in the map.
pub type Graph<State: Key + Copy + Owned> { listings: Map<State, Listing> }

// The number of the state that a graph is made with.
pub const start = 0

pub fn Graph.new(first: State) -> Graph<State> {
  var graph = Graph<State> { listings: Map() }
  _ = graph.number_of(first)
  graph
}

pub fn Graph.state(self, number: Size) -> read State { @listings.key_at(number) }

// Returns a state's row, and requests its transitions if this is the first time.
pub fn Graph.row(edit self, number: Size, transitions: fn(State) -> List<Transition<State>>) -> Row
    fails BadEdge {
  if @listings.value_at(number) is :not_requested {
    listing = @listing_of(number, transitions(@state(number)))
    @listings.value_at(number) = listing
  }

  match @listings.value_at(number) {
    :listed(row) => row
    :refused(problem) => fail problem
    :not_requested => panic("the state's transitions were just requested")
  }
}

fn Graph.listing_of(edit self, from: Size, transitions: [Transition<State>]) -> Listing {
  var row = Row {}
  for Transition { to, rate } in transitions {
    // Neither of these changes any chance, and a loop's rate would only speed up the clock.
    is_idle = rate == 0.0 or to == @state(from)
    exit_rate = if is_idle { row.exit_rate } else { row.exit_rate + rate }
    if rate < 0.0 or not rate.is_finite() or not exit_rate.is_finite() {
      return :refused(BadEdge { from, to: @number_of(to), rate })
    }

    if is_idle { continue }
    row.edges.push(Edge { to: @number_of(to), rate })
    row.exit_rate = exit_rate
  }

  :listed(row)
}

fn Graph.number_of(edit self, state: State) -> Size {
  @listings.position_or_insert(state, :not_requested)
}
