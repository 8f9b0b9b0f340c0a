// The number of a graph's only starting state.
const start = 0

fn ways(pairs: [(Text, F64)]) -> List<Transition<Text>> {
  pairs.map(((to, rate)) => Transition { to, rate })
}

test "states are numbered as they're first named" {
  var graph = Graph<Text>.new("up")
  row = graph.row(start, :kind(0), (_, _) => ways([("slow", 1.0), ("down", 2.0), ("slow", 4.0)]))
  expect row.edges.map(edge => (edge.to, edge.rate)) == [(1, 1.0), (2, 2.0), (1, 4.0)]
  expect row.exit_rate == 7.0
  expect graph.state(2) == "down"
  expect graph.row(2, :kind(0), (_, _) => ways([("up", 3.0)])).edges
    == [Edge { to: start, rate: 3.0 }]
}

test "loops and rates of zero are left out" {
  var graph = Graph<Text>.new("up")
  expect graph.row(start, :kind(0), (_, _) => ways([("up", 1e300), ("down", 0.0), ("slow", -0.0)]))
    == Row {}
  expect graph.states.size == 1
}

test "a loop's rate doesn't count toward the total" {
  var graph = Graph<Text>.new("up")
  expect graph.row(start, :kind(0), (_, _) => ways([("up", 1e308), ("down", 1e308)])).exit_rate
    == 1e308
}

test "a bad rate is refused, even on a loop" {
  var graph = Graph<Text>.new("up")
  listed = ways([("slow", 1.0), (each("up", "down"), each(-1e-300, F64.infinity(), F64.nan()))])
  expect graph.row(start, :kind(0), (_, _) => listed) fails BadEdge { from: 0, .. }
}

test "rates whose total overflows are refused" {
  var graph = Graph<Text>.new("up")
  listed = ways([("slow", 1e308), ("down", 1e308)])
  expect graph.row(start, :kind(0), (_, _) => listed) fails BadEdge { from: 0, to: 2, .. }
}

test "a total is refused even if no one rate is great enough to take it over" {
  var graph = Graph<Text>.new("up")
  listed =
    ways([("slow", F64.max_value())]) + List.filled(40, Transition { to: "down", rate: 9e291 })
  expect graph.row(start, :kind(0), (_, _) => listed) fails BadEdge { from: 0, to: 2, .. }
}

test "a state is requested once, whether or not its rates are refused" {
  var graph = Graph<Text>.new("up"), requests = 0, refusals = 0
  rate = each(1.0, -1.0)
  for _ in 0..3 {
    _ = graph.row(start, :kind(0), (_, _) => {
      requests += 1
      ways([("down", rate)])
    }) catch _ {
      refusals += 1
    }
  }

  expect requests == 1
  expect refusals == if rate < 0.0 { 3 } else { 0 }
}

test "each kind has its own row, and all share the states' numbers" {
  var graph = Graph<Text>.new("up"), asked = List<Cause>()
  for kind in [0, 1, 0, 1] {
    row = graph.row(start, :kind(kind), (_, cause) => {
      asked.push(cause)
      ways([("down", F64(kind + 1))])
    })

    expect row.edges == [Edge { to: 1, rate: F64(kind + 1) }]
  }

  expect asked == [:kind(0), :kind(1)]
}

fn event_row(pairs: [(Text, F64)]) -> Row {
  var graph = Graph<Text>.new("up")
  graph.row(start, :event(0), (_, _) => ways(pairs))
}

test "an event's chance of staying counts toward its total, and one of zero is left out" {
  expect event_row([("up", 0.25), ("slow", 0.0), ("down", 0.5)])
    == Row { edges: [Edge { to: 0, rate: 0.25 }, Edge { to: 1, rate: 0.5 }], exit_rate: 0.75 }
  expect event_row([("up", 0.7), ("down", 0.4), ("slow", 0.1)]) fails BadEdge { to: 1, .. }
}

test "a bad chance is refused" {
  bad = each(-1e-300, 1.5, F64.max_value(), F64.infinity(), F64.nan())
  expect event_row([("slow", 0.5), (each("up", "down"), bad)]) fails BadEdge { from: 0, .. }
}

test "chances that add up to just over one count as one, and no more is allowed" {
  row = event_row([("slow", 0.5), ("down", 0.5 + 0.99e-12)])
  expect row.exit_rate == 1.0 and row.edges.sum(edge => edge.rate).is_near(1.0, 3e-16)
  expect event_row([("up", 1.0 + 1e-12)]).edges == [Edge { to: 0, rate: 1.0 }]
  expect event_row([("slow", 0.5), ("down", 0.5 + 1.01e-12)]) fails BadEdge { to: 2, .. }
}

test "a great many chances that add up to one are accepted" {
  count = each(100_000, 300_000, 1_000_000)
  expect event_row(List.filled(count, ("down", 1.0 / F64(count)))).exit_rate.is_near(1.0, 3e-16)
}
