// A generic function is only proved for the types and the functions that it's given, so this gives
// them some. The package's users can't import it.

import ./engine/graph { Graph, Row, Transition }

pub fn row_of(edit states: Graph<Int>, number: Size, listed: List<Transition<Int>>) -> Row {
  states.row(number, _ => listed)
}
