// Keeps a scout from sending a leak down a path that it would never have taken.
//
// What has leaked into a state goes on late, once the state is explored. With fixed rates it still
// takes the right paths. But a leak may only be seen to reach the bar as its period ends, and it
// would then go on by the next period's rates, though most of it may really have left long before.
// So that state stays closed until its leak has grown again, or until the next round.

import ./amounts { Amount }

// The leak has to grow by this factor, so a period that hardly feeds it can't let it go on.
const growth = 1.125

// `bars` has the chance that each waiting state has to reach.
pub type Latecomers { bars: Map<Size, F64> = Map() }

pub fn Latecomers.new() -> Latecomers { Latecomers {} }

// Notes the states that were due to be asked about as a period ended, with their chances.
pub fn Latecomers.note(edit self, overdue: [(Size, Amount)]) {
  for (state, chance) in overdue { @bars[state] = chance * growth }
}

// Returns the chance that a state has to reach, if it still has to wait.
pub fn Latecomers.hold(edit self, state: Size, chance: Amount) -> F64? {
  bar = try @bars.get(state)
  if chance < bar { return bar }
  @bars.swap_remove(state)
  none
}
