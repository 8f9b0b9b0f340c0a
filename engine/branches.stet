// Remembers where paths have parted, so that an unlikely one can wait for the likelier ones. A bar
// that's above its leak keeps it from taking any states, however fast it is.

import ./region { Leak }

// A wider front is the edge of one spreading crowd, and is left to each round's allowance.
const most_branches = 64

// Each wait can cost a whole round, and README.md's advice on steps has room for this many.
const most_waits = 5

// A leak that moves by more than this fraction is fed by the states explored since it was noted. So
// it isn't on a path of its own.
const greatest_change = 1e-6

// A branch waits under a bar that's this many times its leak. A higher one would hold up the rest.
const clearance = 1.01

// `chances` has each branch's leak, as it was when it was noted.
pub type Branches { chances: Map<Size, F64> = Map(), pub readonly waits: Int = 0 }
  claim @waits <= 5

pub fn Branches.new() -> Branches { Branches {} }

pub fn Branches.have_parted(self) -> Bool { @chances.size > 1 }

// Supposes that each leak is on a path of its own, if there are few of them.
pub fn Branches.note(edit self, leaks: [Leak]) {
  claim @waits == old @waits

  if leaks.size <= most_branches { @chances = Map.of(leaks, leak => (leak.state, leak.chance)) }
}

fn Branches.has(self, leak: Leak) -> Bool {
  @chances.get(leak.state) is some(noted) and leak.chance.is_near(noted, noted * greatest_change)
}

// Returns the low bar, raised if it would let in a branch that should wait. One should if it's
// below the careful bar, or if the tolerance can afford it and there's a greater leak to explore
// first.
pub fn Branches.raise(
  edit self,
  low_bar: F64,
  careful_bar: F64,
  ranked: [Leak],
  tolerance: F64,
) -> F64 {
  require not ranked.is_empty()
  proved require region.is_ranked(ranked)

  // The bar only changes in a round that counts as a wait, and never falls.
  claim @waits == old @waits + 1 or @waits == old @waits and identical(result, low_bar)
  claim not (result < low_bar)
  claim identical(result, low_bar) or result < careful_bar or result < ranked[0].chance

  // While there are waits left, the bar clears every branch that's below the careful bar.
  claim if old @waits < 5 and careful_bar <= ranked[0].chance {
    every leak in ranked {
      if @has(leak) and leak.chance >= low_bar and leak.chance * 1.01 < careful_bar {
        result >= leak.chance * 1.01
      }
    }
  }

  if @waits >= most_waits { return low_bar }
  waiting = ranked.first_where(leak => {
    ahead = if leak.chance <= tolerance { ranked[0].chance } else { careful_bar }
    leak.chance >= low_bar and leak.chance * clearance < ahead and @has(leak)
  }) else return low_bar

  prove waiting.chance * clearance >= waiting.chance
  prove every leak in ranked {
    if leak.chance <= waiting.chance { leak.chance * clearance <= waiting.chance * clearance }
  }

  @waits += 1
  waiting.chance * clearance
}
