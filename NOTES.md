# Notes

## Open questions about the spec
- **A state "of any type"** has to be one that can be a Map's key, since a state that's reached
  twice has to be recognized. That rules out a state that holds a float.
- **The spec limits states, but not work.** Uniformization takes about one step for each jump that
  the fastest likely state would make in the time asked for. So a model that never comes to rest,
  asked about a time of 1e18, doesn't return, and nor does one that keeps entering a state with a
  rate of 1e18. No limit on steps was added.
- **"Where the most probability leaks out"** is followed in rounds, since solving again for each
  new state would be far too slow. A round takes the known leaks from the greatest down to a bar,
  and then any further state as soon as its leak passes that bar. The bar falls by a factor of 2 to
  1000 a round, and less near the state limit. So the last states aren't always the very best ones,
  and a few more may be explored than the tolerance needs.

## Rules that must always hold
1. No chance, expected time or remainder that I'm given is negative.
2. The chances at a time and the remainder add up to one, within rounding.
3. The remainder is honest: the true answer is never below what I'm told, and never above it by
   more than the remainder, within rounding.
4. My function is never asked twice for the same state's transitions.
5. No more states are explored than I allowed, and the remainder is only above my tolerance if that
   limit was reached, or the tolerance is too small for an F64 to meet (below about 1e-290).
6. The states that I allowed are spent where the most probability leaks out.
7. A rate or a time that makes no sense is refused, and never turned into an answer.

## Other rules
- A transition to the same state, or with a rate of zero, is ignored. Two to the same state add up.
- A bad rate is only noticed in a state that's explored. A state's rates also need a finite total.
- "At most once" holds for the life of a Model, across its questions, even for a refused state.
- The limits apply to each question separately, and earlier questions don't change an answer.
- Times may be unsorted or repeated, and the answers come in the same order. No times, no answers.
- A start that's a target is reached at time zero. Targets don't count toward `max_states`, and a
  first-arrival question doesn't request their transitions.
- `max_states` counts the states whose transitions are used. Their unexplored neighbors take memory
  too.
