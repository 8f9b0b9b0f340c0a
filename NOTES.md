# Notes

## Open questions about the spec
- **A state "of any type"** has to be one that can be a Map's key, since a state that's reached
  twice has to be recognized. That rules out a state that holds a float.
- **The spec limits states, but not work.** Uniformization takes about one step for each jump that
  the fastest likely state would make in the time asked for. So a model that never comes to rest,
  asked about a time of 1e18, doesn't return, and nor does one that keeps entering a state with a
  rate of 1e18. No limit on steps was added.
- **"Where the most probability leaks out"** is followed in rounds, since solving again for each
  new state would be far too slow. Rule 6 says how. Within a round, states are taken in the order
  that they pass the bar, so the last ones aren't always the best, and no ratio to taking one
  greatest leak at a time holds for every model. On drawn chains with limits of 3 to 40 states, the
  remainder averages 6% greater. It's over twice as great in 1 to 3 of 100, and 12 times at the
  worst seen. Is that near enough? Never lowering the bar by more than 2 brought the worst to about
  2 on one sample, but takes up to ten times the rounds, so it wasn't done.

## Rules that must always hold
1. No chance, expected time or remainder that I'm given is negative, infinite or a NaN.
2. The chances at a time and the remainder add up to one, within rounding.
3. The remainder is honest: the true answer is never below what I'm told, and never above it by
   more than the remainder, within rounding.
4. My function is never asked twice for the same state's transitions.
5. No more states are explored than I allowed, and the remainder is only above my tolerance if that
   limit was reached, or the tolerance is too small for an F64 to meet (below about 1e-290).
6. The states that I allowed are spent where the most probability leaks out:
   - A state is explored only once its leak reaches the round's bar.
   - A round begins with the known leaks that reach it, and passes none over for a smaller one.
   - Each bar is at most half of the last. It's at least a thousandth of the greatest known leak, or
     of the last bar if that's lower.
   - On the sample in test/greatest_leak.stet, beside taking one greatest leak at a time: at the
     state limit, the remainder is at most 7% greater as a geometric mean, over twice as great in at
     most 1.5% of the chains, and never over 10 times. Meeting a tolerance takes at most a quarter
     more states in all.
7. A rate or a time that makes no sense is refused, and never turned into an answer.
8. The package can be added to a new project without an error.

## Other rules
- A transition to the same state, or with a rate of zero, is ignored. Two to the same state add up.
- A bad rate is only noticed in a state that's explored. A state's rates also need a finite total.
- "At most once" holds for the life of a Model, across its questions, even for a refused state.
- The limits apply to each question separately, and earlier questions don't change an answer.
- Times may be unsorted or repeated, and the answers come in the same order. No times, no answers.
- A start that's a target is reached at time zero. Targets don't count toward `max_states`, and a
  first-arrival question doesn't request their transitions.
- A reward is refused if what any one state earns is beyond an F64. A total that is beyond one is
  infinite.
- `max_states` counts the states whose transitions are used. Their unexplored neighbors take memory
  too.
