# Notes

## Open questions about the spec
- **A state "of any type"** has to be one that can be a Map's key, since a state that's reached
  twice has to be recognized. That rules out a state that holds a float.
- **The spec limits states, but not work.** Uniformization takes about one step for each jump that
  the fastest likely state would make in the time asked for. So a model that never comes to rest,
  asked about a time of 1e18, doesn't return. No limit on steps was added.

## Rules that must always hold
1. No chance, expected time or remainder that I'm given is negative.
2. The chances at a time and the remainder add up to one, within rounding.
3. The remainder is honest: the true answer is never below what I'm told, and never above it by
   more than the remainder, within rounding.
4. My function is never asked twice for the same state's transitions.
5. No more states are explored than I allowed, and the remainder is only above my tolerance if that
   limit was reached.
6. The states that I allowed are spent where the most probability leaks out.
7. A rate or a time that makes no sense is refused, and never turned into an answer.
