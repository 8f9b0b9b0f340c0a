# Notes

## Open questions about the spec
- **Are rounds still near enough?** That was settled when the worst remainder seen was 12 times that
  of taking one greatest leak at a time. But an unlikely path that's fast and endless can use up
  every state before a likely, slow one gets its turn, and a higher limit can give a worse answer.
  - The model: the start leaves at rate 996 for a line of 20 states, which is followed at rate 0.01,
    and at rate 4 for an endless line, which is followed at rate 1,000.
  - At time 5,000 with a tolerance of 0.01, a limit of 10,000 states uses 21 and leaves out 0.004.
    A limit of 100,000 uses them all and leaves out everything. The default limit meets the
    tolerance, but with a million states and in a minute. The bounds hold each time.
  - The alternative is never to lower the bar by more than 2 in a round. That needs 21 states at
    each of those limits, but makes the benchmark's large models up to about five times as slow.
- **Should one limit bound a question's time?** `max_steps` counts steps, and a step's cost grows
  with the states. A walk in three dimensions, at time 1e18 with a million steps, takes 2 seconds
  with 10,000 states, and was stopped after four minutes with the default. So a caller has to lower
  both limits. The alternative is a limit that counts each state that a step visits.

## Rules that must always hold
1. No chance, expected time or remainder that I'm given is negative, infinite or a NaN.
2. The chances at a time and the remainder add up to one, within rounding.
3. The remainder is honest: the true answer is never below what I'm told, and never above it by
   more than the remainder, within rounding.
4. My function is never asked twice for the same state's transitions, even after a question has run
   out of steps.
5. No more states are explored than I allowed, and the remainder is only above my tolerance if that
   limit was reached, or the tolerance is too small for an F64 to meet (below about 1e-290).
6. The states that I allowed are spent where the most probability leaks out:
   - A state is explored only once its leak reaches the round's bar.
   - A round begins with the known leaks that reach it, and passes none over for a smaller one.
   - Each bar is at most half of the last. It's at least a thousandth of the greatest known leak, or
     of the last bar if that's lower.
   - On the sample in test/greatest_leak.stet, beside taking one greatest leak at a time: at the
     state limit, the remainder is at most 7% greater as a geometric mean, over twice as great in at
     most 1.5% of the chains, and never over 10 times. Meeting a tolerance takes at most a quarter
     more states in all.
7. A rate, a time or a limit that makes no sense is refused, and never turned into an answer.
8. The package can be added to a new project without an error.
9. A question never takes more steps than I allowed, and a limit that's enough never changes an
   answer.

## Other rules
- A transition to the same state, or with a rate of zero, is ignored. Two to the same state add up.
- A bad rate is only noticed in a state that's explored. A state's rates also need a finite total.
- "At most once" holds for the life of a Model, across its questions, even for a refused state.
- The limits apply to each question separately, and earlier questions don't change an answer.
- A question about time zero alone takes no steps. Reaching each later time takes at least one, even
  for a model that's at rest.
- A question fails for whichever it meets first: a bad rate, a rate that's too stiff, or the end of
  its steps.
- Times may be unsorted or repeated, and the answers come in the same order. No times, no answers.
- A start that's a target is reached at time zero. Targets don't count toward `max_states`, and a
  first-arrival question doesn't request their transitions.
- A reward is refused if what any one state earns is beyond an F64. A total that is beyond one is
  infinite.
- `max_states` counts the states whose transitions are used. Their unexplored neighbors take memory
  too.
