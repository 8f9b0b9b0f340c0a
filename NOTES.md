# Notes

## Open questions about the spec
**May the rounds change, to keep rule 6 at near ties?** A path doesn't wait for one that's under 1%
likelier. So about 1 in 2,500 drawn forks goes to the state limit where a few states would do, from
one start or from a list. One is slow lines of 20 states with the chances 0.9 and 0.0502, beside an
endless fast one with 0.0498, at the tolerance 0.07. The same 1% let one list in 40,000 leave out
10.02 times what it had to. The bounds hold all the same. A smaller `clearance` in
engine/branches.stet cures most of those forks, but it also changes answers that are fine today, and
today's programs have to get the same ones. So it's left as it was.

## Rules that must always hold
1. No chance, expected time or remainder that I'm given is negative, infinite or a NaN.
2. The chances at a time and the remainder add up to one, within rounding.
3. The remainder is honest: the true answer is never below what I'm told, and never above it by
   more than the remainder, within rounding.
4. My functions are never asked the same thing twice, even after a question has run out of steps:
   a state, or on a schedule a state and a kind, or a state and an event. They're only asked about
   explored states, and about kinds and events that a question reaches.
5. No more states are explored than I allowed, and the remainder is only above my tolerance if that
   limit was reached, or the tolerance is too small for an F64 to meet (below about 1e-290). On a
   schedule a state counts once, whatever kinds and events it's explored under.
6. The states that I allowed are spent where the most probability leaks out, however fast or slow
   each path is:
   - A state is explored only once its leak reaches the round's bar. A starting state's chance
     counts as a leak into it, and the first bar is the greatest of those that isn't a target's.
   - A round begins with the known leaks that reach it, and passes none over for a smaller one.
   - A round's low bar is at least a thousandth of the greatest known leak, or of the last bar if
     that's lower. It holds for an allowance of states, which leaves at least an eighth of the room.
     After that the bar is at least a third.
   - Both bars are at most half of the last, except in up to five rounds in which the low bar is
     kept above a branch that has to wait.
   - On the sample in test/greatest_leak.stet, beside taking one greatest leak at a time: at the
     state limit, the remainder is at most 5% greater as a geometric mean, over twice as great in at
     most 0.5% of the chains, and never over 4 times. Meeting a tolerance takes at most a quarter
     more states in all.
   - On forks like those in test/drawn_forks.stet, at every limit, the remainder is within the
     tolerance, or at most 10 times that of taking one greatest leak at a time. Where a few states
     would meet the tolerance, an unlikely path doesn't take the question anywhere near the limit.
7. A rate, a chance, a list of starts, a schedule, a time or a limit that makes no sense is refused,
   and never turned into an answer.
8. The package can be added to a new project without an error.
9. A question never takes more steps than I allowed, and a limit that's enough never changes an
   answer. README.md's advice on how many to allow is enough. Each period that's entered takes at
   least one step, and a fast period costs only for its own length.
10. Each period's rates apply for exactly its own time, and each event happens exactly once at its
    time, to all states at once. So cutting a period in two, writing the repeats out, or asking
    about more times changes no answer by more than the remainder and rounding.
11. An event never moves anything out of a target, or out of the remainder.
12. From several starting states, each answer is the average of the answers from each alone, weighted
    by their chances, within the remainders and rounding. A list of one state with the chance 1 gives
    exactly the answers from that state, in the same steps.

## Other rules
- A transition to the same state, or with a rate of zero, is ignored. Two to the same state add up.
- A bad rate is only noticed in a state that's explored. A state's rates also need a finite total.
- "At most once" holds for the life of a Model, across its questions, even for a refused state.
- The limits apply to each question separately, and earlier questions don't change an answer.
- A question about time zero alone takes no steps. Reaching each later time takes at least one, even
  for a model that's at rest.
- A question fails for whichever it meets first: a bad rate or chance, a rate that's too stiff, or
  the end of its steps. But a period that's too stiff is refused before any step is taken.
- An event's chance of zero is ignored, and two for the same state add up. A chance of moving to the
  same state counts toward the total. A total that's just over one is scaled down to one.
- A bad chance is only noticed in a state that's explored, and that holds probability at the event.
- Where the last kind is kept, the last period's event happens once, at its end.
- Times may be unsorted or repeated, and the answers come in the same order. No times, no answers.
- A list of starts is refused for its first bad chance ahead of its total. A total that counts as one
  is scaled to one, whether it's just over or just under.
- A start that's a target is reached at time zero, with its chance. Targets don't count toward
  `max_states`, and a first-arrival question doesn't request their transitions.
- A reward is refused if what any one state earns is beyond an F64. A total that is beyond one is
  infinite.
- `max_states` counts the states whose transitions are used. Their unexplored neighbors take memory
  too.
