# Reviews

## 2027-01-09, at 7aa6d79
I found two bugs, both in how states are explored. No answer that I checked had the truth outside
its bounds.

**Tried.** I compared 10,000 drawn questions with a separate matrix exponential. They had lists of
starts with repeats, zeros and tiny chances, schedules, events, targets, times at periods' ends, and
limits from the least to the greatest. The advice on steps held for 1,500 models with fixed rates and
30 to 1,000 starts. I also tried 500,000 tied starts, a list of nothing but targets, subnormal
chances and tolerances, starts whose paths meet, and rare faults on long schedules.

### Bug 1: if the starts' paths meet before a fork, an unlikely fast path takes every state
**Input.** Ten starts, `:door(0)` to `:door(9)`, have the chance 0.1 each. Ask
`model.at([5000.0], Limits { tolerance: 0.1, max_states: 10_000 })` for the chance of `:slow(20)`.

| From | To | Rate |
|-|-|-:|
| `:door(i)` | `:hall` | 1000 |
| `:hall` | `:slow(1)` | 960 |
| `:hall` | `:fast(1)` | 40 |
| `:slow(k)`, for k below 20 | `:slow(k + 1)` | 0.01 |
| `:fast(k)`, without end | `:fast(k + 1)` | 1000 |

**Right answer.** 0.95999983 to 0.99999983, with the remainder 0.04, which meets the tolerance and
takes 31 states. One door alone gives those bounds, and the doors are all alike. SPEC.md says that
the explored set grows where the most probability leaks out. README.md says that "a path doesn't get
ahead of a much likelier one by being faster", and that one found in the middle of a round "can only
take that round's allowance". The slow path is 24 times as likely, so this isn't NOTES.md's near tie.

**What it did.** It gave the bounds **0 to 1**, with the remainder 1, having spent all 10,000 states.
`meets_tolerance` is false. With the default `max_states` it gives the right bounds, but takes all
1,000,000 states and 43 s, where one door takes 2,017 states and 13 ms.

The bounds are 0 to 1 in these cases too, at 10,000 states:
- 100 doors, the hall's rates 996 and 4, and the tolerance 0.01. That's tests/fork.tests' own fork.
- 1,000 doors, the rates 999.5 and 0.5, and the default tolerance. That leaves out 2,000 times what
  one door does.
- Any of these from one start that leads to all the doors at equal rates. So it doesn't need a list.

### Bug 2: a very rare fault on a schedule takes minutes, and more steps than README.md advises
**Input.** A `ScheduledModel` starts at 0, which goes to 1 at the rate 5e-13. Each state k from 1 to
499 goes to k + 1 at the rate 1, and 500 is never left. The schedule is one period that ends at 1 and
starts over, with no event. Ask `model.at([8760.0])` for the chance of 500.

**Right answer.** 4.1305e-9, in about a second. With the fault's rate doubled to 1e-12, the same 501
states take 1.0 s. By rule 9 of NOTES.md, README.md's advice on steps is enough. Here that's
100 × 8,760 + 5,000 × 8,760 + 1,000 = 44,677,000.

**What it did.** It gave that value after **137 s**. A line that ends at 100 takes 9 s, and one that
ends at 300 takes 66 s. With `max_steps: 44_677_000`, the line of 300 **fails with `TooManySteps`**,
while at the rate 1e-12 it's answered in 0.8 s.

### For the owner to decide
- **Should a list that fills `max_states` leave room for where its starts lead?** Take 1,000 equal
  starts, which each go at the rate 1 to one state that's never left, at time 30. A limit of 999 or
  1,000 leaves out all but 1e-13, and 1,001 leaves out 1e-25. With 1,000, giving up one start would
  have left out 0.001. README.md promises no ratio for every model, but doesn't name this case.
- **The near tie in NOTES.md is real.** Its example, as a list of starts, uses all of 10,000 states
  and leaves out 0.1 against the tolerance 0.07. Forty states would leave out 0.0498.
- **Does "come to rest" include a steady state?** README.md says that a later time then costs next to
  nothing. That's so once every path has stopped. But two states that swap at the rate 1 have settled
  by time 40, and take 0.35 s for time 1e7 and 35 s for 1e9. Someone who asks about a far time to get
  long-run availability may wait for hours, since nothing limits the steps by default.
