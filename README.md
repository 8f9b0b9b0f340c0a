# state_chances
A Stet package that computes how the chances of a continuous-time Markov model's states change over
time. SPEC.md describes it.
