// Computes how the chances of a continuous-time Markov model's states change over time.

pub module
