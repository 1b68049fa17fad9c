# treefold
Evaluates even a long, thin tree in logarithmically many rounds of independent jobs.
