# flock

Tracks poultry cohorts through hatches, moves, losses and treatments.
