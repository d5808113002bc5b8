// Hands existing owners or labels to freshly computed groups, so that the most members keep the one
// they had.

pub module

part labeling, overlaps, problem
