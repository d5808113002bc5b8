# regroup
Hands existing owners or labels to freshly computed groups so that the most members keep the one they had, and reports splits, merges and retirements.
