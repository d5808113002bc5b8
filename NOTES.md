# Notes

## Open questions about the spec
None.

## Rules that must always hold
1. Every new group gets one label, and no label goes to two groups.
2. A retired label never comes back, however many regroupings later.
3. A pinned label goes to the group that I pinned it to.
4. No other labeling that honors my pins keeps more weight in place, or the same weight and more members, or the same of both and more old labels with a member of their own.
5. If my groups are unchanged apart from their order, every label stays and nobody moves.
6. I'm told that a member moves exactly when its label changes.
7. The history lists every split, merge and retirement, and none that didn't happen.
8. Valid input gets a result, and I'm only refused for a fault that my input has.
9. The order in which I list groups or members, old or new, never decides how many labels retire, how many fresh ones are taken, or whether I run out of them.

## Other rules
- Empty groups are allowed. The labels of old empty groups go to new empty groups, both in the order given.
- Reassigned labels go to the groups that have none in the order given, and then so do fresh labels.
- Listing the same pin twice is the same as listing it once.
- A pin wins even when the groups are unchanged.
- One member is enough for a split or a merge.
- The retired labels are optional when a labeling is made or restored, and default to none.
