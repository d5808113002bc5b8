# Notes

## Open questions about the spec
- **What is a label pinned to?** Here a pin names a label and the position of one new group. It could also have meant "follows this member" or "never retires".
- **Should a label that can keep none of its members go to a group of strangers?** That suits owners, and misleads for the names of clusters. So it retires, unless the caller asks for it to be reassigned.
- **Where do new labels come from?** The caller supplies them, since the package can't invent an owner.
- **How much has to move to count as a split or a merge?** Here one member is enough. Each part comes with its size and weight, so that a caller can ignore small ones.
- **What if the groups are unchanged, but a pin moves a label?** The pin wins.
- **Among labelings that keep the same weight and as many members, should the one that retires the fewest labels win?** Here it needn't. Red [1, 2, 3] and blue [4], regrouped as [1, 2, 4] and [3], become red and a fresh label, though blue and red would keep as much. With no fresh label left, that call is refused, though it succeeds if blue is listed first. `:reassign` avoids it.
- **Should restoring a labeling have to name its retired labels?** Here they default to none, as suits a first labeling. So a caller who saves only `groups()` can be given a retired label again. The alternative is to make that argument required.
- **Should a bad weight be refused on a member who joins or leaves?** Here those members aren't weighed, so a caller needs no weight for one who has gone.

## Rules that must always hold
1. Every new group gets one label, and no label goes to two groups.
2. A retired label never comes back, however many regroupings later.
3. A pinned label goes to the group that I pinned it to.
4. No other labeling that honors my pins keeps more weight in place.
5. If my groups are unchanged apart from their order, every label stays and nobody moves.
6. I'm told that a member moves exactly when its label changes.
7. The history lists every split, merge and retirement, and none that didn't happen.
8. Valid input gets a result, and I'm only refused for a fault that my input has.

## Other rules
- Empty groups are allowed. The labels of old empty groups go to new empty groups, both in the order given.
- Reassigned labels go to the groups that have none in the order given, and then so do fresh labels.
- Listing the same pin twice is the same as listing it once.
