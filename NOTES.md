# Notes

## Open questions about the spec
None.

## Rules that must always hold
1. Every new group gets one label, and no label goes to two groups.
2. A retired label never comes back, however many regroupings later.
3. A pinned label goes to the group that I pinned it to.
4. No other labeling that honors my pins and my lists of who's away and leaving keeps more weight in place, or the same weight and more members, or the same of both and more old labels with a member of their own.
5. If my groups are unchanged apart from their order, every label stays and nobody moves, unless a pin or one of those lists says otherwise.
6. I'm told that a member moves exactly when its label changes.
7. A regrouping's history lists every split, merge and retirement, and every label that began resting or came back, and none that didn't.
8. Valid input gets a result, and I'm only refused for a fault that my input has.
9. The order in which I list groups or members, old or new, never decides how many labels retire, how many fresh ones are taken, or whether I run out of them.
10. Every label I've had is exactly one of in use, resting and retired. One that's away or leaving gets no group.
11. In a regrouping with `:rest`, only leaving labels retire, and no fresh label is taken while one that isn't away is left resting.
12. A labeling that's saved and restored gives the same answers as the original.
13. Renaming changes no group's members, and nothing that a resting label remembers.
14. If I rename labels and then regroup with the same groups, with no pins and nobody away or leaving, each renamed label in use stays on its group and nobody moves.
15. Groups that have nothing to do with the others never make a regrouping much slower than its parts are apart. Parts that share no member or group, or are joined by only a few members, take at most three times as long in one call, in any order.
16. A saved value that I restore as README.md shows is read whole or refused.

## Other rules
- Empty groups are allowed. The labels of old empty groups go to new empty groups, both in the order given, unless they're away or leaving.
- Reassigned labels go to the groups that have none in the order given, and then so do fresh labels.
- Listing the same pin twice is the same as listing it once, and so is repeating a label among those that are away, or those that are leaving.
- A pin may name a new label, so one that's misspelled isn't refused.
- A pin, or being away or leaving, wins even when the groups are unchanged.
- One member is enough for a split or a merge.
- The retired and the resting labels are optional when a labeling is restored, and default to none. A saved value that has `null` for either is refused.
- A resting label remembers all the members of its last group, even those that have since left, and another may remember them too. Being away again changes neither that nor how long it has rested.
- Labels that began resting together are in the order of their old groups.
- A resting label is never taken as a fresh one. It comes back by a pin or with `:rest`, and a regrouping only retires it if it's leaving.
- With `:rest`, the pins, the best labeling and the empty groups are settled first. The other groups get resting labels that remember the most members in all, then leftover old labels, then the other resting labels, longest resting first, and then fresh ones.
- A label that's away or leaving is refused if it's retired, unknown, pinned or in both lists.
- A label that comes back isn't created. Resting labels that leave are listed as retired after the old groups' labels, longest resting first.
- Restoring refuses a label that's listed twice among those in use and resting, or is also retired, and a member that one resting label lists twice.
- The renamings in a list all happen at once, so labels can swap names. A renamed label keeps its group, or its place among the resting labels, and no moves or history are reported.
- Listing the same renaming twice is the same as listing it once, and renaming a label to the name that it has changes nothing.
- A list of renamings is refused whole if it renames a label that's neither in use nor resting, or gives a label two different names, even if one is the name that it has.
- Failing that, it's refused if a new name is retired, or if two labels in use or resting would end up with the same name.
- Old names retire in the order of the groups and then of the resting labels, whatever the order of the list.
