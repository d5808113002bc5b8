# Notes

## Open questions about the spec
None.

## Rules that must always hold
1. Every new group gets one label, and no label goes to two groups.
2. Every label I've had is exactly one of in use, resting and retired, and a retired one never comes back, however many regroupings later.
3. A pinned label goes to the group that I pinned it to, and one that's away or leaving gets no group.
4. No other labeling that honors my pins and my lists of who's away and leaving keeps more weight in place, or the same weight and more members, or the same of both and more old labels with a member of their own.
5. If my groups are unchanged apart from their order, every label stays and nobody moves, unless a pin or one of those lists says otherwise. That holds for labels that I've just renamed too.
6. I'm told that a member moves exactly when its label changes.
7. A regrouping's history lists every split, merge and retirement, and every label that began resting or came back, and none that didn't.
8. Valid input gets a result, and I'm only refused for a fault that my input has.
9. The order in which I list groups or members, old or new, never decides how many labels retire, how many fresh ones are taken, or whether I run out of them.
10. In a regrouping with `:rest`, only leaving labels retire, and no fresh label is taken while one that isn't away is left resting.
11. A saved value that I restore as README.md shows is read whole or refused, and a labeling that's saved and restored gives the same answers as the original.
12. Renaming changes no group's members, and nothing that a resting label remembers.
13. Parts that share no member or group, or are joined by only a few members, take at most three times as long in one call as they do apart, in any order.

## Other rules
- Empty groups are allowed. The labels of old empty groups go to new empty groups, both in the order given, unless they're away or leaving.
- Reassigned labels go to the groups that have none in the order given, and then so do fresh labels.
- Listing the same pin twice is the same as listing it once, and so is repeating a label among those that are away, those that are leaving, or the retired ones of a saved value.
- One member is enough for a split or a merge.
- A saved value is refused if it repeats a key, or has `null` for the retired or the resting labels.
- A resting label remembers even the members that have since left, and another may remember them too. Being away again changes neither that nor how long it has rested.
- A label that comes back isn't created. Resting labels that leave are listed as retired after the old groups' labels, longest resting first.
- Renaming a label both to the name that it has and to another counts as giving it two different names.
- If a list of renamings has several faults, a label that's neither in use nor resting, or is given two names, is reported before a new name that's retired or taken.
- Old names retire in the order of the groups and then of the resting labels, whatever the order of the list of renamings.
