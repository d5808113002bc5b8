// Decides whether each label that got no group retires or rests.
part of regroup

// All the labels that are retired after a regrouping, and all that are resting.
type Fates<Label: Key + Copy + Owned, Member: Key + Copy + Owned> {
  retired: Set<Label>,
  resting: List<Group<Label, Member>>,
}

// This comes after the last round that can give an old or a resting label.
fn fates_of<Label: Key + Copy + Owned, Member: Key + Copy + Owned>(
  draft: Draft<Label>,
  before: Labeling<Label, Member>,
  leftovers: Leftovers,
  away: [Label],
  leaving: [Label],
) -> Fates<Label, Member> {
  proved require every label in leaving {
    (before.labels.has(label) or before.is_resting(label)) and not draft.labels.has(label)
  }

  proved require every label in before.retired { not draft.labels.has(label) }
  claim never panics
  claim every label: Label {
    result.retired.has(label)
      == (before.retired.has(label) or retires(label, draft, before, leftovers, away, leaving))
  }

  claim are_the_resting(result.resting, draft, before, result.retired)
  claim result.has_the_unused(draft, before)

  var retired = copy before.retired
  retired.extend(retiring_labels(draft, before, leftovers, away, leaving))
  resting = resting_groups(draft, before, retired)
  Fates { retired, resting }
}

// Returns the old groups' labels that retire, and then the resting ones that do.
fn retiring_labels<Label: Key + Copy + Owned, Member: Key + Copy + Owned>(
  draft: Draft<Label>,
  before: Labeling<Label, Member>,
  leftovers: Leftovers,
  away: [Label],
  leaving: [Label],
) -> List<Label> {
  proved require every label in leaving { before.labels.has(label) or before.is_resting(label) }
  claim never panics
  claim every label in result { retires(label, draft, before, leftovers, away, leaving) }
  claim every label in leaving { result.has(label) }
  claim every label in before.labels {
    if retires(label, draft, before, leftovers, away, leaving) { result.has(label) }
  }

  are_away = Set.of(away)
  are_leaving = Set.of(leaving)
  var retiring = before.labels.filter(label => {
    are_leaving.has(label)
      or (leftovers is not :rest and not draft.has_given(label) and not are_away.has(label))
  })

  retiring.append(before.resting_labels().filter(label => are_leaving.has(label)))
  retiring
}

// Returns the labels that go on resting, and then those that begin to, with their old groups.
fn resting_groups<Label: Key + Copy + Owned, Member: Key + Copy + Owned>(
  draft: Draft<Label>,
  before: Labeling<Label, Member>,
  retired: Set<Label>,
) -> List<Group<Label, Member>> {
  claim never panics
  claim are_the_resting(result, draft, before, retired)

  var resting = before.resting.filter(group => rests(group.label, draft, retired))
  for at, label in before.labels {
    invariant resting == (before.resting + before.group_list()[..at]).filter(
      group => rests(group.label, draft, retired)
    )

    invariant are_distinct(resting.map(group => group.label))
    invariant every group in resting {
      rests(group.label, draft, retired)
        and are_distinct(group.members)
        and not before.labels[at..].has(group.label)
    }

    if rests(label, draft, retired) {
      resting.push(Group { label, members: before.partition.groups[at] })
    }
  }

  resting
}

// An old or resting label rests if it got no group and doesn't retire.
fn rests<Label: Key + Copy + Owned>(
  label: Label,
  draft: Draft<Label>,
  retired: Set<Label>,
) -> Bool {
  not draft.has_given(label) and not retired.has(label)
}
