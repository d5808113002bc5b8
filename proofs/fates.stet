// What becomes of each label. Some steps here aren't needed for the types in proved.stet, but keep
// the search short for a caller's.
part of regroup

proof fn no_label_is_lost<Label: Key + Copy + Owned, Member: Key + Copy + Owned>(
  before: Labeling<Label, Member>,
  after: Labeling<Label, Member>,
  leftovers: Leftovers,
  away: [Label],
  leaving: [Label],
) {
  require after.retires_unused(before, leftovers, away, leaving), after.rests_the_others(before)
  require every label in leaving { before.has_had(label) }
  claim every label: Label {
    after.has_had(label) == (before.has_had(label) or after.labels.has(label))
  }
}

// What a Labeling's claims ask of its labels.
proof fn names_are_apart<Label: Key + Copy + Owned, Member: Key + Copy + Owned>(
  labels: [Label],
  resting: [Group<Label, Member>],
  names: Set<Label>,
  retired: Set<Label>,
) {
  require names.keys() == labels + resting.map(group => group.label)
  require every label in names { not retired.has(label) }
  claim are_distinct(labels) and are_distinct(resting.map(group => group.label))
  claim every label in labels { not retired.has(label) }
  claim every group in resting { not labels.has(group.label) and not retired.has(group.label) }

  prove every at, label in labels { names.keys()[at] == label }
  prove every at, group in resting { names.keys()[labels.size + at] == group.label }
}

// This only asks about the labels in some lists. In `rename`, a step about every label is too long
// a search for a type that has only a few values.
proof fn old_names_retire<Label: Key + Copy + Owned, Member: Key + Copy + Owned>(
  before: Labeling<Label, Member>,
  after: Labeling<Label, Member>,
  old_names: [Label],
  new_names: [Label],
) {
  require old_names == before.in_use_or_resting(), new_names == after.in_use_or_resting()
  require every label in before.retired { after.retired.has(label) }
  require every label in old_names { new_names.has(label) or after.retired.has(label) }
  require every label in after.retired { old_names.has(label) or before.retired.has(label) }
  claim every label: Label {
    after.retired.has(label)
      == (before.has_had(label) and not after.labels.has(label) and not after.is_resting(label))
  }

  prove every label: Label {
    after.retired.has(label)
      == (before.has_had(label) and not after.labels.has(label) and not after.is_resting(label))
  } by {
    in_use_or_resting_has_both_kinds(before, old_names, label)
    in_use_or_resting_has_both_kinds(after, new_names, label)
  }
}

proof fn in_use_or_resting_has_both_kinds<Label: Key + Copy + Owned, Member: Key + Copy + Owned>(
  labeling: Labeling<Label, Member>,
  names: [Label],
  label: Label,
) {
  require names == labeling.in_use_or_resting()
  claim names.has(label) == (labeling.labels.has(label) or labeling.is_resting(label))
}

proof fn changes_are_exact<Label: Key + Copy + Owned, Member: Key + Copy + Owned>(
  history: History<Label>,
  before: Labeling<Label, Member>,
  after: Labeling<Label, Member>,
) {
  spec were_resting = before.resting.map(group => group.label)
  spec are_resting = after.resting.map(group => group.label)
  spec arrivals = after.labels.filter(label => not before.labels.has(label))

  require history.retired
    == before.labels.filter(label => after.retired.has(label))
      + were_resting.filter(label => after.retired.has(label))
  require history.created == arrivals.filter(label => not were_resting.has(label))
  require history.began_resting == before.labels.filter(label => are_resting.has(label))
  require history.came_back == arrivals.filter(label => were_resting.has(label))

  claim history.has_the_changes_of_label(before, after)

  resting_labels_rest(before, after.labels)
  resting_labels_rest(after, before.labels)
  filter_join(before.labels, were_resting, label => after.retired.has(label))
}

proof fn resting_labels_rest<Label: Key + Copy + Owned, Member: Key + Copy + Owned>(
  labeling: Labeling<Label, Member>,
  labels: [Label],
) {
  spec resting = labeling.resting.map(group => group.label)
  spec others = labels.filter(label => not labeling.labels.has(label))

  claim labels.filter(label => resting.has(label))
    == labels.filter(label => labeling.is_resting(label))
  claim others.filter(label => resting.has(label))
    == labels.filter(label => labeling.is_resting(label))
  claim others.filter(label => not resting.has(label))
    == labels.filter(label => not labeling.labels.has(label) and not labeling.is_resting(label))

  decreases labels.size

  last = labels.last() else return
  prove resting.has(last) == labeling.is_resting(last)
  resting_labels_rest(labeling, labels[..labels.size - 1])
}

proof fn few_labels_are_taken<Label: Key + Copy + Owned, Member: Key + Copy + Owned>(
  draft: Draft<Label>,
  before: Labeling<Label, Member>,
  labels: [Label],
) {
  require not draft.is_full(), are_distinct(labels)
  require every label in labels { draft.labels.has(label) or before.has_had(label) }
  claim labels.size < draft.labels.size + before.label_count()

  pigeonhole(
    labels.map(label => some(label)) + [none],
    found => found,
    draft.labels + (before.retired.keys() + before.in_use_or_resting()).map(label => some(label)),
  )
}

// This is the rule of `retires_unused`, for one label and a draft.
spec fn retires<Label: Key + Copy + Owned, Member: Key + Copy + Owned>(
  label: Label,
  draft: Draft<Label>,
  before: Labeling<Label, Member>,
  leftovers: Leftovers,
  away: [Label],
  leaving: [Label],
) -> Bool {
  is_left_over = before.labels.has(label) and not draft.labels.has(label) and not away.has(label)
  leaving.has(label) or (is_left_over and leftovers is not :rest)
}

// This is `rests_the_others` for a draft, and what a Labeling's claims ask of resting labels.
spec fn are_the_resting<Label: Key + Copy + Owned, Member: Key + Copy + Owned>(
  resting: [Group<Label, Member>],
  draft: Draft<Label>,
  before: Labeling<Label, Member>,
  retired: Set<Label>,
) -> Bool {
  resting
      == (before.resting + before.group_list()).filter(group => rests(group.label, draft, retired))
    and are_distinct(resting.map(group => group.label))
    and every group in resting {
      rests(group.label, draft, retired) and are_distinct(group.members)
    }
}

// The labels that are retired or resting are just the earlier ones that the draft hasn't given.
spec fn Fates.has_the_unused(self, draft: Draft<Label>, before: Labeling<Label, Member>) -> Bool {
  every label: Label {
    (@retired.has(label) or any group in @resting { group.label == label })
      == (before.has_had(label) and not draft.labels.has(label))
  }
}

// So the fates that were decided before the last round are those of the finished labeling.
proof fn fresh_labels_change_no_fate<Label: Key + Copy + Owned, Member: Key + Copy + Owned>(
  fates: Fates<Label, Member>,
  draft: Draft<Label>,
  labels: [Label],
  before: Labeling<Label, Member>,
) {
  require are_the_resting(fates.resting, draft, before, fates.retired)
  require fates.has_the_unused(draft, before), draft.leads_to(labels)
  require every label in labels { draft.labels.has(label) or not before.has_had(label) }
  claim every label in labels { not fates.retired.has(label) }
  claim every group in fates.resting { not labels.has(group.label) }
  claim every label in before.labels { labels.has(label) == draft.labels.has(label) }
  claim fates.resting == (before.resting + before.group_list()).filter(
    group => not labels.has(group.label) and not fates.retired.has(group.label)
  )

  filter_same(
    before.resting + before.group_list(),
    group => rests(group.label, draft, fates.retired),
    group => not labels.has(group.label) and not fates.retired.has(group.label),
  )
}
