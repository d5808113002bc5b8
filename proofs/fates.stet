// What becomes of each label.
part of regroup

proof fn no_label_is_lost<Label: Key + Copy + Owned, Member: Key + Copy + Owned>(
  before: Labeling<Label, Member>,
  after: Labeling<Label, Member>,
  leftovers: Leftovers,
  away: [Label],
  leaving: [Label],
) {
  require after.retires_unused(before, leftovers, away, leaving), after.rests_the_others(before)
  require every label in leaving { before.has_had(label) }
  claim every label: Label {
    after.has_had(label) == (before.has_had(label) or after.labels.has(label))
  }
}

proof fn resting_labels_rest<Label: Key + Copy + Owned, Member: Key + Copy + Owned>(
  labeling: Labeling<Label, Member>,
  labels: [Label],
) {
  spec resting = labeling.resting.map(group => group.label)
  spec others = labels.filter(label => not labeling.labels.has(label))

  claim labels.filter(label => resting.has(label))
    == labels.filter(label => labeling.is_resting(label))
  claim others.filter(label => resting.has(label))
    == labels.filter(label => labeling.is_resting(label))
  claim others.filter(label => not resting.has(label))
    == labels.filter(label => not labeling.labels.has(label) and not labeling.is_resting(label))

  decreases labels.size

  last = labels.last() else return
  prove resting.has(last) == labeling.is_resting(last)
  resting_labels_rest(labeling, labels[..labels.size - 1])
}
