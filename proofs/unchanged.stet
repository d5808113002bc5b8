// If some labeling moves nobody, then neither does the best one.
part of regroup

proof fn best_agrees_if_any_does<Label: Key + Copy + Owned, Member: Key + Copy + Owned>(
  before: Labeling<Label, Member>,
  rival: Labeling<Label, Member>,
  best: Labeling<Label, Member>,
  survivors: [Survivor<Member>],
  overlaps: [Overlap],
) {
  require rival.partition.groups == best.partition.groups, rival.agrees_with(before)
  require survivors.map(survivor => survivor.member) == before.members_also_in(best)
  require are_placed(survivors, before.partition, best.partition), are_totals(overlaps, survivors)
  require keeps_no_more(overlaps, before.labels, rival.labels, best.labels)
  claim best.agrees_with(before)

  same_groups_same_members(before, rival, best)
  prove every survivor in survivors {
    stays(survivor.from, survivor.to, before.labels, rival.labels)
  }

  prove every overlap in overlaps {
    overlap.count > 0 and stays(overlap.from, overlap.to, before.labels, rival.labels)
  }

  only_all_is_as_good(overlaps, before.labels, rival.labels, best.labels)
  prove every survivor in survivors {
    stays(survivor.from, survivor.to, before.labels, best.labels)
  }

  prove every member in before.members_also_in(best) {
    before.label_of(member) == best.label_of(member)
  }
}

proof fn only_all_is_as_good<Label: Key + Copy + Owned>(
  overlaps: [Overlap],
  old_labels: [Label],
  rival: [Label],
  labels: [Label],
) {
  require every overlap in overlaps {
    overlap.count > 0 and stays(overlap.from, overlap.to, old_labels, rival)
  }

  claim weight_in_place(overlaps, old_labels, labels)
    <= weight_in_place(overlaps, old_labels, rival)
  claim count_in_place(overlaps, old_labels, labels) < count_in_place(overlaps, old_labels, rival)
    or every overlap in overlaps { stays(overlap.from, overlap.to, old_labels, labels) }
}
