// If some labeling moves nobody, then neither does the best one.
part of regroup

proof fn best_agrees_if_any_does<Label: Key + Copy + Owned, Member: Key + Copy + Owned>(
  before: Labeling<Label, Member>,
  rival: Labeling<Label, Member>,
  best: Labeling<Label, Member>,
  survivors: [Survivor<Member>],
  overlaps: [Overlap],
) {
  require rival.partition.groups == best.partition.groups, rival.agrees_with(before)
  require survivors.map(survivor => survivor.member) == before.members_also_in(best)
  require are_placed(survivors, before.partition, best.partition), are_totals(overlaps, survivors)
  require keeps_no_more(overlaps, before.labels, rival.labels, best.labels)
  claim best.agrees_with(before)

  same_groups_same_members(before, rival, best)
  prove every survivor in survivors {
    stays(survivor.from, survivor.to, before.labels, rival.labels)
  }

  prove every overlap in overlaps {
    overlap.count > 0 and stays(overlap.from, overlap.to, before.labels, rival.labels)
  }

  only_all_is_as_good(overlaps, before.labels, rival.labels, best.labels)
  prove every survivor in survivors {
    stays(survivor.from, survivor.to, before.labels, best.labels)
  }

  prove every member in before.members_also_in(best) {
    before.label_of(member) == best.label_of(member)
  }
}

proof fn only_all_is_as_good<Label: Key + Copy + Owned>(
  overlaps: [Overlap],
  old_labels: [Label],
  rival: [Label],
  labels: [Label],
) {
  require every overlap in overlaps {
    overlap.count > 0 and stays(overlap.from, overlap.to, old_labels, rival)
  }

  claim weight_in_place(overlaps, old_labels, labels)
    <= weight_in_place(overlaps, old_labels, rival)
  claim count_in_place(overlaps, old_labels, labels) < count_in_place(overlaps, old_labels, rival)
    or every overlap in overlaps { stays(overlap.from, overlap.to, old_labels, labels) }
}

spec fn all_stay<Label: Key + Copy + Owned>(
  overlaps: [Overlap],
  old_labels: [Label],
  labels: [Label],
) -> Bool {
  every overlap in overlaps {
    overlap.count > 0 and stays(overlap.from, overlap.to, old_labels, labels)
  }
}

proof fn reordering_keeps_overlaps<Label: Key + Copy + Owned, Member: Key + Copy + Owned>(
  before: Labeling<Label, Member>,
  same: Labeling<Label, Member>,
  after: Partition<Member>,
  overlaps: [Overlap],
) {
  require same.partition.groups == after.groups, same.reorders(before)
  require are_the_overlaps(overlaps, before.partition, after)
  claim all_stay(overlaps, before.labels, same.labels)
  claim every member: Member {
    before.partition.group_of.has(member) == after.group_of.has(member)
  }

  claim before.labels.size == after.groups.size

  pigeonhole(before.labels, label => label, same.labels)
  pigeonhole(same.labels, label => label, before.labels)
}

proof fn best_matching_keeps_all<Label: Key + Copy + Owned>(
  pinned: Draft<Label>,
  old_labels: [Label],
  overlaps: [Overlap],
  edges: [Edge],
  columns: [Size?],
  same: [Label],
) {
  require are_distinct(old_labels), pinned.leads_to(same), all_stay(overlaps, old_labels, same)
  require are_free_edges(edges, pinned, old_labels, overlaps), matching.is_best(edges, columns)
  require columns.size == old_labels.size, columns.size <= 1 << 48
  claim every overlap in overlaps {
    if overlap.is_free_in(pinned, old_labels) { overlap.is_matched_by(columns) }
  }

  scale = overlaps.sum(overlap => overlap.count) + 1
  same_columns = columns_of(old_labels, same)
  no_matching_gains_more(pinned, old_labels, overlaps, edges, columns, same_columns, scale)
}

// Either the old empty groups have no label left to give, or the new ones need none.
spec fn has_paired_empty_groups<Label: Key + Copy + Owned, Member: Key + Copy + Owned>(
  draft: Draft<Label>,
  before: Labeling<Label, Member>,
  after: Partition<Member>,
) -> Bool {
  (every from, label in before.labels {
    if before.partition.groups[from].is_empty() { draft.has_used(label) }
  })
    or every to, members in after.groups {
      if members.is_empty() { draft.labels.get(to) is some(some(_)) }
    }
}

// Each new group has an old label, each old label is in use, and each member has the one it had.
spec fn restores<Label: Key + Copy + Owned, Member: Key + Copy + Owned>(
  labels: [Label?],
  before: Labeling<Label, Member>,
  after: Partition<Member>,
) -> Bool {
  (every found in labels { found is some(label) and before.labels.has(label) })
    and (every label in before.labels { labels.has(label) })
    and (every member: Member {
      before.partition.group_of.has(member) == after.group_of.has(member)
    })
    and every member, to in after.group_of {
      to < labels.size and labels[to] == before.label_of(member)
    }
}

// There are as many old labels as new groups. So once the groups with members have their labels,
// the empty groups run out just as their labels do.
proof fn draft_restores<Label: Key + Copy + Owned, Member: Key + Copy + Owned>(
  draft: Draft<Label>,
  before: Labeling<Label, Member>,
  after: Partition<Member>,
  overlaps: [Overlap],
) {
  require draft.labels.size == before.labels.size, draft.labels.size == after.groups.size
  require every member: Member {
    before.partition.group_of.has(member) == after.group_of.has(member)
  }

  require are_the_overlaps(overlaps, before.partition, after)
  require are_between(overlaps, before.labels.size, after.groups.size)
  require every overlap in overlaps { draft.labels[overlap.to] == before.labels[overlap.from] }
  require every found in draft.labels {
    if found is some(label) { before.labels.has(label) }
  }

  require has_paired_empty_groups(draft, before, after),
    every label in before.labels { not draft.absent.has(label) }
  claim restores(draft.labels, before, after)

  prove every to, members in after.groups {
    if members.size > 0 { draft.labels[to] is not none }
  } by {
    prove after.group_of.get(members[0]) == to
  }

  prove every from, members in before.partition.groups {
    if members.size > 0 { draft.labels.has(before.labels[from]) }
  } by {
    prove before.label_of(members[0]) == before.labels[from] and after.group_of.has(members[0])
  }

  if draft.is_full() {
    pigeonhole(draft.labels, found => found, before.labels.map(label => some(label)))
  } else {
    pigeonhole(before.labels, label => some(label), draft.labels)
  }
}

// A draft that restores every label is full, so the later rounds change nothing.
proof fn restoring_reorders<Label: Key + Copy + Owned, Member: Key + Copy + Owned>(
  draft: Draft<Label>,
  before: Labeling<Label, Member>,
  after: Labeling<Label, Member>,
) {
  require draft.leads_to(after.labels)
  claim if restores(draft.labels, before, after.partition) { after.reorders(before) }

  // This isn't needed for the types in proved.stet, but keeps the search short for a caller's.
  prove if draft.is_full() {
    every label: Label { after.labels.has(label) == draft.labels.has(label) }
  }
}
