// A snapshot leaves nothing out, since all else in a labeling follows from what it has.
part of regroup

// This order decides ties, and the order of the moves.
spec fn are_in_listed_order<Member: Key + Copy + Owned>(
  group_of: Map<Member, Size>,
  groups: [List<Member>],
) -> Bool {
  opaque

  group_of.keys() == groups.flat_map(group => group)
}

pub proof fn snapshot_decides_labeling<Label: Key + Copy + Owned, Member: Key + Copy + Owned>(
  snapshot: Snapshot<Label, Member>,
  one: Labeling<Label, Member>,
  other: Labeling<Label, Member>,
) {
  require snapshot.is_of(one), snapshot.is_of(other)
  claim identical(one, other)

  maps_go_by_entries()
  prove one.partition.group_of.keys() == other.partition.group_of.keys()
}
