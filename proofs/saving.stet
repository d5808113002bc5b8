// A snapshot leaves nothing out, since all else in a labeling follows from what it has.
part of regroup

pub proof fn snapshot_decides_labeling<Label: Key + Copy + Owned, Member: Key + Copy + Owned>(
  snapshot: Snapshot<Label, Member>,
  one: Labeling<Label, Member>,
  other: Labeling<Label, Member>,
) {
  require snapshot.is_of(one), snapshot.is_of(other)
  claim identical(one, other)

  maps_go_by_entries()
  prove one.partition.group_of.keys() == other.partition.group_of.keys()
}
