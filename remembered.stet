// Brings resting labels back to the members that they remember.
part of regroup

// Matches the resting labels and the new groups that are still free, so that the most members are
// with a label that remembers them.
fn give_remembering_labels<Label: Key + Copy + Owned, Member: Key + Copy + Owned>(
  edit draft: Draft<Label>,
  before: Labeling<Label, Member>,
  after: Partition<Member>,
) {
  edges = remembered_edges(draft, before.resting, after)
  columns = matching.best_matching(before.resting.size, draft.labels.size, edges)
  give_matched(edit draft, before.resting_labels(), columns)
}

// A free label gains 1 from an open group for each of its members that it remembers.
fn remembered_edges<Label: Key + Copy + Owned, Member: Key + Copy + Owned>(
  draft: Draft<Label>,
  resting: [Group<Label, Member>],
  after: Partition<Member>,
) -> List<Edge> {
  var counts = Map<(Size, Size), Size>()
  for row, group in resting {
    if not draft.is_free(group.label) { continue }
    for member in group.members {
      column = after.group_of.get(member) else continue
      if draft.is_open(column) { counts.get_or_insert((row, column), 0) += 1 }
    }
  }

  counts.map((pair, count) => Edge { row: pair.0, column: pair.1, gain: count })
}
