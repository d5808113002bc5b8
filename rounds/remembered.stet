// Brings resting labels back to the members that they remember.
part of regroup

// Matches the resting labels and the new groups that are still free, so that the most members are
// with a label that remembers them.
fn give_remembering_labels<Label: Key + Copy + Owned, Member: Key + Copy + Owned>(
  edit draft: Draft<Label>,
  before: Labeling<Label, Member>,
  after: Partition<Member>,
) {
  proved require draft.labels.size == after.groups.size
  claim never panics
  claim draft.only_adds(old draft, before.resting.map(group => group.label))

  edges = remembered_edges(draft, before.resting, after)
  columns = matching.best_matching(before.resting.size, draft.labels.size, edges)
  draft.give_matched(before.resting_labels(), columns)
}

// A free label gains 1 from an open group for each of its members that it remembers.
fn remembered_edges<Label: Key + Copy + Owned, Member: Key + Copy + Owned>(
  draft: Draft<Label>,
  resting: [Group<Label, Member>],
  after: Partition<Member>,
) -> List<Edge> {
  proved require draft.labels.size == after.groups.size
  claim never panics
  claim every edge in result { is_free_edge(edge, draft, resting.map(group => group.label)) }
  claim matching.are_distinct_pairs(result) and result.size <= matching.max_edges
  claim matching.are_in_order(result, resting.size, draft.labels.size)

  var counts = Map<(Size, Size), Size>()
  for row, group in resting {
    invariant rises(counts.entry_list(), entry => entry.key.0)
    invariant every pair, count in counts {
      pair.0 < row
        and count > 0
        and draft.labels.get(pair.1) is some(none)
        and not draft.has_used(resting[pair.0].label)
    }

    if not draft.is_free(group.label) { continue }
    for at, member in group.members {
      invariant rises(counts.entry_list(), entry => entry.key.0)
      invariant every pair, count in counts {
        (pair.0 < row or (pair.0 == row and count <= at))
          and count > 0
          and draft.labels.get(pair.1) is some(none)
          and not draft.has_used(resting[pair.0].label)
      }

      column = after.group_of.get(member) else continue
      if draft.is_open(column) { counts.get_or_insert((row, column), 0) += 1 }
    }
  }

  counts.map((pair, count) => Edge { row: pair.0, column: pair.1, gain: count })
}
