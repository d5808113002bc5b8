// Gives the labels of old empty groups to new empty groups.
part of regroup

// An empty group overlaps nothing, but one that's still there has to keep its label.
fn give_labels_of_empty_groups<Label: Key + Copy + Owned, Member: Key + Copy + Owned>(
  edit draft: Draft<Label>,
  before: Labeling<Label, Member>,
  after: Partition<Member>,
) {
  proved require draft.labels.size == after.groups.size
  claim draft.only_adds(old draft, before.labels) and has_paired_empty_groups(draft, before, after)

  var labels_of_empty = List<Label>()
  for from, label in before.labels {
    invariant every each in labels_of_empty { before.labels.has(each) }
    invariant every done in 0..from {
      if before.partition.groups[done].is_empty() { labels_of_empty.has(before.labels[done]) }
    }

    if before.partition.groups[from].is_empty() { labels_of_empty.push(label) }
  }

  empty_groups = draft.open_groups().filter(to => after.groups[to].is_empty())
  draft.give_in_order(labels_of_empty, empty_groups)
}
