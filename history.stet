part of regroup

// What a regrouping did to the groups. Splits, retirements and labels that began resting are in the
// order of the old groups. Merges, created labels and those that came back are in the order of the
// new ones.
pub data History<Label: Owned> {
  splits: List<Split<Label>>,
  merges: List<Merge<Label>>,
  // The old groups' labels that retired, and then the resting ones that left, longest resting
  // first.
  retired: List<Label>,
  // The labels in use that were neither in use nor resting before.
  created: List<Label>,
  // The old groups' labels that are now resting.
  began_resting: List<Label> = [],
  // The resting labels that have a group again.
  came_back: List<Label> = [],
}

// An old group whose members went to two or more new groups. The heaviest share comes first.
pub data Split<Label: Owned> { label: Label, into: List<Share<Label>> }

// A new group whose members came from two or more old groups. The heaviest share comes first.
pub data Merge<Label: Owned> { label: Label, from: List<Share<Label>> }

// The members that went to, or came from, the group with this label.
pub data Share<Label: Owned> { label: Label, member_count: Int, weight: Int }

// A split is an old group's view of its overlaps, and a merge is a new group's.
type Side = old_groups | new_groups

fn Overlap.group_on(self, side: Side) -> Size {
  if side is :old_groups { @from } else { @to }
}

fn Overlap.group_across(self, side: Side) -> Size {
  if side is :old_groups { @to } else { @from }
}

fn history_of<Label: Key + Copy + Owned, Member: Key + Copy + Owned>(
  overlaps: [Overlap],
  before: Labeling<Label, Member>,
  after: Labeling<Label, Member>,
) -> History<Label> {
  proved require are_distinct_overlaps(overlaps),
    are_between(overlaps, before.labels.size, after.labels.size)
  claim lists_divided(result.split_shares(), overlaps, :old_groups, before.labels, after.labels)
  claim lists_divided(result.merge_shares(), overlaps, :new_groups, after.labels, before.labels)
  claim result.has_the_changes_of_label(before, after)

  var splits = List<Split<Label>>(), merges = List<Merge<Label>>()
  old_divided = divided_groups(overlaps, :old_groups, before.labels, after.labels)
  spec split_shares = old_divided
  for at, (label, into) in take old_divided {
    invariant splits.map(split => (split.label, split.into)) == split_shares[..at]

    splits.push(Split { label, into })
  }

  new_divided = divided_groups(overlaps, :new_groups, after.labels, before.labels)
  spec merge_shares = new_divided
  for at, (label, from) in take new_divided {
    invariant merges.map(merge => (merge.label, merge.from)) == merge_shares[..at]

    merges.push(Merge { label, from })
  }

  were_resting = before.resting_labels()
  arrivals = items_not_in(after.labels, before.labels)
  history = History {
    splits,
    merges,
    retired: before.labels.filter(label => after.retired.has(label))
      + were_resting.filter(label => after.retired.has(label)),
    created: items_not_in(arrivals, were_resting),
    began_resting: items_in(before.labels, after.resting_labels()),
    came_back: items_in(arrivals, were_resting),
  }

  proof changes_are_exact(history, before, after)
  history
}

// Returns the label and the shares of each group on this side that overlaps two or more others.
fn divided_groups<Label: Key + Copy + Owned>(
  overlaps: [Overlap],
  side: Side,
  labels: [Label],
  labels_across: [Label],
) -> List<(Label, List<Share<Label>>)> {
  proved require are_distinct(labels), are_distinct(labels_across), are_distinct_overlaps(overlaps)
  proved require every overlap in overlaps {
    overlap.group_on(side) < labels.size and overlap.group_across(side) < labels_across.size
  }

  claim lists_divided(result, overlaps, side, labels, labels_across)

  var shares_of = List.filled(labels.size, List<Share<Label>>())
  for at, overlap in overlaps {
    invariant every group, shares in shares_of {
      lists_overlaps(shares, overlaps[..at], side, group, labels_across)
    }

    shares_of[overlap.group_on(side)].push(overlap.share(labels_across[overlap.group_across(side)]))
  }

  spec unsorted = shares_of
  var divided = List<(Label, List<Share<Label>>)>()
  for group, shares in take shares_of {
    invariant divided.all_distinct(each => each.0)
    invariant every each in divided {
      each.1.size > 1 and is_heaviest_first(each.1) and any done in 0..group {
        each.0 == labels[done] and lists_overlaps(each.1, overlaps, side, done, labels_across)
      }
    }

    invariant every done in 0..group {
      unsorted[done].size <= 1 or any each in divided { each.0 == labels[done] }
    }

    if shares.size > 1 { divided.push((labels[group], heaviest_first(shares))) }
  }

  divided
}

fn Overlap.share<Label: Owned>(self, take label: Label) -> Share<Label> {
  Share { label, member_count: @count, weight: @weight }
}

fn heaviest_first<Label: Owned>(take shares: List<Share<Label>>) -> List<Share<Label>> {
  claim is_permutation(result, old shares) and is_heaviest_first(result)

  shares.sort_by(share => (-share.weight, -share.member_count))
  shares
}
