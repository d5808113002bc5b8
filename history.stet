part of regroup

// What a regrouping did to the groups. Splits and retirements are in the order of the old groups,
// and merges and created labels in the order of the new ones.
pub data History<Label: Owned> {
  splits: List<Split<Label>>,
  merges: List<Merge<Label>>,
  // The old labels that no new group has.
  retired: List<Label>,
  // The new labels that no old group had.
  created: List<Label>,
}

// An old group whose members went to two or more new groups. The heaviest share comes first.
pub data Split<Label: Owned> { label: Label, into: List<Share<Label>> }

// A new group whose members came from two or more old groups. The heaviest share comes first.
pub data Merge<Label: Owned> { label: Label, from: List<Share<Label>> }

// The members that went to, or came from, the group with this label.
pub data Share<Label: Owned> { label: Label, member_count: Int, weight: Int }

fn history_of<Label: Key + Copy + Owned>(
  overlaps: [Overlap],
  old_labels: [Label],
  new_labels: [Label],
) -> History<Label> {
  claim result.retired == old_labels.filter(label => not new_labels.has(label))
  claim result.created == new_labels.filter(label => not old_labels.has(label))

  var outgoing = List.filled(old_labels.size, List<Share<Label>>())
  var incoming = List.filled(new_labels.size, List<Share<Label>>())
  for overlap in overlaps {
    outgoing[overlap.from].push(overlap.share(new_labels[overlap.to]))
    incoming[overlap.to].push(overlap.share(old_labels[overlap.from]))
  }

  var splits = List<Split<Label>>(), merges = List<Merge<Label>>()
  for from, shares in take outgoing {
    if shares.size > 1 {
      splits.push(Split { label: old_labels[from], into: heaviest_first(shares) })
    }
  }

  for to, shares in take incoming {
    if shares.size > 1 {
      merges.push(Merge { label: new_labels[to], from: heaviest_first(shares) })
    }
  }

  History {
    splits,
    merges,
    retired: labels_not_in(old_labels, new_labels),
    created: labels_not_in(new_labels, old_labels),
  }
}

fn Overlap.share<Label: Owned>(self, take label: Label) -> Share<Label> {
  Share { label, member_count: @count, weight: @weight }
}

fn heaviest_first<Label: Owned>(take shares: List<Share<Label>>) -> List<Share<Label>> {
  shares.sort_by(share => (-share.weight, -share.member_count))
  shares
}

fn labels_not_in<Label: Key + Copy + Owned>(labels: [Label], others: [Label]) -> List<Label> {
  claim result == labels.filter(label => not others.has(label))

  excluded = Set.of(others)
  labels.filter(label => not excluded.has(label))
}
