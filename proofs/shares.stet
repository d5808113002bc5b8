// The splits and merges that are read from the overlaps are those that the members made.
part of regroup

// There's one share for each of this group's overlaps.
spec fn lists_overlaps<Label: Key + Copy + Owned>(
  shares: [Share<Label>],
  overlaps: [Overlap],
  side: Side,
  group: Int,
  labels_across: [Label],
) -> Bool {
  shares.all_distinct(share => share.label)
    and (every share in shares {
      any overlap in overlaps {
        overlap.group_on(side) == group
          and labels_across.get(overlap.group_across(side)) == share.label
          and overlap.count == share.member_count
          and overlap.weight == share.weight
      }
    })
    and every overlap in overlaps {
      if overlap.group_on(side) == group {
        any share in shares { labels_across.get(overlap.group_across(side)) == share.label }
      }
    }
}

// There's one entry for each group on this side that has two or more overlaps.
spec fn lists_divided<Label: Key + Copy + Owned>(
  divided: [(Label, List<Share<Label>>)],
  overlaps: [Overlap],
  side: Side,
  labels: [Label],
  labels_across: [Label],
) -> Bool {
  opaque

  divided.all_distinct(each => each.0)
    and (every each in divided {
      each.1.size > 1 and is_heaviest_first(each.1) and any group in 0..labels.size {
        each.0 == labels[group] and lists_overlaps(each.1, overlaps, side, group, labels_across)
      }
    })
    and every one in overlaps {
      every other in overlaps {
        if one.group_on(side) == other.group_on(side)
            and one.group_across(side) != other.group_across(side) {
          any each in divided { labels.get(one.group_on(side)) == each.0 }
        }
      }
    }
}

// An overlap stands for the members that have its two labels.
spec fn describes_members<Label: Key + Copy + Owned, Member: Key + Copy + Owned>(
  overlaps: [Overlap],
  side: Side,
  members: [Member],
  one: Labeling<Label, Member>,
  other: Labeling<Label, Member>,
  weight_of: pure fn(Member) -> Int,
) -> Bool {
  (every overlap in overlaps {
    one.labels.get(overlap.group_on(side)) is some(label)
      and other.labels.get(overlap.group_across(side)) is some(label_across)
      and overlap.count > 0
      and overlap.count == count_shared(members, one, label, other, label_across)
      and overlap.weight == weight_shared(members, one, label, other, label_across, weight_of)
  })
    and every member in members {
      any overlap in overlaps {
        one.label_of(member) == one.labels.get(overlap.group_on(side))
          and other.label_of(member) == other.labels.get(overlap.group_across(side))
      }
    }
}

proof fn history_is_exact<Label: Key + Copy + Owned, Member: Key + Copy + Owned>(
  history: History<Label>,
  before: Labeling<Label, Member>,
  after: Labeling<Label, Member>,
  weight_of: pure fn(Member) -> Int,
  survivors: [Survivor<Member>],
  overlaps: [Overlap],
) {
  require are_survivors(
    survivors,
    before.partition.group_of.keys(),
    before.partition,
    after.partition,
    weight_of,
  )
  require are_totals(overlaps, survivors)
  require lists_divided(history.split_shares(), overlaps, :old_groups, before.labels, after.labels)
  require lists_divided(history.merge_shares(), overlaps, :new_groups, after.labels, before.labels)
  claim history.has_the_splits_and_merges(before, after, weight_of)

  members = before.members_also_in(after)
  prove are_between(overlaps, before.labels.size, after.labels.size)
  prove every overlap in overlaps {
    from = before.labels[overlap.from]
    to = after.labels[overlap.to]
    overlap.count > 0
      and overlap.count == count_shared(members, before, from, after, to)
      and overlap.count == count_shared(members, after, to, before, from)
      and overlap.weight == weight_shared(members, before, from, after, to, weight_of)
      and overlap.weight == weight_shared(members, after, to, before, from, weight_of)
  } by {
    from = before.labels[overlap.from]
    to = after.labels[overlap.to]
    overlap_is_shared(overlap, from, to, before, after, weight_of, survivors)
    sharing_is_mutual(members, before, from, after, to, weight_of)
  }

  prove every survivor in survivors {
    before.label_of(survivor.member) == before.labels.get(survivor.from)
      and after.label_of(survivor.member) == after.labels.get(survivor.to)
  }

  divided_are_exact(
    history.split_shares(),
    overlaps,
    :old_groups,
    members,
    before,
    after,
    weight_of,
  )
  divided_are_exact(
    history.merge_shares(),
    overlaps,
    :new_groups,
    members,
    after,
    before,
    weight_of,
  )
}

proof fn overlap_is_shared<Label: Key + Copy + Owned, Member: Key + Copy + Owned>(
  overlap: Overlap,
  from: Label,
  to: Label,
  before: Labeling<Label, Member>,
  after: Labeling<Label, Member>,
  weight_of: pure fn(Member) -> Int,
  survivors: [Survivor<Member>],
) {
  spec members = before.members_also_in(after)

  require are_survivors(
    survivors,
    before.partition.group_of.keys(),
    before.partition,
    after.partition,
    weight_of,
  )
  require overlap.is_total_of(survivors)
  require before.labels.get(overlap.from) == from, after.labels.get(overlap.to) == to

  claim overlap.count > 0
  claim overlap.count == count_shared(members, before, from, after, to)
  claim overlap.weight == weight_shared(members, before, from, after, to, weight_of)

  prove every survivor in survivors {
    overlap.holds(survivor) == is_shared(survivor.member, before, from, after, to)
  }

  shared_by_survivors(from, to, before, after, weight_of, survivors, members)
  sum_same(
    survivors,
    survivor => if overlap.holds(survivor) { 1 } else { 0 },
    survivor => if is_shared(survivor.member, before, from, after, to) { 1 } else { 0 },
  )
  sum_same(
    survivors,
    survivor => if overlap.holds(survivor) { survivor.weight } else { 0 },
    survivor => if is_shared(survivor.member, before, from, after, to) {
      survivor.weight
    } else {
      0
    },
  )
}

proof fn shared_by_survivors<Label: Key + Copy + Owned, Member: Key + Copy + Owned>(
  from: Label,
  to: Label,
  before: Labeling<Label, Member>,
  after: Labeling<Label, Member>,
  weight_of: pure fn(Member) -> Int,
  survivors: [Survivor<Member>],
  members: [Member],
) {
  require identical(members, survivors.map(survivor => survivor.member))
  require every survivor in survivors {
    weigh(survivor.member, weight_of) returns _ and survivor.weight == weight_of(survivor.member)
  }

  claim count_shared(members, before, from, after, to)
    == survivors.sum(survivor => if is_shared(survivor.member, before, from, after, to) {
      1
    } else {
      0
    })

  claim weight_shared(members, before, from, after, to, weight_of)
    == survivors.sum(survivor => if is_shared(survivor.member, before, from, after, to) {
      survivor.weight
    } else {
      0
    })

  prove weight_shared(members, before, from, after, to, weight_of)
    == survivors.sum(survivor => if is_shared(survivor.member, before, from, after, to) {
      weight_of(survivor.member)
    } else {
      0
    })

  sum_same(
    survivors,
    survivor => if is_shared(survivor.member, before, from, after, to) {
      weight_of(survivor.member)
    } else {
      0
    },
    survivor => if is_shared(survivor.member, before, from, after, to) {
      survivor.weight
    } else {
      0
    },
  )
}

proof fn sharing_is_mutual<Label: Key + Copy + Owned, Member: Key + Copy + Owned>(
  members: [Member],
  before: Labeling<Label, Member>,
  from: Label,
  after: Labeling<Label, Member>,
  to: Label,
  weight_of: pure fn(Member) -> Int,
) {
  claim count_shared(members, before, from, after, to)
    == count_shared(members, after, to, before, from)
  claim weight_shared(members, before, from, after, to, weight_of)
    == weight_shared(members, after, to, before, from, weight_of)
}

proof fn divided_are_exact<Label: Key + Copy + Owned, Member: Key + Copy + Owned>(
  divided: [(Label, List<Share<Label>>)],
  overlaps: [Overlap],
  side: Side,
  members: [Member],
  one: Labeling<Label, Member>,
  other: Labeling<Label, Member>,
  weight_of: pure fn(Member) -> Int,
) {
  require lists_divided(divided, overlaps, side, one.labels, other.labels)
  require describes_members(overlaps, side, members, one, other, weight_of)
  claim are_the_divided(divided, members, one, other, weight_of)
}
