part of regroup

// A member that's in both an old group and a new one. `from` and `to` are their positions.
type Survivor<Member> { member: read Member, from: Size, to: Size, weight: Weight }

type Weight = Int where it >= 0

// How many members an old group shares with a new one, and what they weigh together.
type Overlap { from: Size, to: Size, count: Size, weight: Weight }

// Lists the survivors in the order of the old groups. No sum of their weights can overflow.
fn survivors_of<Label: Owned, Member: Key + Copy + Owned>(
  before: Partition<Member>,
  after: Partition<Member>,
  weight_of: pure fn(Member) -> Int,
) -> List<Survivor<Member>> fails Problem<Label, Member> {
  from before
  spec members = before.group_of.keys().filter(member => after.group_of.has(member))

  claim if fails problem {
    match problem {
      :negative_weight(member) => members.has(member) and weight_of(member) < 0
      :too_heavy => are_too_heavy(members, weight_of)
      else => false
    }
  }

  claim if succeeds {
    rises(result, survivor => survivor.from) and result.size <= matching.max_edges
  }

  claim if succeeds { result.sum(survivor => survivor.weight) <= Int.max_value() }
  claim if succeeds { members.sum(member => weight_of(member)) <= Int.max_value() }
  claim if succeeds {
    are_survivors(result, before.group_of.keys(), before, after, weight_of)
  }

  var survivors = List<Survivor<Member>>(), total = 0
  for at in 0..before.group_of.size {
    invariant are_survivors(survivors, before.group_of.keys()[..at], before, after, weight_of)
    invariant rises(survivors, survivor => survivor.from)
    invariant every survivor in survivors {
      at > 0 and survivor.from <= before.group_of.value_at(at - 1)
    }

    invariant total == survivors.sum(survivor => survivor.weight)
    invariant total == survivors.map(survivor => survivor.member).sum(member => weight_of(member))

    member = before.group_of.key_at(at)
    from = before.group_of.value_at(at)
    to = after.group_of.get(member) else continue
    weight = weigh(member, weight_of)
    prove survivors.size < members.size
        and members[..survivors.size + 1]
          == survivors.map(survivor => survivor.member) + [member] by {
      filter_join(
        before.group_of.keys()[..at + 1],
        before.group_of.keys()[at + 1..],
        each => after.group_of.has(each),
      )
    }

    prove members[..survivors.size + 1].sum(each => weight_of(each)) == total + weight
    if weight < 0 { fail :negative_weight(member) }
    total = total.checked_add(weight) else fail :too_heavy
    survivors.push(Survivor { member, from, to, weight })
  }

  prove survivors.map(survivor => survivor.member) == members
  prove members.sum(member => weight_of(member)) == total
  survivors
}

// A proof can say that this returns, which it can't say of the caller's function itself.
fn weigh<Member>(member: Member, weight_of: pure fn(Member) -> Int) -> Int { weight_of(member) }

spec fn are_survivors<Member: Key + Copy + Owned>(
  survivors: [Survivor<Member>],
  members: [Member],
  before: Partition<Member>,
  after: Partition<Member>,
  weight_of: pure fn(Member) -> Int,
) -> Bool {
  survivors.map(survivor => survivor.member) == members.filter(member => after.group_of.has(member))
    and are_placed(survivors, before, after)
    and every survivor in survivors {
      weigh(survivor.member, weight_of) returns _ and survivor.weight == weight_of(survivor.member)
    }
}

spec fn are_placed<Member: Key + Copy + Owned>(
  survivors: [Survivor<Member>],
  before: Partition<Member>,
  after: Partition<Member>,
) -> Bool {
  every survivor in survivors {
    before.group_of.get(survivor.member) == survivor.from
      and after.group_of.get(survivor.member) == survivor.to
  }
}

// Returns an overlap for each pair of groups that share a member, in order of their first
// survivors.
fn overlaps_of<Member>(survivors: [Survivor<Member>]) -> List<Overlap> {
  proved require rises(survivors, survivor => survivor.from)
  proved require survivors.size <= matching.max_edges,
    survivors.sum(survivor => survivor.weight) <= Int.max_value()
  claim never panics
  claim can_match(result) and are_totals(result, survivors)

  var by_pair = Map<(Size, Size), Overlap>()
  for at, Survivor { from, to, weight, .. } in survivors {
    invariant every pair, overlap in by_pair {
      pair == (overlap.from, overlap.to) and overlap.is_total_of(survivors[..at])
    }

    invariant by_pair.values().sum(overlap => overlap.count) == at
    invariant by_pair.values().sum(overlap => overlap.weight)
      == survivors[..at].sum(survivor => survivor.weight)
    invariant rises(by_pair.entry_list(), entry => entry.key.0)
    invariant every survivor in survivors[..at] { by_pair.has((survivor.from, survivor.to)) }

    prove survivors[..at].sum(survivor => survivor.weight) + weight <= Int.max_value()
    edit overlap = by_pair.get_or_insert((from, to), Overlap { from, to, count: 0, weight: 0 })
    overlap.count += 1
    overlap.weight += weight
  }

  by_pair.values()
}

// What the search needs of the overlaps that become its edges.
spec fn can_match(overlaps: [Overlap]) -> Bool {
  are_distinct_overlaps(overlaps)
    and rises(overlaps, overlap => overlap.from)
    and overlaps.size <= matching.max_edges
    and overlaps.sum(overlap => overlap.count) <= matching.max_edges
    and overlaps.sum(overlap => overlap.weight) <= Int.max_value()
    and every overlap in overlaps { overlap.count > 0 }
}

spec fn are_distinct_overlaps(overlaps: [Overlap]) -> Bool {
  overlaps.all_distinct(overlap => (overlap.from, overlap.to))
}

// There's an overlap for two groups just when they share a member.
spec fn are_the_overlaps<Member: Key + Copy + Owned>(
  overlaps: [Overlap],
  before: Partition<Member>,
  after: Partition<Member>,
) -> Bool {
  (every overlap in overlaps {
    overlap.count > 0 and any member, from in before.group_of {
      from == overlap.from and after.group_of.get(member) == overlap.to
    }
  })
    and every member, from in before.group_of {
      if after.group_of.get(member) is some(to) {
        any overlap in overlaps { overlap.from == from and overlap.to == to }
      }
    }
}

spec fn are_totals<Member>(overlaps: [Overlap], survivors: [Survivor<Member>]) -> Bool {
  (every overlap in overlaps { overlap.is_total_of(survivors) }) and every survivor in survivors {
    any overlap in overlaps { overlap.holds(survivor) }
  }
}

spec fn Overlap.is_total_of<Member>(self, survivors: [Survivor<Member>]) -> Bool {
  (any survivor in survivors { @holds(survivor) })
    and @weight == survivors.sum(survivor => if @holds(survivor) { survivor.weight } else { 0 })
    and @count == survivors.sum(survivor => if @holds(survivor) { 1 } else { 0 })
}

spec fn Overlap.holds<Member>(self, survivor: Survivor<Member>) -> Bool {
  survivor.from == @from and survivor.to == @to
}

// Whether a member that goes from this old group to this new one keeps its label.
spec fn stays<Label: Key + Copy + Owned>(
  from: Int,
  to: Int,
  old_labels: [Label],
  labels: [Label],
) -> Bool {
  0 <= from < old_labels.size and 0 <= to < labels.size and old_labels[from] == labels[to]
}

spec fn weight_in_place<Label: Key + Copy + Owned>(
  overlaps: [Overlap],
  old_labels: [Label],
  labels: [Label],
) -> Int {
  overlaps.sum(overlap => if stays(overlap.from, overlap.to, old_labels, labels) {
    overlap.weight
  } else {
    0
  })
}

spec fn count_in_place<Label: Key + Copy + Owned>(
  overlaps: [Overlap],
  old_labels: [Label],
  labels: [Label],
) -> Int {
  overlaps.sum(overlap => if stays(overlap.from, overlap.to, old_labels, labels) {
    overlap.count
  } else {
    0
  })
}

// Each label that keeps any members has just one overlap that stays.
spec fn labels_in_place<Label: Key + Copy + Owned>(
  overlaps: [Overlap],
  old_labels: [Label],
  labels: [Label],
) -> Int {
  overlaps.sum(overlap => if stays(overlap.from, overlap.to, old_labels, labels) { 1 } else { 0 })
}

fn kept_weight_of<Label: Key + Copy + Owned>(
  overlaps: [Overlap],
  old_labels: [Label],
  labels: [Label],
) -> Int {
  proved require can_match(overlaps), are_between(overlaps, old_labels.size, labels.size)
  claim never panics
  claim result == weight_in_place(overlaps, old_labels, labels)

  prove every n in 0..=overlaps.size {
    0
      <= overlaps[..n].sum(overlap => if old_labels[overlap.from] == labels[overlap.to] {
        overlap.weight
      } else {
        0
      })
      <= overlaps[..n].sum(overlap => overlap.weight)
      <= Int.max_value()
  }

  overlaps.sum(overlap => if old_labels[overlap.from] == labels[overlap.to] {
    overlap.weight
  } else {
    0
  })
}
