part of regroup

// Groups that have no member in common, and the position of each member's group.
type Partition<Member: Key + Copy + Owned> {
  groups: List<List<Member>>,
  group_of: Map<Member, Size>,
}
  claim every at, members in @groups {
    every member in members { @group_of.get(member) == at }
  }

  claim every member, at in @group_of { at < @groups.size and @groups[at].has(member) }
  claim every members in @groups { are_distinct(members) }
  claim rises(@group_of.entry_list(), entry => entry.value)
  claim are_in_listed_order(@group_of, @groups)

Partition is Equal

// This order decides ties, and the order of the moves.
spec fn are_in_listed_order<Member: Key + Copy + Owned>(
  group_of: Map<Member, Size>,
  groups: [List<Member>],
) -> Bool {
  opaque

  group_of.keys() == groups.flat_map(group => group)
}

fn partition_of<Label: Owned, Member: Key + Copy + Owned>(
  take groups: List<List<Member>>,
) -> Partition<Member> fails Problem<Label, Member> {
  claim if fails problem {
    problem is :duplicate_member(member) and is_listed_twice(member, old groups)
  }

  claim if succeeds {
    every member: Member { not is_listed_twice(member, old groups) }
  }

  claim if succeeds { result.groups == old groups }

  var group_of = Map<Member, Size>()
  for at, members in groups {
    invariant rises(group_of.entry_list(), entry => entry.value)
    invariant every done in 0..at { are_distinct(groups[done]) }

    for index, member in members {
      invariant are_distinct(members[..index])
        and rises(group_of.entry_list(), entry => entry.value)

      invariant every done in 0..at {
        every other in groups[done] { group_of.get(other) == done }
      }

      invariant every other in members[..index] { group_of.get(other) == at }
      invariant group_of.keys() == groups[..at].flat_map(group => group) + members[..index]

      if group_of.put(member, at) is not none {
        fail Problem<Label, Member>.duplicate_member(member)
      }
    }
  }

  Partition { groups, group_of }
}

fn Partition.members_not_in(self, other: Partition<Member>) -> List<Member> {
  claim every member: Member {
    result.has(member) == (@group_of.has(member) and not other.group_of.has(member))
  }

  claim are_distinct(result)

  var members = List<Member>()
  for member, _ in @group_of {
    if not other.group_of.has(member) { members.push(member) }
  }

  members
}
