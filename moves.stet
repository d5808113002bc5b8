part of regroup

// A member whose label changed.
pub data Move<Label: Owned, Member: Owned> { member: Member, from: Label, to: Label, weight: Int }

fn moves_of<Label: Key + Copy + Owned, Member: Copy + Owned>(
  survivors: [Survivor<Member>],
  old_labels: [Label],
  new_labels: [Label],
) -> List<Move<Label, Member>> {
  var moves = List<Move<Label, Member>>()
  for survivor in survivors {
    from = old_labels[survivor.from]
    to = new_labels[survivor.to]
    if from != to {
      moves.push(Move { member: survivor.member, from, to, weight: survivor.weight })
    }
  }

  moves
}

fn Partition.members_not_in(self, other: Partition<Member>) -> List<Member> {
  var members = List<Member>()
  for member, _ in @group_of {
    if not other.group_of.has(member) { members.push(member) }
  }

  members
}
