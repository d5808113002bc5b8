part of regroup

// A member whose label changed.
pub data Move<Label: Owned, Member: Owned> { member: Member, from: Label, to: Label, weight: Int }

fn moves_of<Label: Key + Copy + Owned, Member: Key + Copy + Owned>(
  survivors: [Survivor<Member>],
  before: Labeling<Label, Member>,
  after: Labeling<Label, Member>,
) -> List<Move<Label, Member>> {
  proved require are_placed(survivors, before.partition, after.partition)
  proved require identical(
    survivors.map(survivor => survivor.member),
    before.members_also_in(after),
  )
  claim are_the_moves(result, before, after)
  claim every move in result {
    any survivor in survivors {
      survivor.member == move.member and survivor.weight == move.weight
    }
  }

  claim if after.agrees_with(before) { result.is_empty() }

  var moves = List<Move<Label, Member>>()
  for at, survivor in survivors {
    invariant moves.map(move => move.member) == before.members_also_in(after)[..at]
      .filter(member => before.label_of(member) != after.label_of(member))
    invariant every move in moves {
      before.label_of(move.member) == move.from and after.label_of(move.member) == move.to
    }

    prove before.members_also_in(after)[at] == survivor.member
    from = before.labels[survivor.from]
    to = after.labels[survivor.to]
    if from != to {
      moves.push(Move { member: survivor.member, from, to, weight: survivor.weight })
    }
  }

  moves
}
