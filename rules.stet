// The terms that the claims on `regroup` are written in. None of this is compiled.
part of regroup

pub spec fn Labeling.honors(self, pins: [Pin<Label>]) -> Bool {
  every pin in pins { @labels.get(pin.group) == pin.label }
}

// What's retired is what already was, and the earlier labels that no group has now.
pub spec fn Labeling.retires_unused(self, before: Labeling<Label, Member>) -> Bool {
  every label: Label {
    @retired.has(label)
      == (before.retired.has(label) or (before.labels.has(label) and not @labels.has(label)))
  }
}

// Each member whose label changed is listed once, with both its labels, and nobody else is.
pub spec fn are_the_moves<Label: Key + Copy + Owned, Member: Key + Copy + Owned>(
  moves: [Move<Label, Member>],
  before: Labeling<Label, Member>,
  after: Labeling<Label, Member>,
) -> Bool {
  moves.map(move => move.member) == before.members_also_in(after)
      .filter(member => before.label_of(member) != after.label_of(member))
    and every move in moves {
      before.label_of(move.member) == move.from and after.label_of(move.member) == move.to
    }
}

// Each member that's in one but not the other is listed once, and nobody else is.
pub spec fn are_only_in<Label: Key + Copy + Owned, Member: Key + Copy + Owned>(
  members: [Member],
  one: Labeling<Label, Member>,
  other: Labeling<Label, Member>,
) -> Bool {
  are_distinct(members) and every member: Member {
    members.has(member) == (one.label_of(member) is not none and other.label_of(member) is none)
  }
}

pub spec fn Labeling.members_also_in(self, other: Labeling<Label, Member>) -> List<Member> {
  @partition.group_of.keys().filter(member => other.partition.group_of.has(member))
}

// What the members weigh who have the same label in both.
pub spec fn Labeling.weight_kept_by(
  self,
  after: Labeling<Label, Member>,
  weight_of: pure fn(Member) -> Int,
) -> Int {
  @members_also_in(after)
    .sum(member => if @label_of(member) == after.label_of(member) { weight_of(member) } else { 0 })
}

// How many members have the same label in both.
pub spec fn Labeling.count_kept_by(self, after: Labeling<Label, Member>) -> Int {
  @members_also_in(after)
    .sum(member => if @label_of(member) == after.label_of(member) { 1 } else { 0 })
}

// The rival keeps less weight in place than the best does, or the same weight and no more members.
pub spec fn Labeling.is_kept_no_better_by(
  self,
  rival: Labeling<Label, Member>,
  best: Labeling<Label, Member>,
  weight_of: pure fn(Member) -> Int,
) -> Bool {
  rival_weight = @weight_kept_by(rival, weight_of)
  best_weight = @weight_kept_by(best, weight_of)
  rival_weight < best_weight
    or (rival_weight == best_weight and @count_kept_by(rival) <= @count_kept_by(best))
}

// The two have the same members with the same labels, whatever the order of their groups.
pub spec fn Labeling.agrees_with(self, other: Labeling<Label, Member>) -> Bool {
  every member: Member { @label_of(member) == other.label_of(member) }
}
