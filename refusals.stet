// What the input has to be for `regroup` to accept it, or to refuse it. None of this is compiled.
part of regroup

// The input really has the fault that this names. The claims on `regroup` deal with `fresh_label`
// apart, since they can only speak of one that has no effects.
pub spec fn Problem.is_true_of<Label: Key + Copy + Owned, Member: Key + Copy + Owned>(
  self,
  before: Labeling<Label, Member>,
  groups: [List<Member>],
  weight_of: pure fn(Member) -> Int,
  pins: [Pin<Label>],
) -> Bool {
  match self {
    :duplicate_member(member) => is_listed_twice(member, groups)
    :negative_weight(member) => before.members_among(groups).has(member) and weight_of(member) < 0
    :too_heavy => are_too_heavy(before.members_among(groups), weight_of)
    :duplicate_label(_) | :retired_label(_) | :no_such_group(_) | :group_pinned_twice(_) =>
      @is_true_of_pins(pins, groups.size, before.retired)
    :out_of_labels | :repeated_fresh_label(_) => true
    else => false
  }
}

pub spec fn Problem.is_true_of_pins<Label: Key + Copy + Owned, Member: Owned>(
  self,
  pins: [Pin<Label>],
  group_count: Int,
  retired: Set<Label>,
) -> Bool {
  any pin in pins {
    match self {
      :no_such_group(group) => pin.group == group and not 0 <= group < group_count
      :retired_label(label) => pin.label == label and retired.has(label)
      :duplicate_label(label) => pin.label == label
        and any other in pins { other.label == label and other.group != pin.group }
      :group_pinned_twice(group) => pin.group == group
        and any other in pins { other.group == group and other.label != pin.label }
      else => false
    }
  }
}

pub spec fn is_listed_twice<Member: Key + Copy + Owned>(
  member: Member,
  groups: [List<Member>],
) -> Bool {
  any at, members in groups {
    any index, listed in members {
      listed == member
        and (members[..index].has(member) or any earlier in 0..at { groups[earlier].has(member) })
    }
  }
}

pub spec fn Labeling.members_among(self, groups: [List<Member>]) -> List<Member> {
  @partition.group_of.keys().filter(member => any members in groups { members.has(member) })
}

// The total passes the largest Int at some point.
pub spec fn are_too_heavy<Member: Key + Copy + Owned>(
  members: [Member],
  weight_of: pure fn(Member) -> Int,
) -> Bool {
  any count in 0..=members.size {
    members[..count].sum(member => weight_of(member)) > Int.max_value()
  }
}
