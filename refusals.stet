// What the input has to be for a call to accept it, or to refuse it. None of this is compiled.
part of regroup

// The input really has the fault that this names. The claims on `regroup` deal with `fresh_label`
// apart, since they can only speak of one that has no effects.
pub spec fn Problem.is_true_of<Label: Key + Copy + Owned, Member: Key + Copy + Owned>(
  self,
  before: Labeling<Label, Member>,
  groups: [List<Member>],
  weight_of: pure fn(Member) -> Int,
  pins: [Pin<Label>],
  away: [Label],
  leaving: [Label],
) -> Bool {
  match self {
    :duplicate_member(member) => is_listed_twice(member, groups)
    :negative_weight(member) => before.members_among(groups).has(member) and weight_of(member) < 0
    :too_heavy => are_too_heavy(before.members_among(groups), weight_of)
    :duplicate_label(_) | :no_such_group(_) | :group_pinned_twice(_) =>
      @is_true_of_pins(pins, groups.size, before.retired)
    :retired_label(_) => @is_true_of_pins(pins, groups.size, before.retired)
      or @is_true_of_absences(before, pins, away, leaving)
    :unknown_label(_) | :away_and_leaving(_) | :pinned_but_absent(_) =>
      @is_true_of_absences(before, pins, away, leaving)
    :out_of_labels | :repeated_fresh_label(_) => true
    :duplicate_resting_label(_) | :two_new_names(_) | :name_taken(_) => false
  }
}

pub spec fn Problem.is_true_of_pins<Label: Key + Copy + Owned, Member: Owned>(
  self,
  pins: [Pin<Label>],
  group_count: Int,
  retired: Set<Label>,
) -> Bool {
  any pin in pins {
    match self {
      :no_such_group(group) => pin.group == group and not 0 <= group < group_count
      :retired_label(label) => pin.label == label and retired.has(label)
      :duplicate_label(label) => pin.label == label
        and any other in pins { other.label == label and other.group != pin.group }
      :group_pinned_twice(group) => pin.group == group
        and any other in pins { other.group == group and other.label != pin.label }
      else => false
    }
  }
}

pub spec fn Problem.is_true_of_absences<Label: Key + Copy + Owned, Member: Key + Copy + Owned>(
  self,
  before: Labeling<Label, Member>,
  pins: [Pin<Label>],
  away: [Label],
  leaving: [Label],
) -> Bool {
  match self {
    :retired_label(label) => (away + leaving).has(label) and before.retired.has(label)
    :unknown_label(label) => (away + leaving).has(label) and not before.has_had(label)
    :away_and_leaving(label) => away.has(label) and leaving.has(label)
    :pinned_but_absent(label) => (away + leaving).has(label) and is_pinned(label, pins)
    else => false
  }
}

// Each label is in use or resting, isn't pinned, and is only in one of the lists.
pub spec fn Labeling.can_do_without(
  self,
  away: [Label],
  leaving: [Label],
  pins: [Pin<Label>],
) -> Bool {
  (every label in away + leaving {
    (@labels.has(label) or @is_resting(label)) and not is_pinned(label, pins)
  }) and every label in away { not leaving.has(label) }
}

pub spec fn Problem.is_true_of_renamings<Label: Key + Copy + Owned, Member: Key + Copy + Owned>(
  self,
  before: Labeling<Label, Member>,
  renamings: [Renaming<Label>],
) -> Bool {
  old_names = before.in_use_or_resting()
  match self {
    :unknown_label(label) => not before.has_had(label)
      and any renaming in renamings { renaming.from == label }
    :retired_label(label) => before.retired.has(label)
      and any renaming in renamings { renaming.from == label or renaming.to == label }
    :two_new_names(label) => any one in renamings {
      any other in renamings {
        one.from == label and other.from == label and one.to != other.to
      }
    }
    :name_taken(name) => any at, label in old_names {
      name_after(renamings, label) == name
        and any earlier in 0..at { name_after(renamings, old_names[earlier]) == name }
    }
    else => false
  }
}

// Each label that's renamed is in use or resting, and is only given one name.
pub spec fn Labeling.knows_whom_to_rename(self, renamings: [Renaming<Label>]) -> Bool {
  every one in renamings {
    @in_use_or_resting().has(one.from)
      and every other in renamings { other.from != one.from or other.to == one.to }
  }
}

// After the renamings, each label has a name of its own, which isn't retired.
pub spec fn Labeling.has_room_for(self, renamings: [Renaming<Label>]) -> Bool {
  names = @in_use_or_resting().map(label => name_after(renamings, label))
  are_distinct(names) and every name in names { not @retired.has(name) }
}

pub spec fn is_listed_twice<Member: Key + Copy + Owned>(
  member: Member,
  groups: [List<Member>],
) -> Bool {
  any at, members in groups {
    any index, listed in members {
      listed == member
        and (members[..index].has(member) or any earlier in 0..at { groups[earlier].has(member) })
    }
  }
}

pub spec fn Labeling.members_among(self, groups: [List<Member>]) -> List<Member> {
  @partition.group_of.keys().filter(member => any members in groups { members.has(member) })
}

// The total passes the largest Int at some point.
pub spec fn are_too_heavy<Member: Key + Copy + Owned>(
  members: [Member],
  weight_of: pure fn(Member) -> Int,
) -> Bool {
  any count in 0..=members.size {
    members[..count].sum(member => weight_of(member)) > Int.max_value()
  }
}
