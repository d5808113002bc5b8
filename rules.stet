// The terms that the claims on `regroup` and `rename` are written in. None of this is compiled.
part of regroup

// Each pinned label has its group, and no absent label has one.
pub spec fn Labeling.honors(self, pins: [Pin<Label>], absent: [Label]) -> Bool {
  (every pin in pins { @labels.get(pin.group) == pin.label })
    and every label in absent { not @labels.has(label) }
}

pub spec fn Labeling.is_resting(self, label: Label) -> Bool {
  any group in @resting { group.label == label }
}

// The labels in use, and then those that are resting.
pub spec fn Labeling.in_use_or_resting(self) -> List<Label> {
  @labels + @resting.map(group => group.label)
}

pub spec fn Labeling.has_had(self, label: Label) -> Bool {
  @labels.has(label) or @is_resting(label) or @retired.has(label)
}

pub spec fn Labeling.label_count(self) -> Int { @labels.size + @resting.size + @retired.size }

// What's retired is what already was, the labels that are leaving, and unless leftovers rest, the
// earlier labels that have no group now and aren't away.
pub spec fn Labeling.retires_unused(
  self,
  before: Labeling<Label, Member>,
  leftovers: Leftovers,
  away: [Label],
  leaving: [Label],
) -> Bool {
  every label: Label {
    is_left_over = before.labels.has(label) and not @labels.has(label) and not away.has(label)
    @retired.has(label)
      == (before.retired.has(label)
        or leaving.has(label)
        or (is_left_over and leftovers is not :rest))
  }
}

// The earlier labels that are neither in use nor retired now are resting, with the members that
// they had. Those that already rested come first.
pub spec fn Labeling.rests_the_others(self, before: Labeling<Label, Member>) -> Bool {
  @resting == (before.resting + before.group_list()).filter(
    group => not @labels.has(group.label) and not @retired.has(group.label)
  )
}

pub spec fn Labeling.group_list(self) -> List<Group<Label, Member>> {
  range_list(0, @labels.size)
    .map(at => Group { label: @labels[at], members: @partition.groups[at] })
}

// Either each of the earlier labels is in use or absent, or no other is in use without a pin.
pub spec fn Labeling.reuses_first(
  self,
  earlier: [Label],
  pins: [Pin<Label>],
  absent: [Label],
) -> Bool {
  (every label in earlier { @labels.has(label) or absent.has(label) })
    or every label in @labels { earlier.has(label) or is_pinned(label, pins) }
}

pub spec fn is_pinned<Label: Key + Copy + Owned>(label: Label, pins: [Pin<Label>]) -> Bool {
  any pin in pins { pin.label == label }
}

// The name that a label has after these renamings.
pub spec fn name_after<Label: Key + Copy + Owned>(
  renamings: [Renaming<Label>],
  label: Label,
) -> Label {
  if renamings.find_where(renaming => renaming.from == label) is some(at) {
    renamings[at].to
  } else {
    label
  }
}

// Each member whose label changed is listed once, with both its labels, and nobody else is.
pub spec fn are_the_moves<Label: Key + Copy + Owned, Member: Key + Copy + Owned>(
  moves: [Move<Label, Member>],
  before: Labeling<Label, Member>,
  after: Labeling<Label, Member>,
) -> Bool {
  moves.map(move => move.member) == before.members_also_in(after)
      .filter(member => before.label_of(member) != after.label_of(member))
    and every move in moves {
      before.label_of(move.member) == move.from and after.label_of(move.member) == move.to
    }
}

// Each member that's in one but not the other is listed once, and nobody else is.
pub spec fn are_only_in<Label: Key + Copy + Owned, Member: Key + Copy + Owned>(
  members: [Member],
  one: Labeling<Label, Member>,
  other: Labeling<Label, Member>,
) -> Bool {
  are_distinct(members) and every member: Member {
    members.has(member) == (one.label_of(member) is not none and other.label_of(member) is none)
  }
}

pub spec fn Labeling.members_also_in(self, other: Labeling<Label, Member>) -> List<Member> {
  @partition.group_of.keys().filter(member => other.partition.group_of.has(member))
}

// What the members weigh who have the same label in both.
pub spec fn Labeling.weight_kept_by(
  self,
  after: Labeling<Label, Member>,
  weight_of: pure fn(Member) -> Int,
) -> Int {
  @members_also_in(after)
    .sum(member => if @label_of(member) == after.label_of(member) { weight_of(member) } else { 0 })
}

// How many members have the same label in both.
pub spec fn Labeling.count_kept_by(self, after: Labeling<Label, Member>) -> Int {
  @members_also_in(after)
    .sum(member => if @label_of(member) == after.label_of(member) { 1 } else { 0 })
}

// How many old labels keep at least one of their own members.
pub spec fn Labeling.labels_kept_by(self, after: Labeling<Label, Member>) -> Int {
  @labels.sum(label => if @keeps_a_member(label, after) { 1 } else { 0 })
}

pub spec fn Labeling.keeps_a_member(self, label: Label, after: Labeling<Label, Member>) -> Bool {
  any member in @members_also_in(after) {
    @label_of(member) == label and after.label_of(member) == label
  }
}

// The rival keeps less weight in place than the best does, or the same weight and fewer members, or
// the same of both and no more labels with a member of their own.
pub spec fn Labeling.is_kept_no_better_by(
  self,
  rival: Labeling<Label, Member>,
  best: Labeling<Label, Member>,
  weight_of: pure fn(Member) -> Int,
) -> Bool {
  rival_weight = @weight_kept_by(rival, weight_of)
  best_weight = @weight_kept_by(best, weight_of)
  if rival_weight != best_weight { return rival_weight < best_weight }
  if @count_kept_by(rival) != @count_kept_by(best) {
    return @count_kept_by(rival) < @count_kept_by(best)
  }

  @labels_kept_by(rival) <= @labels_kept_by(best)
}

// The two have the same members with the same labels, whatever the order of their groups.
pub spec fn Labeling.agrees_with(self, other: Labeling<Label, Member>) -> Bool {
  every member: Member { @label_of(member) == other.label_of(member) }
}

// The two have the same labels, each with the same members, even where that's none.
pub spec fn Labeling.reorders(self, other: Labeling<Label, Member>) -> Bool {
  @agrees_with(other) and every label: Label { @labels.has(label) == other.labels.has(label) }
}

// Each list has just the labels that made that change, in order.
pub spec fn History.has_the_changes_of_label<Label: Key + Copy + Owned, Member: Key + Copy + Owned>(
  self,
  before: Labeling<Label, Member>,
  after: Labeling<Label, Member>,
) -> Bool {
  @retired == before.in_use_or_resting().filter(label => after.retired.has(label))
    and @created
      == after.labels.filter(label => not before.labels.has(label) and not before.is_resting(label))
    and @began_resting == before.labels.filter(label => after.is_resting(label))
    and @came_back == after.labels.filter(label => before.is_resting(label))
}

// A merge is a split that's seen from the new groups.
pub spec fn History.has_the_splits_and_merges<Label: Key + Copy + Owned, Member: Key + Copy + Owned>(
  self,
  before: Labeling<Label, Member>,
  after: Labeling<Label, Member>,
  weight_of: pure fn(Member) -> Int,
) -> Bool {
  opaque

  members = before.members_also_in(after)
  are_the_divided(@split_shares(), members, before, after, weight_of)
    and are_the_divided(@merge_shares(), members, after, before, weight_of)
}

pub spec fn History.split_shares(self) -> List<(Label, List<Share<Label>>)> {
  @splits.map(split => (split.label, split.into))
}

pub spec fn History.merge_shares(self) -> List<(Label, List<Share<Label>>)> {
  @merges.map(merge => (merge.label, merge.from))
}

// These are the groups of one labeling whose members are in several groups of the other. Each is
// listed once, with all its shares.
pub spec fn are_the_divided<Label: Key + Copy + Owned, Member: Key + Copy + Owned>(
  divided: [(Label, List<Share<Label>>)],
  members: [Member],
  one: Labeling<Label, Member>,
  other: Labeling<Label, Member>,
  weight_of: pure fn(Member) -> Int,
) -> Bool {
  divided.all_distinct(each => each.0)
    and (every each in divided {
      each.1.size > 1 and are_the_shares(each.1, members, one, each.0, other, weight_of)
    })
    and every a in members {
      every b in members {
        if one.label_of(a) == one.label_of(b) and other.label_of(a) != other.label_of(b) {
          any each in divided { one.label_of(a) == each.0 }
        }
      }
    }
}

// Each of a group's members is in exactly one share, and each share has its true size and weight.
pub spec fn are_the_shares<Label: Key + Copy + Owned, Member: Key + Copy + Owned>(
  shares: [Share<Label>],
  members: [Member],
  one: Labeling<Label, Member>,
  label: Label,
  other: Labeling<Label, Member>,
  weight_of: pure fn(Member) -> Int,
) -> Bool {
  shares.all_distinct(share => share.label)
    and is_heaviest_first(shares)
    and (every share in shares {
      share.member_count > 0
        and share.member_count == count_shared(members, one, label, other, share.label)
        and share.weight == weight_shared(members, one, label, other, share.label, weight_of)
    })
    and every member in members {
      if one.label_of(member) == label {
        any share in shares { other.label_of(member) == share.label }
      }
    }
}

pub spec fn is_heaviest_first<Label: Owned>(shares: [Share<Label>]) -> Bool {
  every at in 1..shares.size { shares[at - 1].weight >= shares[at].weight }
}

pub spec fn count_shared<Label: Key + Copy + Owned, Member: Key + Copy + Owned>(
  members: [Member],
  one: Labeling<Label, Member>,
  label: Label,
  other: Labeling<Label, Member>,
  other_label: Label,
) -> Int {
  members.sum(member => if is_shared(member, one, label, other, other_label) { 1 } else { 0 })
}

pub spec fn weight_shared<Label: Key + Copy + Owned, Member: Key + Copy + Owned>(
  members: [Member],
  one: Labeling<Label, Member>,
  label: Label,
  other: Labeling<Label, Member>,
  other_label: Label,
  weight_of: pure fn(Member) -> Int,
) -> Int {
  members.sum(member => if is_shared(member, one, label, other, other_label) {
    weight_of(member)
  } else {
    0
  })
}

pub spec fn is_shared<Label: Key + Copy + Owned, Member: Key + Copy + Owned>(
  member: Member,
  one: Labeling<Label, Member>,
  label: Label,
  other: Labeling<Label, Member>,
  other_label: Label,
) -> Bool {
  one.label_of(member) == label and other.label_of(member) == other_label
}
