part of regroup

pub data Group<Label: Owned, Member: Owned> { label: Label, members: List<Member> }

// Groups of members, each with its own label, and the labels that must never be used again.
pub type Labeling<Label: Key + Copy + Owned, Member: Key + Copy + Owned> {
  // The label of each group, in the order that the groups were given.
  pub readonly labels: List<Label>,
  // Every label that has been retired so far, oldest first.
  pub readonly retired: Set<Label>,
  partition: Partition<Member>,
}
  claim @labels.size == @partition.groups.size
  claim are_distinct(@labels)
  claim every label in @labels { not @retired.has(label) }

// Makes a first labeling, or restores one from its `groups()` and `retired.keys()`.
pub fn Labeling.new(
  groups: [Group<Label, Member>],
  retired: [Label] = [],
) -> Labeling<Label, Member> fails Problem<Label, Member> {
  labels = groups.map(group => group.label)
  retired_set = Set.of(retired)
  var seen = Set<Label>()
  for label in labels {
    if retired_set.has(label) { fail Problem<Label, Member>.retired_label(label) }
    if not seen.add(label) { fail Problem<Label, Member>.duplicate_label(label) }
  }

  partition = partition_of<Label, Member>(groups.map(group => group.members))
  Labeling { labels, retired: retired_set, partition }
}

// Returns a copy of the groups with their labels, in the order that they were given.
pub fn Labeling.groups(self) -> List<Group<Label, Member>> {
  List.filled_by(@labels.size, at => Group { label: @labels[at], members: @partition.groups[at] })
}

// Returns the label of a member's group, or none if it isn't in any.
pub fn Labeling.label_of(self, member: Member) -> Label? {
  @labels[try @partition.group_of.get(member)]
}

// Groups that have no member in common, and the position of each member's group.
type Partition<Member: Key + Copy + Owned> {
  groups: List<List<Member>>,
  group_of: Map<Member, Size>,
}

fn partition_of<Label: Owned, Member: Key + Copy + Owned>(
  take groups: List<List<Member>>,
) -> Partition<Member> {
  var group_of = Map<Member, Size>()
  for at, members in groups {
    for member in members {
      if group_of.put(member, at) is not none {
        fail Problem<Label, Member>.duplicate_member(member)
      }
    }
  }

  Partition { groups, group_of }
}
