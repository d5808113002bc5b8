part of regroup

pub data Group<Label: Owned, Member: Owned> { label: Label, members: List<Member> }

// Groups of members, each with its own label, the labels that are resting, and those that must
// never be used again.
pub type Labeling<Label: Key + Copy + Owned, Member: Key + Copy + Owned> {
  // The label of each group, in the order that the groups were given.
  pub readonly labels: List<Label>,
  // The labels that have no group for now, each with the members of its last one, longest resting
  // first.
  pub readonly resting: List<Group<Label, Member>>,
  // Every label that has been retired so far, oldest first.
  pub readonly retired: Set<Label>,
  partition: Partition<Member>,
}
  claim @labels.size == @partition.groups.size
  claim are_distinct(@labels)
  claim every label in @labels { not @retired.has(label) }
  claim are_distinct(@resting.map(group => group.label))
  claim every group in @resting {
    not @labels.has(group.label) and not @retired.has(group.label) and are_distinct(group.members)
  }

Labeling is Equal

// Makes a first labeling. To carry one over from an earlier run, use `snapshot` and `restore`.
pub fn Labeling.new(
  groups: [Group<Label, Member>],
  retired: [Label] = [],
  resting: [Group<Label, Member>] = [],
) -> Labeling<Label, Member> fails Problem<Label, Member> {
  claim never panics
  claim if fails problem {
    match problem {
      :duplicate_member(member) => is_listed_twice(member, groups.map(group => group.members))
        or any group in resting { is_listed_twice(member, [group.members]) }
      :duplicate_label(label) => any at, group in groups {
        group.label == label and any earlier in 0..at { groups[earlier].label == label }
      }
      :duplicate_resting_label(label) => any at, group in resting {
        group.label == label and any other in groups + resting[..at] { other.label == label }
      }
      :retired_label(label) => retired.has(label)
        and any group in groups + resting { group.label == label }
      else => false
    }
  }

  claim if succeeds {
    every member: Member {
      not is_listed_twice(member, groups.map(group => group.members))
    }
  }

  claim if succeeds {
    result.labels == groups.map(group => group.label)
      and result.partition.groups == groups.map(group => group.members)
      and result.resting == resting
  }

  claim if succeeds {
    every label: Label { result.retired.has(label) == retired.has(label) }
  }

  claim if succeeds and are_distinct(retired) { result.retired.keys() == retired }

  labels = groups.map(group => group.label)
  retired_set = Set.of(retired)
  var seen = Set<Label>()
  for at, label in labels {
    invariant seen.keys() == labels[..at]

    if retired_set.has(label) { fail Problem<Label, Member>.retired_label(label) }
    if not seen.add(label) { fail Problem<Label, Member>.duplicate_label(label) }
  }

  for at, Group { label, members } in resting {
    invariant seen.keys() == labels + resting[..at].map(group => group.label)
    invariant every done in resting[..at] {
      not retired_set.has(done.label) and are_distinct(done.members)
    }

    if retired_set.has(label) { fail Problem<Label, Member>.retired_label(label) }
    if not seen.add(label) { fail Problem<Label, Member>.duplicate_resting_label(label) }

    // Each is a partition by itself, since two resting labels may remember the same member.
    _ = partition_of<Label, Member>([members])
  }

  partition = partition_of<Label, Member>(groups.map(group => group.members))
  Labeling { labels, resting, retired: retired_set, partition }
}

// Returns a copy of the groups with their labels, in the order that they were given.
pub fn Labeling.groups(self) -> List<Group<Label, Member>> {
  claim never panics
  claim result.size == @labels.size
  claim every at, group in result {
    group.label == @labels[at] and group.members == @partition.groups[at]
  }

  List.filled_by(@labels.size, at => Group { label: @labels[at], members: @partition.groups[at] })
}

// Returns the label of a member's group, or none if it isn't in any.
pub fn Labeling.label_of(self, member: Member) -> Label? {
  claim never panics
  claim every at, members in @partition.groups {
    if members.has(member) { result == @labels[at] }
  }

  claim if result is not none {
    any members in @partition.groups { members.has(member) }
  }

  @labels[try @partition.group_of.get(member)]
}

fn Labeling.resting_labels(self) -> List<Label> { @resting.map(group => group.label) }

// The code's own version of `in_use_or_resting`, which claims use.
fn Labeling.labels_in_use_or_resting(self) -> List<Label> {
  claim result == @in_use_or_resting()

  copy @labels + @resting_labels()
}
