part of regroup

// Says that the label that's now named `from`, which is in use or resting, is to be named `to`.
pub data Renaming<Label: Owned> { from: Label, to: Label }

// Returns this labeling with its labels renamed. The renamings all happen at once, so labels can
// swap names, but no two can end up with the same one, and none with one that's retired.
//
// An old name that no label has any more retires, so that it's never taken as a fresh one.
pub fn Labeling.rename(self, renamings: [Renaming<Label>]) -> Labeling<Label, Member>
    fails Problem<Label, Member> {
  claim never panics
  claim succeeds == (@knows_whom_to_rename(renamings) and @has_room_for(renamings))
  claim if fails problem { problem.is_true_of_renamings(self, renamings) }

  // Only the names change, and each label keeps its place.
  claim if succeeds { identical(result.partition, @partition) }
  claim if succeeds {
    result.labels == @labels.map(label => name_after(renamings, label))
  }

  claim if succeeds {
    result.resting.size == @resting.size and every at, group in @resting {
      result.resting[at].label == name_after(renamings, group.label)
        and result.resting[at].members == group.members
    }
  }

  // No name is forgotten, and none retires while a label has it.
  claim if succeeds {
    every label: Label {
      result.retired.has(label)
        == (@has_had(label) and not result.labels.has(label) and not result.is_resting(label))
    }
  }

  // No retired name comes back. A Labeling's own claims say that no two labels share a name.
  claim if succeeds {
    every label in @retired { result.retired.has(label) }
  }

  new_names = new_names_of(self, renamings)
  old_names = @labels_in_use_or_resting()
  var taken = Set<Label>()
  for at, label in old_names {
    invariant taken.keys() == old_names[..at].map(done => name_after(renamings, done))
    invariant every done in old_names[..at] { not @retired.has(name_after(renamings, done)) }

    name = name_in(new_names, label)
    if @retired.has(name) { fail :retired_label(name) }
    if not taken.add(name) { fail :name_taken(name) }
  }

  var retired = copy @retired
  retired.extend(old_names.filter(label => not taken.has(label)))
  labels = @labels.map(label => name_in(new_names, label))
  resting =
    @resting.map(group => Group { label: name_in(new_names, group.label), members: group.members })

  // These steps aren't needed for most types, but keep the search short for one that has few
  // values.
  prove taken.keys() == old_names.map(label => name_after(renamings, label))
  prove taken.keys() == labels + resting.map(group => group.label)
  prove every label in taken { not retired.has(label) }
  proof names_are_apart(labels, resting, taken, retired)
  prove @has_room_for(renamings)

  renamed = Labeling { labels, resting, retired, partition: @partition }
  proof old_names_retire(self, renamed, old_names, taken.keys())
  renamed
}

// Returns the new name of each label that's listed.
fn new_names_of<Label: Key + Copy + Owned, Member: Key + Copy + Owned>(
  before: Labeling<Label, Member>,
  renamings: [Renaming<Label>],
) -> Map<Label, Label> fails Problem<Label, Member> {
  claim never panics
  claim succeeds == before.knows_whom_to_rename(renamings)
  claim if fails problem { problem.is_true_of_renamings(before, renamings) }
  claim if succeeds {
    every label: Label { name_in(result, label) == name_after(renamings, label) }
  }

  old_names = Set.of(before.labels_in_use_or_resting())
  var new_names = Map<Label, Label>()
  for at, Renaming { from, to } in renamings {
    invariant every done in renamings[..at] {
      old_names.has(done.from) and new_names.get(done.from) == done.to
    }

    invariant every label, name in new_names {
      any done in renamings[..at] { done.from == label and done.to == name }
    }

    if before.retired.has(from) { fail :retired_label(from) }
    if not old_names.has(from) { fail :unknown_label(from) }
    if new_names.put(from, to) is some(earlier) and earlier != to { fail :two_new_names(from) }
  }

  new_names
}

// A label that isn't listed keeps its name.
fn name_in<Label: Key + Copy + Owned>(new_names: Map<Label, Label>, label: Label) -> Label {
  new_names.get(label) else label
}
