part of regroup

// Says that the label that's now named `from`, which is in use or resting, is to be named `to`.
pub data Renaming<Label: Owned> { from: Label, to: Label }

// Returns this labeling with its labels renamed. The renamings all happen at once, so labels can
// swap names, but no two can end up with the same one, and none with one that's retired.
//
// An old name that no label has any more retires, so that it's never taken as a fresh one.
pub fn Labeling.rename(self, renamings: [Renaming<Label>]) -> Labeling<Label, Member>
    fails Problem<Label, Member> {
  new_names = new_names_of(self, renamings)
  old_names = @known_labels()
  var taken = Set<Label>()
  for label in old_names {
    name = name_in(new_names, label)
    if @retired.has(name) { fail :retired_label(name) }
    if not taken.add(name) { fail :name_taken(name) }
  }

  var retired = copy @retired
  retired.extend(old_names.filter(label => not taken.has(label)))
  Labeling {
    labels: @labels.map(label => name_in(new_names, label)),
    resting: @resting.map(group => Group {
      label: name_in(new_names, group.label),
      members: group.members,
    }),
    retired,
    partition: @partition,
  }
}

// Returns the new name of each label that's listed.
fn new_names_of<Label: Key + Copy + Owned, Member: Key + Copy + Owned>(
  before: Labeling<Label, Member>,
  renamings: [Renaming<Label>],
) -> Map<Label, Label> fails Problem<Label, Member> {
  known = Set.of(before.known_labels())
  var new_names = Map<Label, Label>()
  for Renaming { from, to } in renamings {
    if before.retired.has(from) { fail :retired_label(from) }
    if not known.has(from) { fail :unknown_label(from) }
    if new_names.put(from, to) is some(earlier) and earlier != to { fail :two_new_names(from) }
  }

  new_names
}

// A label that isn't listed keeps its name.
fn name_in<Label: Key + Copy + Owned>(new_names: Map<Label, Label>, label: Label) -> Label {
  new_names.get(label) else label
}
