part of regroup

// All that a labeling remembers, as a plain value to save or to make by hand.
pub data Snapshot<Label: Owned, Member: Owned> {
  groups: List<Group<Label, Member>>,
  // Oldest first.
  retired: List<Label> = [],
  // Longest resting first, each with the members that it remembers.
  resting: List<Group<Label, Member>> = [],
}

pub Snapshot<Label: Json + Owned, Member: Json + Owned> is Json

pub fn Labeling.snapshot(self) -> Snapshot<Label, Member> {
  claim never panics

  Snapshot { groups: @groups(), retired: @retired.keys(), resting: @resting }
}

// Refuses just what `Labeling.new` does.
pub fn Labeling.restore(snapshot: Snapshot<Label, Member>) -> Labeling<Label, Member>
    fails Problem<Label, Member> {
  claim never panics

  Labeling<Label, Member>.new(snapshot.groups, snapshot.retired, snapshot.resting)
}
