part of regroup

// All that a labeling remembers, as a plain value to save or to make by hand.
pub data Snapshot<Label: Owned, Member: Owned> {
  groups: List<Group<Label, Member>>,
  // Oldest first.
  retired: List<Label> = [],
  // Longest resting first, each with the members that it remembers.
  resting: List<Group<Label, Member>> = [],
}

pub Snapshot<Label: Json + Owned, Member: Json + Owned> is Json

// Reads a Snapshot, or a value of the caller's that holds one. A key that it doesn't have is
// refused, where `json.decode` would take a misspelled `retired` for one that's left out.
pub fn read_json<Saved: Json + Owned>(text: [u8]) -> Saved fails json.Error {
  json.decode_strict<Saved>(text) catch e {
    // By itself, the error only names a key that's close to a right one.
    fail e.with_logged_path("{e.path}")
  }
}

pub fn Labeling.snapshot(self) -> Snapshot<Label, Member> {
  claim never panics
  claim result.is_of(self)

  Snapshot { groups: @groups(), retired: @retired.keys(), resting: @resting }
}

// Refuses just what `Labeling.new` does.
pub fn Labeling.restore(snapshot: Snapshot<Label, Member>) -> Labeling<Label, Member>
    fails Problem<Label, Member> {
  claim never panics

  // A labeling's own snapshot is never refused, and what's restored has the same one.
  claim every original: Labeling<Label, Member> {
    if snapshot.is_of(original) { succeeds and snapshot.is_of(result) }
  }

  Labeling<Label, Member>.new(snapshot.groups, snapshot.retired, snapshot.resting)
}

pub spec fn Snapshot.is_of<Label: Key + Copy + Owned, Member: Key + Copy + Owned>(
  self,
  labeling: Labeling<Label, Member>,
) -> Bool {
  @groups.map(group => group.label) == labeling.labels
    and @groups.map(group => group.members) == labeling.partition.groups
    and @retired == labeling.retired.keys()
    and @resting == labeling.resting
}
