// The labels of the new groups, while they're being handed out.

pub type Draft<Label: Key + Copy + Owned> {
  pub readonly labels: List<Label?>,
  // The position of the group that has each label.
  pub readonly holders: Map<Label, Size>,
}
  // Each is the inverse of the other, so no label goes to two groups.
  claim every group, found in @labels {
    if found is some(label) { @holders.get(label) == group }
  }

  claim every label, group in @holders { group < @labels.size and @labels[group] == label }

pub fn Draft.new(group_count: Size) -> Draft<Label> {
  Draft { labels: List.filled(group_count, none), holders: Map() }
}

pub fn Draft.is_open(self, group: Size) -> Bool { @labels[group] is none }

pub fn Draft.has(self, label: Label) -> Bool { @holders.has(label) }

pub fn Draft.give(edit self, group: Size, label: Label) {
  require @is_open(group), not @has(label)

  @labels[group] = label
  @holders[label] = group
}

pub fn Draft.open_groups(self) -> List<Size> {
  List.filled_by(@labels.size, group => Size(group)).filter(group => @is_open(group))
}

pub fn Draft.finish(self) -> List<Label> {
  @labels.map(label => label else panic("a draft is finished once every group has a label"))
}
