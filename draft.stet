// The labels of the new groups, while they're being handed out.
import ./lists { are_distinct }
import ./matching

pub type Draft<Label: Key + Copy + Owned> {
  pub readonly labels: List<Label?>,
  // The labels that are away or leaving.
  pub readonly absent: Set<Label>,
  // The position of the group that has each label.
  holders: Map<Label, Size>,
}
  // `holders` is the inverse of `labels`, so no label goes to two groups.
  claim every group, found in @labels {
    if found is some(label) { @holders.get(label) == group and not @absent.has(label) }
  }

  claim every label, group in @holders { group < @labels.size and @labels[group] == label }

pub fn Draft.new(group_count: Size, take absent: Set<Label>) -> Draft<Label> {
  Draft { labels: List.filled(group_count, none), absent, holders: Map() }
}

pub fn Draft.is_open(self, group: Size) -> Bool { @labels[group] is none }

// Whether a label has no group yet, and isn't absent.
pub fn Draft.is_free(self, label: Label) -> Bool {
  claim result == not @has_used(label)

  not @holders.has(label) and not @absent.has(label)
}

pub fn Draft.has_given(self, label: Label) -> Bool {
  claim result == @labels.has(label)

  @holders.has(label)
}

pub fn Draft.open_groups(self) -> List<Size> {
  claim are_distinct(result)
  claim every group in result { group < @labels.size and @labels[group] is none }
  claim every group, found in @labels { found is not none or result.has(group) }

  List.filled_by(@labels.size, group => Size(group)).filter(group => @is_open(group))
}

pub fn Draft.give(edit self, group: Size, label: Label) {
  require @is_open(group), @is_free(label)
  claim @labels == (old @labels).with_item_at(group, label) and @extends(old self)

  @labels[group] = label
  @holders[label] = group
}

// Gives each label that's still free to the next of the groups, until either runs out.
pub fn Draft.give_in_order(edit self, labels: [Label], open_groups: [Size]) {
  proved require are_distinct(open_groups),
    every group in open_groups { @labels.get(group) is some(none) }
  claim never panics
  claim @only_adds(old self, labels)
  claim (every label in labels { @has_used(label) })
    or every group in open_groups { @labels.get(group) is some(some(_)) }

  var next = 0
  for at, label in labels {
    invariant every later in next..open_groups.size { @labels[open_groups[later]] is none }
    invariant next == open_groups.size or every done in labels[..at] { @has_used(done) }
    invariant every group in open_groups[..next] { @labels.get(group) is some(some(_)) }

    if next < open_groups.size and @is_free(label) {
      @give(open_groups[next], label)
      next += 1
    }
  }
}

// Gives each label to the group that it was matched with, if any.
pub fn Draft.give_matched(edit self, labels: [Label], columns: [Size?]) {
  proved require are_distinct(labels), columns.size == labels.size, matching.is_matching(columns)
  proved require every from, found in columns {
    if found is some(to) {
      @labels.get(to) is some(none) and not @has_used(labels[from])
    }
  }

  claim never panics
  claim @only_adds(old self, labels)
  claim every from, found in columns {
    if found is some(to) { to < @labels.size and @labels[to] == labels[from] }
  }

  for from, found in columns {
    invariant every to, given in @labels {
      given == (old self).labels[to] or any done in 0..from { columns[done] == to }
    }

    invariant every done in 0..from {
      if columns[done] is some(to) { to < @labels.size and @labels[to] == labels[done] }
    }

    if found is some(to) { @give(to, labels[from]) }
  }
}

// Returns the label of each group.
pub fn Draft.finish(self) -> List<Label> {
  proved require @is_full()
  claim @leads_to(result)

  @labels.map(label => label else panic("a draft is finished once every group has a label"))
}

// Whether an earlier draft leads to this one just by giving out more labels.
pub spec fn Draft.extends(self, earlier: Draft<Label>) -> Bool {
  identical(@absent, earlier.absent)
    and @labels.size == earlier.labels.size
    and every group, found in earlier.labels { found is none or @labels[group] == found }
}

// Whether giving out more labels could end with these.
pub spec fn Draft.leads_to(self, labels: [Label]) -> Bool {
  labels.size == @labels.size
    and are_distinct(labels)
    and (every label in labels { not @absent.has(label) })
    and every group, found in @labels { found is none or found == labels[group] }
}

// Whether each label that was given since an earlier draft is one of these.
pub spec fn Draft.only_adds(self, earlier: Draft<Label>, labels: [Label]) -> Bool {
  @extends(earlier) and every group, found in @labels {
    found == earlier.labels[group] or (found is some(label) and labels.has(label))
  }
}

pub spec fn Draft.is_full(self) -> Bool {
  every found in @labels { found is not none }
}

// The opposite of `is_free`, for claims.
pub spec fn Draft.has_used(self, label: Label) -> Bool { @labels.has(label) or @absent.has(label) }
