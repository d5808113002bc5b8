// The labels of the new groups, while they're being handed out.
import ./lists { are_distinct }
import ./matching

pub type Draft<Label: Key + Copy + Owned> {
  pub readonly labels: List<Label?>,
  pub readonly retired: Set<Label>,
  // Labels that no group can have this time, whether or not they go on to retire.
  pub readonly withheld: Set<Label>,
  // The position of the group that has each label.
  holders: Map<Label, Size>,
}
  // `holders` is the inverse of `labels`, so no label goes to two groups.
  claim every group, found in @labels {
    if found is some(label) { @holders.get(label) == group and not @bars(label) }
  }

  claim every label, group in @holders { group < @labels.size and @labels[group] == label }

pub fn Draft.new(group_count: Size, take retired: Set<Label>) -> Draft<Label> {
  Draft { labels: List.filled(group_count, none), retired, withheld: Set(), holders: Map() }
}

pub fn Draft.is_open(self, group: Size) -> Bool { @labels[group] is none }

pub fn Draft.is_free(self, label: Label) -> Bool {
  claim result == not @has_used(label)

  not @holders.has(label) and not @retired.has(label) and not @withheld.has(label)
}

// Whether a label is withheld, and hasn't been retired since.
pub fn Draft.rests(self, label: Label) -> Bool { @withheld.has(label) and not @retired.has(label) }

pub fn Draft.open_groups(self) -> List<Size> {
  claim are_distinct(result)
  claim every group in result { group < @labels.size and @labels[group] is none }
  claim every group, found in @labels { found is not none or result.has(group) }

  List.filled_by(@labels.size, group => Size(group)).filter(group => @is_open(group))
}

pub fn Draft.give(edit self, group: Size, label: Label) {
  require @is_open(group), @is_free(label)
  claim @labels == (old @labels).with_item_at(group, label) and @extends(old self)

  @labels[group] = label
  @holders[label] = group
}

// Gives each label that's still free to the next of the groups, until either runs out.
pub fn Draft.give_in_order(edit self, labels: [Label], open_groups: [Size]) {
  proved require are_distinct(open_groups),
    every group in open_groups { @labels.get(group) is some(none) }
  claim never panics
  claim @only_adds(old self, labels)
  claim (every label in labels { @has_used(label) })
    or every group in open_groups { @labels.get(group) is some(some(_)) }

  var next = 0
  for at, label in labels {
    invariant every later in next..open_groups.size { @labels[open_groups[later]] is none }
    invariant next == open_groups.size or every done in labels[..at] { @has_used(done) }
    invariant every group in open_groups[..next] { @labels.get(group) is some(some(_)) }

    if next < open_groups.size and @is_free(label) {
      @give(open_groups[next], label)
      next += 1
    }
  }
}

// Gives each label to the group that it was matched with, if any.
pub fn Draft.give_matched(edit self, labels: [Label], columns: [Size?]) {
  proved require are_distinct(labels), columns.size == labels.size, matching.is_matching(columns)
  proved require every from, found in columns {
    if found is some(to) {
      @labels.get(to) is some(none) and not @has_used(labels[from])
    }
  }

  claim never panics
  claim @only_adds(old self, labels)
  claim every from, found in columns {
    if found is some(to) { to < @labels.size and @labels[to] == labels[from] }
  }

  for from, found in columns {
    invariant every to, given in @labels {
      given == (old self).labels[to] or any done in 0..from { columns[done] == to }
    }

    invariant every done in 0..from {
      if columns[done] is some(to) { to < @labels.size and @labels[to] == labels[done] }
    }

    if found is some(to) { @give(to, labels[from]) }
  }
}

// Withholds each of these labels that's still free.
pub fn Draft.withhold(edit self, labels: [Label]) {
  claim @labels == old @labels and identical(@retired, old @retired)
  claim every label: Label {
    @withheld.has(label)
      == ((old @withheld).has(label) or (labels.has(label) and not (old self).has_used(label)))
  }

  free = labels.filter(label => @is_free(label))
  @withheld.extend(free)
}

pub fn Draft.retire(edit self, labels: [Label]) {
  proved require every label in labels { not @labels.has(label) }
  claim @labels == old @labels and identical(@withheld, old @withheld)
  claim every label: Label {
    @retired.has(label) == ((old @retired).has(label) or labels.has(label))
  }

  @retired.extend(labels)
}

// Returns the label of each group, and the retired labels.
pub fn Draft.finish(take self) -> (List<Label>, Set<Label>) {
  claim result.0.size == old @labels.size and identical(result.1, old @retired)
  claim every group, label in result.0 {
    (old @labels)[group] == label and not (old self).bars(label)
  }

  claim are_distinct(result.0)

  (
    @labels.map(label => label else panic("a draft is finished once every group has a label")),
    take @retired,
  )
}

// Whether an earlier draft leads to this one just by giving out more labels.
pub spec fn Draft.extends(self, earlier: Draft<Label>) -> Bool {
  identical(@retired, earlier.retired)
    and identical(@withheld, earlier.withheld)
    and @labels.size == earlier.labels.size
    and every group, found in earlier.labels { found is none or @labels[group] == found }
}

// Whether giving out more labels could end with these.
pub spec fn Draft.leads_to(self, labels: [Label]) -> Bool {
  labels.size == @labels.size
    and are_distinct(labels)
    and (every label in labels { not @withheld.has(label) })
    and every group, found in @labels { found is none or found == labels[group] }
}

// Whether each label that was given since an earlier draft is one of these.
pub spec fn Draft.only_adds(self, earlier: Draft<Label>, labels: [Label]) -> Bool {
  @extends(earlier) and every group, found in @labels {
    found == earlier.labels[group] or (found is some(label) and labels.has(label))
  }
}

pub spec fn Draft.is_full(self) -> Bool {
  every found in @labels { found is not none }
}

pub spec fn Draft.bars(self, label: Label) -> Bool { @retired.has(label) or @withheld.has(label) }

pub spec fn Draft.barred_labels(self) -> List<Label> {
  claim result.all_distinct(label => label)
    and every label: Label { result.has(label) == @bars(label) }

  @retired.keys() + @withheld.keys().filter(label => not @retired.has(label))
}

pub spec fn Draft.has_used(self, label: Label) -> Bool { @labels.has(label) or @bars(label) }

pub proof fn few_labels_are_used<Label: Key + Copy + Owned>(draft: Draft<Label>, labels: [Label]) {
  require not draft.is_full(), are_distinct(labels), every label in labels { draft.has_used(label) }
  claim labels.size < draft.labels.size + draft.barred_labels().size

  pigeonhole(
    labels.map(label => some(label)) + [none],
    found => found,
    draft.labels + draft.barred_labels().map(label => some(label)),
  )
}
