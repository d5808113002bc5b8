// The rounds in which labels are handed out. None takes back what an earlier one gave.
part of regroup

fn give_pinned_labels<Label: Key + Copy + Owned, Member: Owned>(
  edit draft: Draft<Label>,
  pins: [Pin<Label>],
  retired: Set<Label>,
) fails Problem<Label, Member> {
  for pin in pins {
    if not 0 <= pin.group < draft.labels.size { fail :no_such_group(pin.group) }
    if retired.has(pin.label) { fail :retired_label(pin.label) }
    if draft.labels[pin.group] == pin.label { continue }  // The same pin was listed before.
    if draft.has(pin.label) { fail :duplicate_label(pin.label) }
    if not draft.is_open(pin.group) { fail :group_pinned_twice(pin.group) }
    draft.give(pin.group, pin.label)
  }
}

// Matches the old labels and the new groups that the pins left free.
fn give_best_matches<Label: Key + Copy + Owned>(
  edit draft: Draft<Label>,
  old_labels: [Label],
  overlaps: [Overlap],
  survivor_count: Size,
) {
  free = overlaps.filter(
    overlap => draft.is_open(overlap.to) and not draft.has(old_labels[overlap.from])
  )
  edges = free.map(overlap => {
    Edge { row: overlap.from, column: overlap.to, gain: gain_of(overlap, survivor_count) }
  })

  for from, found in matching.best_matching(old_labels.size, draft.labels.size, edges) {
    if found is some(to) { draft.give(to, old_labels[from]) }
  }
}

// One unit of weight is worth more than all the members together, so their number only breaks ties.
// Without it, members that weigh nothing could move for no reason.
fn gain_of(overlap: Overlap, survivor_count: Size) -> i128 {
  i128(overlap.weight) * (survivor_count + 1) + overlap.count
}

fn give_leftovers<Label: Key + Copy + Owned, Member: Key + Copy + Owned>(
  edit draft: Draft<Label>,
  before: Labeling<Label, Member>,
  after: Partition<Member>,
  leftovers: Leftovers,
) {
  // An empty group overlaps nothing, but one that's still there has to keep its label.
  var labels_of_empty = List<Label>()
  for from, label in before.labels {
    if before.partition.groups[from].is_empty() { labels_of_empty.push(label) }
  }

  give_in_order(
    edit draft,
    labels_of_empty,
    draft.open_groups().filter(to => after.groups[to].is_empty()),
  )
  if leftovers is :reassign {
    give_in_order(edit draft, before.labels, draft.open_groups())
  }
}

// Gives each label that's still free to the next of the groups, until either runs out.
fn give_in_order<Label: Key + Copy + Owned>(
  edit draft: Draft<Label>,
  labels: [Label],
  open_groups: [Size],
) {
  var next = 0
  for label in labels {
    if next < open_groups.size and not draft.has(label) {
      draft.give(open_groups[next], label)
      next += 1
    }
  }
}

fn give_fresh_labels<Label: Key + Copy + Owned, Member: Owned>(
  edit draft: Draft<Label>,
  retired: Set<Label>,
  fresh_label: fn(Int) -> Label?,
) fails Problem<Label, Member> {
  var offered = Set<Label>()
  for group in draft.open_groups() {
    while draft.is_open(group) {
      label = fresh_label(offered.size) else fail :out_of_labels

      // A function that repeats itself could keep this loop going forever.
      if not offered.add(label) { fail :repeated_fresh_label(label) }
      if not draft.has(label) and not retired.has(label) { draft.give(group, label) }
    }
  }
}
