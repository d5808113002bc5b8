// The rounds in which labels are handed out. None takes back what an earlier one gave.
part of regroup

fn hand_out<Label: Key + Copy + Owned, Member: Key + Copy + Owned>(
  before: Labeling<Label, Member>,
  take partition: Partition<Member>,
  overlaps: [Overlap],
  fresh_label: fn(Int) -> Label?,
  pins: [Pin<Label>],
  leftovers: Leftovers,
  away: [Label],
  leaving: [Label],
) -> Labeling<Label, Member> fails Problem<Label, Member> {
  proved require can_match(overlaps),
    are_between(overlaps, before.labels.size, partition.groups.size)
  proved require are_the_overlaps(overlaps, before.partition, partition)
  claim if fails problem {
    problem is :out_of_labels | :repeated_fresh_label(_)
      or problem.is_true_of_pins(pins, partition.groups.size, before.retired)
  }

  claim if fails :out_of_labels {
    any n in 0
        ..partition.groups.size + before.labels.size + before.resting.size + before.retired.size {
      fresh_label(n) is none
    }
  }

  claim if fails :repeated_fresh_label(label) {
    any n: Size {
      fresh_label(n) == label and any earlier in 0..n { fresh_label(earlier) == label }
    }
  }

  claim if succeeds { identical(result.partition, old partition) }
  claim if succeeds { result.honors(pins) and result.retires_unused(before) }
  claim if succeeds and leftovers is :reassign { result.reuses_first(before, pins) }
  claim if succeeds {
    every rival: Labeling<Label, Member> {
      if rival.labels.size == result.labels.size and rival.honors(pins) {
        keeps_no_more(overlaps, before.labels, rival.labels, result.labels)
      }
    }
  }

  claim every same: Labeling<Label, Member> {
    if same.partition.groups == partition.groups and same.honors(pins) and same.reorders(before) {
      succeeds and result.reorders(before)
    }
  }

  var draft = Draft<Label>.new(partition.groups.size, copy before.retired)
  give_pinned_labels<Label, Member>(edit draft, pins)
  draft.withhold(away + leaving)
  give_best_matches(edit draft, before.labels, overlaps)
  spec matched = draft
  give_leftovers(edit draft, before, partition, leftovers)
  prove every same: Labeling<Label, Member> {
    if same.partition.groups == partition.groups and same.honors(pins) and same.reorders(before) {
      restores(draft.labels, before, partition)
    }
  } by {
    reordering_keeps_overlaps(before, same, partition, overlaps)
    draft_restores(draft, before, partition, overlaps)
  }

  set_aside_unused(edit draft, before, leftovers, leaving)
  give_fresh_labels<Label, Member>(edit draft, fresh_label)
  resting = resting_groups(draft, before)
  (labels, retired) = draft.finish()
  prove matched.leads_to(labels)

  Labeling { labels, resting, retired, partition }
}

fn give_pinned_labels<Label: Key + Copy + Owned, Member: Owned>(
  edit draft: Draft<Label>,
  pins: [Pin<Label>],
) fails Problem<Label, Member> {
  proved require every found in draft.labels { found is none }
  claim draft.extends(old draft)
  claim if fails problem {
    problem.is_true_of_pins(pins, draft.labels.size, draft.retired)
  }

  claim if succeeds {
    every pin in pins { draft.labels.get(pin.group) == some(some(pin.label)) }
  }

  claim every group, found in draft.labels {
    found == (old draft).labels[group]
      or any pin in pins { pin.group == group and found == pin.label }
  }

  claim every labels: List<Label> {
    if (old draft).leads_to(labels) and every pin in pins {
      labels.get(pin.group) == pin.label and not draft.retired.has(pin.label)
    } {
      succeeds
    }
  }

  for pin in pins {
    if not 0 <= pin.group < draft.labels.size { fail :no_such_group(pin.group) }
    if draft.retired.has(pin.label) { fail :retired_label(pin.label) }
    if draft.labels[pin.group] == pin.label { continue }  // The same pin was listed before.
    if not draft.is_free(pin.label) { fail :duplicate_label(pin.label) }
    if not draft.is_open(pin.group) { fail :group_pinned_twice(pin.group) }
    draft.give(pin.group, pin.label)
  }
}

// Matches the old labels and the new groups that the pins left free. Each pair is a label that
// keeps a member, so of the matchings that gain the most, the one with the most pairs is wanted.
fn give_best_matches<Label: Key + Copy + Owned>(
  edit draft: Draft<Label>,
  old_labels: [Label],
  overlaps: [Overlap],
) {
  proved require can_match(overlaps), are_between(overlaps, old_labels.size, draft.labels.size)
  proved require are_distinct(old_labels),
    every label in old_labels { not draft.retired.has(label) }
  claim never panics
  claim draft.only_adds(old draft, old_labels)
  claim every rival: List<Label> {
    every labels: List<Label> {
      if (old draft).leads_to(rival) and draft.leads_to(labels) {
        keeps_no_more(overlaps, old_labels, rival, labels)
      }
    }
  }

  claim every same: List<Label> {
    if (old draft).leads_to(same) and all_stay(overlaps, old_labels, same) {
      every overlap in overlaps { draft.labels[overlap.to] == old_labels[overlap.from] }
    }
  }

  spec pinned = draft
  edges = free_edges(draft, old_labels, overlaps)
  columns = matching.best_matching(old_labels.size, draft.labels.size, edges)
  give_matched(edit draft, old_labels, columns)
  prove every rival: List<Label> {
    every labels: List<Label> {
      if pinned.leads_to(rival) and draft.leads_to(labels) {
        keeps_no_more(overlaps, old_labels, rival, labels)
      }
    }
  } by {
    best_matching_keeps_most(pinned, old_labels, overlaps, edges, columns, rival, labels)
  }

  prove every same: List<Label> {
    if pinned.leads_to(same) and all_stay(overlaps, old_labels, same) {
      every overlap in overlaps { draft.labels[overlap.to] == old_labels[overlap.from] }
    }
  } by {
    best_matching_keeps_all(pinned, old_labels, overlaps, edges, columns, same)
  }
}

// Gives each label to the group that it was matched with, if any.
fn give_matched<Label: Key + Copy + Owned>(
  edit draft: Draft<Label>,
  labels: [Label],
  columns: [Size?],
) {
  for from, found in columns {
    invariant draft.only_adds(old draft, labels)
    invariant every to, given in draft.labels {
      given == (old draft).labels[to] or any done in 0..from { columns[done] == to }
    }

    invariant every done in 0..from {
      if columns[done] is some(to) { to < draft.labels.size and draft.labels[to] == labels[done] }
    }

    if found is some(to) { draft.give(to, labels[from]) }
  }
}

fn free_edges<Label: Key + Copy + Owned>(
  draft: Draft<Label>,
  old_labels: [Label],
  overlaps: [Overlap],
) -> List<Edge> {
  proved require can_match(overlaps), are_between(overlaps, old_labels.size, draft.labels.size)
  claim never panics
  claim every edge in result { is_free_edge(edge, draft, old_labels) }
  claim matching.are_distinct_pairs(result) and are_free_edges(result, draft, old_labels, overlaps)
  claim matching.are_in_order(result, old_labels.size, draft.labels.size)
    and result.size <= overlaps.size

  survivor_count = overlaps.sum(overlap => overlap.count)
  var edges = List<Edge>()
  for at, overlap in overlaps {
    invariant matching.are_distinct_pairs(edges) and edges.size <= at
    invariant every edge in edges { is_free_edge(edge, draft, old_labels) }
    invariant matching.are_in_order(edges, old_labels.size, draft.labels.size)
    invariant every edge in edges {
      any done in overlaps[..at] { done.from == edge.row and done.to == edge.column }
    }

    invariant every columns: List<Size?> {
      matching.total_gain(edges, columns)
        == free_gain(draft, old_labels, overlaps[..at], columns, survivor_count + 1)
    }

    invariant every columns: List<Size?> {
      matching.pair_count(edges, columns) == free_pairs(draft, old_labels, overlaps[..at], columns)
    }

    if draft.is_open(overlap.to) and draft.is_free(old_labels[overlap.from]) {
      edges.push(Edge {
        row: overlap.from,
        column: overlap.to,
        gain: gain_of(overlap, survivor_count),
      })
    }
  }

  edges
}

// One unit of weight is worth more than all the members together, so their number only breaks ties.
// Without it, members that weigh nothing could move for no reason.
fn gain_of(overlap: Overlap, survivor_count: Size) -> matching.Gain {
  proved require 0 < overlap.count <= survivor_count <= matching.max_edges
  claim never panics

  i128(overlap.weight) * (survivor_count + 1) + overlap.count
}

fn give_leftovers<Label: Key + Copy + Owned, Member: Key + Copy + Owned>(
  edit draft: Draft<Label>,
  before: Labeling<Label, Member>,
  after: Partition<Member>,
  leftovers: Leftovers,
) {
  proved require draft.labels.size == after.groups.size
  claim draft.only_adds(old draft, before.labels) and has_paired_empty_groups(draft, before, after)
  claim if leftovers is :reassign {
    draft.is_full() or every label in before.labels { draft.has_used(label) }
  }

  // An empty group overlaps nothing, but one that's still there has to keep its label.
  var labels_of_empty = List<Label>()
  for from, label in before.labels {
    invariant every each in labels_of_empty { before.labels.has(each) }
    invariant every done in 0..from {
      if before.partition.groups[done].is_empty() { labels_of_empty.has(before.labels[done]) }
    }

    if before.partition.groups[from].is_empty() { labels_of_empty.push(label) }
  }

  empty_groups = draft.open_groups().filter(to => after.groups[to].is_empty())
  give_in_order(edit draft, labels_of_empty, empty_groups)
  match leftovers {
    :retire => {}
    :reassign => give_in_order(edit draft, before.labels, draft.open_groups())
    :rest => {
      give_remembering_labels(edit draft, before, after)
      give_in_order(edit draft, before.known_labels(), draft.open_groups())
    }
  }
}

// Gives each label that's still free to the next of the groups, until either runs out.
fn give_in_order<Label: Key + Copy + Owned>(
  edit draft: Draft<Label>,
  labels: [Label],
  open_groups: [Size],
) {
  proved require are_distinct(open_groups),
    every group in open_groups { draft.labels.get(group) is some(none) }
  claim never panics
  claim draft.only_adds(old draft, labels)
  claim (every label in labels { draft.has_used(label) })
    or every group in open_groups { draft.labels.get(group) is some(some(_)) }

  var next = 0
  for at, label in labels {
    invariant every later in next..open_groups.size { draft.labels[open_groups[later]] is none }
    invariant next == open_groups.size or every done in labels[..at] { draft.has_used(done) }
    invariant every group in open_groups[..next] { draft.labels.get(group) is some(some(_)) }

    if next < open_groups.size and draft.is_free(label) {
      draft.give(open_groups[next], label)
      next += 1
    }
  }
}

fn give_fresh_labels<Label: Key + Copy + Owned, Member: Owned>(
  edit draft: Draft<Label>,
  fresh_label: fn(Int) -> Label?,
) fails Problem<Label, Member> {
  claim draft.extends(old draft)
  claim if (old draft).is_full() { succeeds }
  claim if succeeds { draft.is_full() }
  claim if fails problem { problem is :out_of_labels | :repeated_fresh_label(_) }
  claim if fails :out_of_labels {
    any n in 0..draft.labels.size + draft.retired.size + draft.withheld.size {
      fresh_label(n) is none
    }
  }

  claim if fails :repeated_fresh_label(label) {
    any n: Size {
      fresh_label(n) == label and any earlier in 0..n { fresh_label(earlier) == label }
    }
  }

  var offered = Set<Label>()
  open_groups = draft.open_groups()
  for at, group in open_groups {
    invariant draft.extends(old draft)
      and every done in open_groups[..at] { draft.labels[done] is not none }
    invariant every n, label in offered.keys() { fresh_label(n) == label and draft.has_used(label) }

    while draft.is_open(group) {
      // Every label offered so far is in use, withheld or retired, which limits how many there can
      // be.
      invariant every n, label in offered.keys() {
        fresh_label(n) == label and draft.has_used(label)
      }

      proof few_labels_are_used(draft, offered.keys())
      label = fresh_label(offered.size) else fail :out_of_labels

      // A function that repeats itself could keep this loop going forever.
      if not offered.add(label) { fail :repeated_fresh_label(label) }
      if draft.is_free(label) { draft.give(group, label) }
    }
  }
}

// Each old or resting label that got no group either retires or rests, so none is taken as fresh.
fn set_aside_unused<Label: Key + Copy + Owned, Member: Key + Copy + Owned>(
  edit draft: Draft<Label>,
  before: Labeling<Label, Member>,
  leftovers: Leftovers,
  leaving: [Label],
) {
  are_leaving = Set.of(leaving)
  retiring = before.labels.filter(
    label => are_leaving.has(label) or (leftovers is not :rest and draft.is_free(label))
  )
  resting_labels = before.resting_labels()
  draft.retire(retiring)
  draft.retire(resting_labels.filter(label => are_leaving.has(label)))
  draft.withhold(before.labels)
  draft.withhold(resting_labels)
}

// Returns the labels that go on resting, and then those that begin to, with their old groups.
fn resting_groups<Label: Key + Copy + Owned, Member: Key + Copy + Owned>(
  draft: Draft<Label>,
  before: Labeling<Label, Member>,
) -> List<Group<Label, Member>> {
  var resting = before.resting.filter(group => draft.rests(group.label))
  for at, label in before.labels {
    if draft.rests(label) {
      resting.push(Group { label, members: before.partition.groups[at] })
    }
  }

  resting
}
