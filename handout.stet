// The rounds in which labels are handed out. None takes back what an earlier one gave.
part of regroup

fn hand_out<Label: Key + Copy + Owned, Member: Key + Copy + Owned>(
  before: Labeling<Label, Member>,
  take partition: Partition<Member>,
  overlaps: [Overlap],
  fresh_label: fn(Int) -> Label?,
  pins: [Pin<Label>],
  leftovers: Leftovers,
  away: [Label],
  leaving: [Label],
) -> Labeling<Label, Member> fails Problem<Label, Member> {
  spec absent = away + leaving

  proved require can_match(overlaps),
    are_between(overlaps, before.labels.size, partition.groups.size)
  proved require are_the_overlaps(overlaps, before.partition, partition)
  proved require before.can_do_without(away, leaving, pins)
  claim if fails problem {
    problem is :out_of_labels | :repeated_fresh_label(_)
      or problem.is_true_of_pins(pins, partition.groups.size, before.retired)
  }

  claim if fails :out_of_labels {
    any n in 0..partition.groups.size + before.label_count() { fresh_label(n) is none }
  }

  claim if fails :repeated_fresh_label(label) {
    any n: Size {
      fresh_label(n) == label and any earlier in 0..n { fresh_label(earlier) == label }
    }
  }

  claim if succeeds { identical(result.partition, old partition) }
  claim if succeeds { result.honors(pins, absent) }
  claim if succeeds {
    result.retires_unused(before, leftovers, away, leaving) and result.rests_the_others(before)
  }

  claim if succeeds and leftovers is :reassign { result.reuses_first(before.labels, pins, absent) }
  claim if succeeds and leftovers is :rest {
    result.reuses_first(before.in_use_or_resting(), pins, absent)
  }

  claim if succeeds and leftovers is not :rest {
    every label in result.labels { is_pinned(label, pins) or not before.is_resting(label) }
  }

  claim if succeeds {
    every rival: Labeling<Label, Member> {
      if rival.labels.size == result.labels.size and rival.honors(pins, absent) {
        keeps_no_more(overlaps, before.labels, rival.labels, result.labels)
      }
    }
  }

  claim every same: Labeling<Label, Member> {
    if same.partition.groups == partition.groups
        and same.honors(pins, absent)
        and same.reorders(before) {
      succeeds and result.reorders(before)
    }
  }

  var draft = settled_draft(before, partition, overlaps, pins, away + leaving)
  spec settled = draft
  give_leftovers(edit draft, before, partition, leftovers)
  labeling = completed(draft, before, partition, fresh_label, leftovers, away, leaving)
  prove settled.leads_to(labeling.labels)
  labeling
}

// Settles the pins, the best labeling and the empty groups, which don't depend on what becomes of
// leftovers or on what resting labels remember.
fn settled_draft<Label: Key + Copy + Owned, Member: Key + Copy + Owned>(
  before: Labeling<Label, Member>,
  after: Partition<Member>,
  overlaps: [Overlap],
  pins: [Pin<Label>],
  absent: [Label],
) -> Draft<Label> fails Problem<Label, Member> {
  proved require can_match(overlaps), are_between(overlaps, before.labels.size, after.groups.size)
  proved require are_the_overlaps(overlaps, before.partition, after)
  proved require every label in absent {
    not before.retired.has(label) and not is_pinned(label, pins)
  }

  claim if fails problem {
    problem.is_true_of_pins(pins, after.groups.size, before.retired)
  }

  claim if succeeds {
    result.labels.size == after.groups.size
      and identical(result.retired, before.retired)
      and every label: Label { result.withheld.has(label) == absent.has(label) }
  }

  claim if succeeds {
    every pin in pins { result.labels.get(pin.group) == some(some(pin.label)) }
  }

  claim if succeeds {
    every found in result.labels {
      if found is some(label) { before.labels.has(label) or is_pinned(label, pins) }
    }
  }

  claim if succeeds {
    every rival: Labeling<Label, Member> {
      every labels: List<Label> {
        if rival.labels.size == labels.size
            and rival.honors(pins, absent)
            and result.leads_to(labels) {
          keeps_no_more(overlaps, before.labels, rival.labels, labels)
        }
      }
    }
  }

  claim every same: Labeling<Label, Member> {
    if same.partition.groups == after.groups
        and same.honors(pins, absent)
        and same.reorders(before) {
      succeeds and restores(result.labels, before, after)
    }
  }

  var draft = Draft<Label>.new(after.groups.size, copy before.retired)
  give_pinned_labels<Label, Member>(edit draft, pins)
  draft.withhold(absent)
  spec pinned = draft
  prove every rival: Labeling<Label, Member> {
    if rival.labels.size == after.groups.size and rival.honors(pins, absent) {
      pinned.leads_to(rival.labels)
    }
  }

  give_best_matches(edit draft, before.labels, overlaps)
  give_labels_of_empty_groups(edit draft, before, after)

  prove every same: Labeling<Label, Member> {
    if same.partition.groups == after.groups
        and same.honors(pins, absent)
        and same.reorders(before) {
      restores(draft.labels, before, after)
    }
  } by {
    reordering_keeps_overlaps(before, same, after, overlaps)
    prove every label in before.labels { not draft.bars(label) }
    draft_restores(draft, before, after, overlaps)
  }

  draft
}

// Retires or rests the labels that got no group, and gives fresh ones to the groups that got none.
fn completed<Label: Key + Copy + Owned, Member: Key + Copy + Owned>(
  take draft: Draft<Label>,
  before: Labeling<Label, Member>,
  take partition: Partition<Member>,
  fresh_label: fn(Int) -> Label?,
  leftovers: Leftovers,
  away: [Label],
  leaving: [Label],
) -> Labeling<Label, Member> fails Problem<Label, Member> {
  proved require draft.labels.size == partition.groups.size,
    identical(draft.retired, before.retired)
  proved require every label: Label {
    draft.withheld.has(label) == (away.has(label) or leaving.has(label))
  }

  proved require every label in away + leaving {
    before.labels.has(label) or before.is_resting(label)
  }

  claim if (old draft).is_full() { succeeds }
  claim if fails problem { problem is :out_of_labels | :repeated_fresh_label(_) }
  claim if fails :out_of_labels {
    any n in 0..(old draft).labels.size + before.label_count() { fresh_label(n) is none }
  }

  claim if fails :repeated_fresh_label(label) {
    any n: Size {
      fresh_label(n) == label and any earlier in 0..n { fresh_label(earlier) == label }
    }
  }

  claim if succeeds {
    identical(result.partition, old partition) and (old draft).leads_to(result.labels)
  }

  claim if succeeds {
    every label in result.labels { (old draft).labels.has(label) or not before.has_had(label) }
  }

  claim if succeeds { result.retires_unused(before, leftovers, away, leaving) }
  claim if succeeds { result.rests_the_others(before) }

  set_aside_unused(edit draft, before, leftovers, leaving)
  proof pigeonhole(
    draft.barred_labels(),
    label => label,
    before.retired.keys() + before.in_use_or_resting(),
  )
  spec set_aside = draft
  give_fresh_labels<Label, Member>(edit draft, fresh_label)
  prove every label: Label {
    if before.has_had(label) {
      draft.labels.has(label) == (old draft).labels.has(label) and set_aside.has_used(label)
    }
  }

  resting = resting_groups(draft, before)
  spec full = draft
  (labels, retired) = draft.finish()
  prove every label: Label { labels.has(label) == full.labels.has(label) }
  proof filter_same(
    before.resting + before.group_list(),
    group => full.rests(group.label),
    group => not labels.has(group.label) and not retired.has(group.label),
  )

  Labeling { labels, resting, retired, partition }
}

fn give_pinned_labels<Label: Key + Copy + Owned, Member: Owned>(
  edit draft: Draft<Label>,
  pins: [Pin<Label>],
) fails Problem<Label, Member> {
  proved require draft.withheld.is_empty(), every found in draft.labels { found is none }
  claim draft.extends(old draft)
  claim if fails problem {
    problem.is_true_of_pins(pins, draft.labels.size, draft.retired)
  }

  claim if succeeds {
    every pin in pins { draft.labels.get(pin.group) == some(some(pin.label)) }
  }

  claim every group, found in draft.labels {
    found == (old draft).labels[group]
      or any pin in pins { pin.group == group and found == pin.label }
  }

  claim every labels: List<Label> {
    if (old draft).leads_to(labels) and every pin in pins {
      labels.get(pin.group) == pin.label and not draft.retired.has(pin.label)
    } {
      succeeds
    }
  }

  for pin in pins {
    if not 0 <= pin.group < draft.labels.size { fail :no_such_group(pin.group) }
    if draft.retired.has(pin.label) { fail :retired_label(pin.label) }
    if draft.labels[pin.group] == pin.label { continue }  // The same pin was listed before.
    if not draft.is_free(pin.label) { fail :duplicate_label(pin.label) }
    if not draft.is_open(pin.group) { fail :group_pinned_twice(pin.group) }
    draft.give(pin.group, pin.label)
  }
}

// Matches the old labels and the new groups that the pins left free. Each pair is a label that
// keeps a member, so of the matchings that gain the most, the one with the most pairs is wanted.
fn give_best_matches<Label: Key + Copy + Owned>(
  edit draft: Draft<Label>,
  old_labels: [Label],
  overlaps: [Overlap],
) {
  proved require can_match(overlaps), are_between(overlaps, old_labels.size, draft.labels.size)
  proved require are_distinct(old_labels),
    every label in old_labels { not draft.retired.has(label) }
  claim never panics
  claim draft.only_adds(old draft, old_labels)
  claim every rival: List<Label> {
    every labels: List<Label> {
      if (old draft).leads_to(rival) and draft.leads_to(labels) {
        keeps_no_more(overlaps, old_labels, rival, labels)
      }
    }
  }

  claim every same: List<Label> {
    if (old draft).leads_to(same) and all_stay(overlaps, old_labels, same) {
      every overlap in overlaps { draft.labels[overlap.to] == old_labels[overlap.from] }
    }
  }

  spec pinned = draft
  edges = free_edges(draft, old_labels, overlaps)
  columns = matching.best_matching(old_labels.size, draft.labels.size, edges)
  give_matched(edit draft, old_labels, columns)
  prove every rival: List<Label> {
    every labels: List<Label> {
      if pinned.leads_to(rival) and draft.leads_to(labels) {
        keeps_no_more(overlaps, old_labels, rival, labels)
      }
    }
  } by {
    best_matching_keeps_most(pinned, old_labels, overlaps, edges, columns, rival, labels)
  }

  prove every same: List<Label> {
    if pinned.leads_to(same) and all_stay(overlaps, old_labels, same) {
      every overlap in overlaps { draft.labels[overlap.to] == old_labels[overlap.from] }
    }
  } by {
    best_matching_keeps_all(pinned, old_labels, overlaps, edges, columns, same)
  }
}

// Gives each label to the group that it was matched with, if any.
fn give_matched<Label: Key + Copy + Owned>(
  edit draft: Draft<Label>,
  labels: [Label],
  columns: [Size?],
) {
  proved require are_distinct(labels), columns.size == labels.size, matching.is_matching(columns)
  proved require every from, found in columns {
    if found is some(to) {
      draft.labels.get(to) is some(none) and not draft.has_used(labels[from])
    }
  }

  claim never panics
  claim draft.only_adds(old draft, labels)
  claim every from, found in columns {
    if found is some(to) { to < draft.labels.size and draft.labels[to] == labels[from] }
  }

  for from, found in columns {
    invariant every to, given in draft.labels {
      given == (old draft).labels[to] or any done in 0..from { columns[done] == to }
    }

    invariant every done in 0..from {
      if columns[done] is some(to) { to < draft.labels.size and draft.labels[to] == labels[done] }
    }

    if found is some(to) { draft.give(to, labels[from]) }
  }
}

fn free_edges<Label: Key + Copy + Owned>(
  draft: Draft<Label>,
  old_labels: [Label],
  overlaps: [Overlap],
) -> List<Edge> {
  proved require can_match(overlaps), are_between(overlaps, old_labels.size, draft.labels.size)
  claim never panics
  claim every edge in result { is_free_edge(edge, draft, old_labels) }
  claim matching.are_distinct_pairs(result) and are_free_edges(result, draft, old_labels, overlaps)
  claim matching.are_in_order(result, old_labels.size, draft.labels.size)
    and result.size <= overlaps.size

  survivor_count = overlaps.sum(overlap => overlap.count)
  var edges = List<Edge>()
  for at, overlap in overlaps {
    invariant matching.are_distinct_pairs(edges) and edges.size <= at
    invariant every edge in edges { is_free_edge(edge, draft, old_labels) }
    invariant matching.are_in_order(edges, old_labels.size, draft.labels.size)
    invariant every edge in edges {
      any done in overlaps[..at] { done.from == edge.row and done.to == edge.column }
    }

    invariant every columns: List<Size?> {
      matching.total_gain(edges, columns)
        == free_gain(draft, old_labels, overlaps[..at], columns, survivor_count + 1)
    }

    invariant every columns: List<Size?> {
      matching.pair_count(edges, columns) == free_pairs(draft, old_labels, overlaps[..at], columns)
    }

    if draft.is_open(overlap.to) and draft.is_free(old_labels[overlap.from]) {
      edges.push(Edge {
        row: overlap.from,
        column: overlap.to,
        gain: gain_of(overlap, survivor_count),
      })
    }
  }

  edges
}

// One unit of weight is worth more than all the members together, so their number only breaks ties.
// Without it, members that weigh nothing could move for no reason.
fn gain_of(overlap: Overlap, survivor_count: Size) -> matching.Gain {
  proved require 0 < overlap.count <= survivor_count <= matching.max_edges
  claim never panics

  i128(overlap.weight) * (survivor_count + 1) + overlap.count
}

// An empty group overlaps nothing, but one that's still there has to keep its label.
fn give_labels_of_empty_groups<Label: Key + Copy + Owned, Member: Key + Copy + Owned>(
  edit draft: Draft<Label>,
  before: Labeling<Label, Member>,
  after: Partition<Member>,
) {
  proved require draft.labels.size == after.groups.size
  claim draft.only_adds(old draft, before.labels) and has_paired_empty_groups(draft, before, after)

  var labels_of_empty = List<Label>()
  for from, label in before.labels {
    invariant every each in labels_of_empty { before.labels.has(each) }
    invariant every done in 0..from {
      if before.partition.groups[done].is_empty() { labels_of_empty.has(before.labels[done]) }
    }

    if before.partition.groups[from].is_empty() { labels_of_empty.push(label) }
  }

  empty_groups = draft.open_groups().filter(to => after.groups[to].is_empty())
  give_in_order(edit draft, labels_of_empty, empty_groups)
}

fn give_leftovers<Label: Key + Copy + Owned, Member: Key + Copy + Owned>(
  edit draft: Draft<Label>,
  before: Labeling<Label, Member>,
  after: Partition<Member>,
  leftovers: Leftovers,
) {
  spec offered = if leftovers is :rest { before.in_use_or_resting() } else { before.labels }

  proved require draft.labels.size == after.groups.size
  claim draft.only_adds(old draft, offered)
  claim if leftovers is not :retire {
    draft.is_full() or every label in offered { draft.has_used(label) }
  }

  match leftovers {
    :retire => {}
    :reassign => give_in_order(edit draft, before.labels, draft.open_groups())
    :rest => {
      give_remembering_labels(edit draft, before, after)
      give_in_order(edit draft, before.labels_in_use_or_resting(), draft.open_groups())
    }
  }
}

// Gives each label that's still free to the next of the groups, until either runs out.
fn give_in_order<Label: Key + Copy + Owned>(
  edit draft: Draft<Label>,
  labels: [Label],
  open_groups: [Size],
) {
  proved require are_distinct(open_groups),
    every group in open_groups { draft.labels.get(group) is some(none) }
  claim never panics
  claim draft.only_adds(old draft, labels)
  claim (every label in labels { draft.has_used(label) })
    or every group in open_groups { draft.labels.get(group) is some(some(_)) }

  var next = 0
  for at, label in labels {
    invariant every later in next..open_groups.size { draft.labels[open_groups[later]] is none }
    invariant next == open_groups.size or every done in labels[..at] { draft.has_used(done) }
    invariant every group in open_groups[..next] { draft.labels.get(group) is some(some(_)) }

    if next < open_groups.size and draft.is_free(label) {
      draft.give(open_groups[next], label)
      next += 1
    }
  }
}

fn give_fresh_labels<Label: Key + Copy + Owned, Member: Owned>(
  edit draft: Draft<Label>,
  fresh_label: fn(Int) -> Label?,
) fails Problem<Label, Member> {
  claim draft.extends(old draft)
  claim if (old draft).is_full() { succeeds }
  claim if succeeds { draft.is_full() }
  claim if fails problem { problem is :out_of_labels | :repeated_fresh_label(_) }
  claim if fails :out_of_labels {
    any n in 0..draft.labels.size + draft.barred_labels().size { fresh_label(n) is none }
  }

  claim if fails :repeated_fresh_label(label) {
    any n: Size {
      fresh_label(n) == label and any earlier in 0..n { fresh_label(earlier) == label }
    }
  }

  var offered = Set<Label>()
  open_groups = draft.open_groups()
  for at, group in open_groups {
    invariant draft.extends(old draft)
      and every done in open_groups[..at] { draft.labels[done] is not none }
    invariant every n, label in offered.keys() { fresh_label(n) == label and draft.has_used(label) }

    while draft.is_open(group) {
      // Every label offered so far is in use, withheld or retired, which limits how many there can
      // be.
      invariant every n, label in offered.keys() {
        fresh_label(n) == label and draft.has_used(label)
      }

      proof few_labels_are_used(draft, offered.keys())
      label = fresh_label(offered.size) else fail :out_of_labels

      // A function that repeats itself could keep this loop going forever.
      if not offered.add(label) { fail :repeated_fresh_label(label) }
      if draft.is_free(label) { draft.give(group, label) }
    }
  }
}

// Each old or resting label that got no group either retires or rests, so none is taken as fresh.
fn set_aside_unused<Label: Key + Copy + Owned, Member: Key + Copy + Owned>(
  edit draft: Draft<Label>,
  before: Labeling<Label, Member>,
  leftovers: Leftovers,
  leaving: [Label],
) {
  proved require every label in leaving { not draft.labels.has(label) }
  claim never panics
  claim draft.labels == (old draft).labels
  claim every label: Label {
    draft.bars(label)
      == ((old draft).bars(label)
        or (before.in_use_or_resting().has(label) and not draft.labels.has(label)))
  }

  claim every label: Label {
    draft.retired.has(label)
      == ((old draft).retired.has(label)
        or (leaving.has(label) and before.in_use_or_resting().has(label))
        or (leftovers is not :rest
          and before.labels.has(label)
          and not (old draft).has_used(label)))
  }

  are_leaving = Set.of(leaving)
  retiring = before.labels.filter(
    label => are_leaving.has(label) or (leftovers is not :rest and draft.is_free(label))
  )
  resting_labels = before.resting_labels()
  draft.retire(retiring)
  draft.retire(resting_labels.filter(label => are_leaving.has(label)))
  draft.withhold(before.labels)
  draft.withhold(resting_labels)
}

// Returns the labels that go on resting, and then those that begin to, with their old groups.
fn resting_groups<Label: Key + Copy + Owned, Member: Key + Copy + Owned>(
  draft: Draft<Label>,
  before: Labeling<Label, Member>,
) -> List<Group<Label, Member>> {
  claim never panics
  claim result == (before.resting + before.group_list()).filter(group => draft.rests(group.label))

  claim are_distinct(result.map(group => group.label))
  claim every group in result { draft.rests(group.label) and are_distinct(group.members) }

  var resting = before.resting.filter(group => draft.rests(group.label))
  for at, label in before.labels {
    invariant resting
      == (before.resting + before.group_list()[..at]).filter(group => draft.rests(group.label))

    invariant are_distinct(resting.map(group => group.label))
    invariant every group in resting {
      draft.rests(group.label)
        and are_distinct(group.members)
        and not before.labels[at..].has(group.label)
    }

    if draft.rests(label) {
      resting.push(Group { label, members: before.partition.groups[at] })
    }
  }

  resting
}
