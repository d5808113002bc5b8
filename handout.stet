// Hands out labels in these rounds, each of which has a file in rounds/. None takes back what an
// earlier one gave, and none gives a label that's away or leaving.
//
// 1. pinned: Pinned labels go to their groups.
// 2. best: Old labels go where they keep the most in place.
// 3. empty: The labels of old empty groups go to new empty groups.
// 4. remembered: With :rest, resting labels go back to members that they remember.
// 5. leftovers: With :reassign or :rest, the other old labels go to any groups that have none. With
//    :rest, so do the other resting labels after them.
// 6. fresh: The groups that still have none get fresh labels.
part of regroup

fn hand_out<Label: Key + Copy + Owned, Member: Key + Copy + Owned>(
  before: Labeling<Label, Member>,
  take partition: Partition<Member>,
  overlaps: [Overlap],
  fresh_label: fn(Int) -> Label?,
  pins: [Pin<Label>],
  leftovers: Leftovers,
  away: [Label],
  leaving: [Label],
) -> Labeling<Label, Member> fails Problem<Label, Member> {
  spec absent = away + leaving

  proved require can_match(overlaps),
    are_between(overlaps, before.labels.size, partition.groups.size)
  proved require are_the_overlaps(overlaps, before.partition, partition)
  proved require before.can_do_without(away, leaving, pins)
  claim if fails problem {
    problem is :out_of_labels | :repeated_fresh_label(_)
      or problem.is_true_of_pins(pins, partition.groups.size, before.retired)
  }

  claim if fails :out_of_labels {
    any n in 0..partition.groups.size + before.label_count() { fresh_label(n) is none }
  }

  claim if fails :repeated_fresh_label(label) {
    any n: Size {
      fresh_label(n) == label and any earlier in 0..n { fresh_label(earlier) == label }
    }
  }

  claim if succeeds { identical(result.partition, old partition) }
  claim if succeeds { result.honors(pins, absent) }
  claim if succeeds {
    result.retires_unused(before, leftovers, away, leaving) and result.rests_the_others(before)
  }

  claim if succeeds and leftovers is :reassign { result.reuses_first(before.labels, pins, absent) }
  claim if succeeds and leftovers is :rest {
    result.reuses_first(before.in_use_or_resting(), pins, absent)
  }

  claim if succeeds and leftovers is not :rest {
    every label in result.labels { is_pinned(label, pins) or not before.is_resting(label) }
  }

  claim if succeeds {
    every rival: Labeling<Label, Member> {
      if rival.labels.size == result.labels.size and rival.honors(pins, absent) {
        keeps_no_more(overlaps, before.labels, rival.labels, result.labels)
      }
    }
  }

  claim every same: Labeling<Label, Member> {
    if same.partition.groups == partition.groups
        and same.honors(pins, absent)
        and same.reorders(before) {
      succeeds and result.reorders(before)
    }
  }

  var draft = settled_draft(before, partition, overlaps, pins, away + leaving)
  spec settled = draft
  give_leftovers(edit draft, before, partition, leftovers)
  labeling = completed(draft, before, partition, fresh_label, leftovers, away, leaving)
  prove settled.leads_to(labeling.labels)
  labeling
}

// Settles the pins, the best labeling and the empty groups, which don't depend on what becomes of
// leftovers or on what resting labels remember.
fn settled_draft<Label: Key + Copy + Owned, Member: Key + Copy + Owned>(
  before: Labeling<Label, Member>,
  after: Partition<Member>,
  overlaps: [Overlap],
  pins: [Pin<Label>],
  absent: [Label],
) -> Draft<Label> fails Problem<Label, Member> {
  proved require can_match(overlaps), are_between(overlaps, before.labels.size, after.groups.size)
  proved require are_the_overlaps(overlaps, before.partition, after)
  proved require every label in absent {
    not before.retired.has(label) and not is_pinned(label, pins)
  }

  claim if fails problem {
    problem.is_true_of_pins(pins, after.groups.size, before.retired)
  }

  claim if succeeds {
    result.labels.size == after.groups.size
      and identical(result.retired, before.retired)
      and every label: Label { result.withheld.has(label) == absent.has(label) }
  }

  claim if succeeds {
    every pin in pins { result.labels.get(pin.group) == some(some(pin.label)) }
  }

  claim if succeeds {
    every found in result.labels {
      if found is some(label) { before.labels.has(label) or is_pinned(label, pins) }
    }
  }

  claim if succeeds {
    every rival: Labeling<Label, Member> {
      every labels: List<Label> {
        if rival.labels.size == labels.size
            and rival.honors(pins, absent)
            and result.leads_to(labels) {
          keeps_no_more(overlaps, before.labels, rival.labels, labels)
        }
      }
    }
  }

  claim every same: Labeling<Label, Member> {
    if same.partition.groups == after.groups
        and same.honors(pins, absent)
        and same.reorders(before) {
      succeeds and restores(result.labels, before, after)
    }
  }

  var draft = Draft<Label>.new(after.groups.size, copy before.retired)
  give_pinned_labels<Label, Member>(edit draft, pins)
  draft.withhold(absent)
  spec pinned = draft
  prove every rival: Labeling<Label, Member> {
    if rival.labels.size == after.groups.size and rival.honors(pins, absent) {
      pinned.leads_to(rival.labels)
    }
  }

  give_best_matches(edit draft, before.labels, overlaps)
  give_labels_of_empty_groups(edit draft, before, after)

  prove every same: Labeling<Label, Member> {
    if same.partition.groups == after.groups
        and same.honors(pins, absent)
        and same.reorders(before) {
      restores(draft.labels, before, after)
    }
  } by {
    reordering_keeps_overlaps(before, same, after, overlaps)
    prove every label in before.labels { not draft.bars(label) }
    draft_restores(draft, before, after, overlaps)
  }

  draft
}

// Retires or rests the labels that got no group, and gives fresh ones to the groups that got none.
fn completed<Label: Key + Copy + Owned, Member: Key + Copy + Owned>(
  take draft: Draft<Label>,
  before: Labeling<Label, Member>,
  take partition: Partition<Member>,
  fresh_label: fn(Int) -> Label?,
  leftovers: Leftovers,
  away: [Label],
  leaving: [Label],
) -> Labeling<Label, Member> fails Problem<Label, Member> {
  proved require draft.labels.size == partition.groups.size,
    identical(draft.retired, before.retired)
  proved require every label: Label {
    draft.withheld.has(label) == (away.has(label) or leaving.has(label))
  }

  proved require every label in away + leaving {
    before.labels.has(label) or before.is_resting(label)
  }

  claim if (old draft).is_full() { succeeds }
  claim if fails problem { problem is :out_of_labels | :repeated_fresh_label(_) }
  claim if fails :out_of_labels {
    any n in 0..(old draft).labels.size + before.label_count() { fresh_label(n) is none }
  }

  claim if fails :repeated_fresh_label(label) {
    any n: Size {
      fresh_label(n) == label and any earlier in 0..n { fresh_label(earlier) == label }
    }
  }

  claim if succeeds {
    identical(result.partition, old partition) and (old draft).leads_to(result.labels)
  }

  claim if succeeds {
    every label in result.labels { (old draft).labels.has(label) or not before.has_had(label) }
  }

  claim if succeeds { result.retires_unused(before, leftovers, away, leaving) }
  claim if succeeds { result.rests_the_others(before) }

  set_aside_unused(edit draft, before, leftovers, leaving)
  proof pigeonhole(
    draft.barred_labels(),
    label => label,
    before.retired.keys() + before.in_use_or_resting(),
  )
  spec set_aside = draft
  give_fresh_labels<Label, Member>(edit draft, fresh_label)
  prove every label: Label {
    if before.has_had(label) {
      draft.labels.has(label) == (old draft).labels.has(label) and set_aside.has_used(label)
    }
  }

  resting = resting_groups(draft, before)
  spec full = draft
  (labels, retired) = draft.finish()
  prove every label: Label { labels.has(label) == full.labels.has(label) }
  proof filter_same(
    before.resting + before.group_list(),
    group => full.rests(group.label),
    group => not labels.has(group.label) and not retired.has(group.label),
  )

  Labeling { labels, resting, retired, partition }
}

// Each old or resting label that got no group either retires or rests, so none is taken as fresh.
fn set_aside_unused<Label: Key + Copy + Owned, Member: Key + Copy + Owned>(
  edit draft: Draft<Label>,
  before: Labeling<Label, Member>,
  leftovers: Leftovers,
  leaving: [Label],
) {
  proved require every label in leaving { not draft.labels.has(label) }
  claim never panics
  claim draft.labels == (old draft).labels
  claim every label: Label {
    draft.bars(label)
      == ((old draft).bars(label)
        or (before.in_use_or_resting().has(label) and not draft.labels.has(label)))
  }

  claim every label: Label {
    draft.retired.has(label)
      == ((old draft).retired.has(label)
        or (leaving.has(label) and before.in_use_or_resting().has(label))
        or (leftovers is not :rest
          and before.labels.has(label)
          and not (old draft).has_used(label)))
  }

  are_leaving = Set.of(leaving)
  retiring = before.labels.filter(
    label => are_leaving.has(label) or (leftovers is not :rest and draft.is_free(label))
  )
  resting_labels = before.resting_labels()
  draft.retire(retiring)
  draft.retire(resting_labels.filter(label => are_leaving.has(label)))
  draft.withhold(before.labels)
  draft.withhold(resting_labels)
}

// Returns the labels that go on resting, and then those that begin to, with their old groups.
fn resting_groups<Label: Key + Copy + Owned, Member: Key + Copy + Owned>(
  draft: Draft<Label>,
  before: Labeling<Label, Member>,
) -> List<Group<Label, Member>> {
  claim never panics
  claim result == (before.resting + before.group_list()).filter(group => draft.rests(group.label))

  claim are_distinct(result.map(group => group.label))
  claim every group in result { draft.rests(group.label) and are_distinct(group.members) }

  var resting = before.resting.filter(group => draft.rests(group.label))
  for at, label in before.labels {
    invariant resting
      == (before.resting + before.group_list()[..at]).filter(group => draft.rests(group.label))

    invariant are_distinct(resting.map(group => group.label))
    invariant every group in resting {
      draft.rests(group.label)
        and are_distinct(group.members)
        and not before.labels[at..].has(group.label)
    }

    if draft.rests(label) {
      resting.push(Group { label, members: before.partition.groups[at] })
    }
  }

  resting
}
