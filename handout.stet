// Hands out labels in these rounds, each of which has a file in rounds/. None takes back what an
// earlier one gave, and none gives a label that's away or leaving.
//
// 1. pinned: Pinned labels go to their groups.
// 2. best: Old labels go where they keep the most in place.
// 3. empty: The labels of old empty groups go to new empty groups.
// 4. remembered: With :rest, resting labels go back to members that they remember.
// 5. leftovers: With :reassign or :rest, the other old labels go to any groups that have none. With
//    :rest, so do the other resting labels after them.
// 6. fresh: The groups that still have none get fresh labels.
//
// Before the last round, fates.stet decides whether each label that got no group retires or rests.
part of regroup

fn hand_out<Label: Key + Copy + Owned, Member: Key + Copy + Owned>(
  before: Labeling<Label, Member>,
  take partition: Partition<Member>,
  overlaps: [Overlap],
  fresh_label: fn(Int) -> Label?,
  pins: [Pin<Label>],
  leftovers: Leftovers,
  away: [Label],
  leaving: [Label],
) -> Labeling<Label, Member> fails Problem<Label, Member> {
  spec absent = away + leaving

  proved require can_match(overlaps),
    are_between(overlaps, before.labels.size, partition.groups.size)
  proved require are_the_overlaps(overlaps, before.partition, partition)
  proved require before.can_do_without(away, leaving, pins)
  claim if fails problem {
    problem is :out_of_labels | :repeated_fresh_label(_)
      or problem.is_true_of_pins(pins, partition.groups.size, before.retired)
  }

  claim if fails :out_of_labels {
    any n in 0..partition.groups.size + before.label_count() { fresh_label(n) is none }
  }

  claim if fails :repeated_fresh_label(label) {
    any n: Size {
      fresh_label(n) == label and any earlier in 0..n { fresh_label(earlier) == label }
    }
  }

  claim if succeeds { identical(result.partition, old partition) }
  claim if succeeds { result.honors(pins, absent) }
  claim if succeeds {
    result.retires_unused(before, leftovers, away, leaving) and result.rests_the_others(before)
  }

  claim if succeeds and leftovers is :reassign { result.reuses_first(before.labels, pins, absent) }
  claim if succeeds and leftovers is :rest {
    result.reuses_first(before.in_use_or_resting(), pins, absent)
  }

  claim if succeeds and leftovers is not :rest {
    every label in result.labels { is_pinned(label, pins) or not before.is_resting(label) }
  }

  claim if succeeds {
    every rival: Labeling<Label, Member> {
      if rival.labels.size == result.labels.size and rival.honors(pins, absent) {
        keeps_no_more(overlaps, before.labels, rival.labels, result.labels)
      }
    }
  }

  claim every same: Labeling<Label, Member> {
    if same.partition.groups == partition.groups
        and same.honors(pins, absent)
        and same.reorders(before) {
      succeeds and result.reorders(before)
    }
  }

  var draft = settled_draft(before, partition, overlaps, pins, away + leaving)
  spec settled = draft
  if leftovers is :rest { give_remembering_labels(edit draft, before, partition) }
  give_leftovers(edit draft, before, leftovers)
  fates = fates_of(draft, before, leftovers, away, leaving)
  spec before_fresh = draft
  give_fresh_labels(edit draft, before, fates, fresh_label)
  labels = draft.finish()
  proof fresh_labels_change_no_fate(fates, before_fresh, labels, before)
  labeling = Labeling { labels, resting: fates.resting, retired: fates.retired, partition }
  proof restoring_reorders(settled, before, labeling)
  labeling
}

// Holds the first three rounds, which don't depend on what becomes of leftovers or on what resting
// labels remember.
fn settled_draft<Label: Key + Copy + Owned, Member: Key + Copy + Owned>(
  before: Labeling<Label, Member>,
  after: Partition<Member>,
  overlaps: [Overlap],
  pins: [Pin<Label>],
  absent: [Label],
) -> Draft<Label> fails Problem<Label, Member> {
  proved require can_match(overlaps), are_between(overlaps, before.labels.size, after.groups.size)
  proved require are_the_overlaps(overlaps, before.partition, after)
  proved require every label in absent { not is_pinned(label, pins) }
  claim if fails problem {
    problem.is_true_of_pins(pins, after.groups.size, before.retired)
  }

  claim if succeeds {
    result.labels.size == after.groups.size
      and every label: Label { result.absent.has(label) == absent.has(label) }
  }

  claim if succeeds {
    every pin in pins { result.labels.get(pin.group) == some(some(pin.label)) }
  }

  claim if succeeds {
    every found in result.labels {
      if found is some(label) {
        (before.labels.has(label) or is_pinned(label, pins)) and not before.retired.has(label)
      }
    }
  }

  claim if succeeds {
    every rival: Labeling<Label, Member> {
      every labels: List<Label> {
        if rival.labels.size == labels.size
            and rival.honors(pins, absent)
            and result.leads_to(labels) {
          keeps_no_more(overlaps, before.labels, rival.labels, labels)
        }
      }
    }
  }

  claim every same: Labeling<Label, Member> {
    if same.partition.groups == after.groups
        and same.honors(pins, absent)
        and same.reorders(before) {
      succeeds and restores(result.labels, before, after)
    }
  }

  var draft = Draft<Label>.new(after.groups.size, Set.of(absent))
  give_pinned_labels<Label, Member>(edit draft, pins, before.retired)
  spec pinned = draft
  prove every rival: Labeling<Label, Member> {
    if rival.labels.size == after.groups.size and rival.honors(pins, absent) {
      pinned.leads_to(rival.labels)
    }
  }

  give_best_matches(edit draft, before.labels, overlaps)
  give_labels_of_empty_groups(edit draft, before, after)

  prove every same: Labeling<Label, Member> {
    if same.partition.groups == after.groups
        and same.honors(pins, absent)
        and same.reorders(before) {
      restores(draft.labels, before, after)
    }
  } by {
    reordering_keeps_overlaps(before, same, after, overlaps)
    draft_restores(draft, before, after, overlaps)
  }

  draft
}
