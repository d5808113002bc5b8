// Gives fresh labels to the groups that no earlier round labeled.
part of regroup

// Skips any label on offer that's in use, or that the fates have as resting or retired.
fn give_fresh_labels<Label: Key + Copy + Owned, Member: Key + Copy + Owned>(
  edit draft: Draft<Label>,
  before: Labeling<Label, Member>,
  fates: Fates<Label, Member>,
  fresh_label: fn(Int) -> Label?,
) fails Problem<Label, Member> {
  proved require fates.has_the_unused(draft, before)
  proved require every label in draft.absent { before.has_had(label) }
  claim draft.extends(old draft)
  claim every found in draft.labels {
    if found is some(label) { (old draft).labels.has(label) or not before.has_had(label) }
  }

  claim if (old draft).is_full() { succeeds }
  claim if succeeds { draft.is_full() }
  claim if fails problem { problem is :out_of_labels | :repeated_fresh_label(_) }
  claim if fails :out_of_labels {
    any n in 0..draft.labels.size + before.label_count() { fresh_label(n) is none }
  }

  claim if fails :repeated_fresh_label(label) {
    any n: Size {
      fresh_label(n) == label and any earlier in 0..n { fresh_label(earlier) == label }
    }
  }

  resting = Set.of(fates.resting.map(group => group.label))
  var offered = Set<Label>()
  open_groups = draft.open_groups()
  for at, group in open_groups {
    invariant draft.extends(old draft)
      and every done in open_groups[..at] { draft.labels[done] is not none }
    invariant fates.has_the_unused(draft, before)
    invariant every n, label in offered.keys() {
      fresh_label(n) == label and (draft.labels.has(label) or before.has_had(label))
    }

    while draft.is_open(group) {
      // Every label offered so far has a group or is an earlier one, which limits how many there
      // can be.
      invariant fates.has_the_unused(draft, before)
      invariant every n, label in offered.keys() {
        fresh_label(n) == label and (draft.labels.has(label) or before.has_had(label))
      }

      proof few_labels_are_taken(draft, before, offered.keys())
      label = fresh_label(offered.size) else fail :out_of_labels

      // A function that repeats itself could keep this loop going forever.
      if not offered.add(label) { fail :repeated_fresh_label(label) }
      if draft.is_free(label) and not fates.retired.has(label) and not resting.has(label) {
        draft.give(group, label)
      }
    }
  }
}
