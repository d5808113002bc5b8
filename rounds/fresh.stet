// Gives fresh labels to the groups that no earlier round labeled.
part of regroup

fn give_fresh_labels<Label: Key + Copy + Owned, Member: Owned>(
  edit draft: Draft<Label>,
  fresh_label: fn(Int) -> Label?,
) fails Problem<Label, Member> {
  claim draft.extends(old draft)
  claim if (old draft).is_full() { succeeds }
  claim if succeeds { draft.is_full() }
  claim if fails problem { problem is :out_of_labels | :repeated_fresh_label(_) }
  claim if fails :out_of_labels {
    any n in 0..draft.labels.size + draft.barred_labels().size { fresh_label(n) is none }
  }

  claim if fails :repeated_fresh_label(label) {
    any n: Size {
      fresh_label(n) == label and any earlier in 0..n { fresh_label(earlier) == label }
    }
  }

  var offered = Set<Label>()
  open_groups = draft.open_groups()
  for at, group in open_groups {
    invariant draft.extends(old draft)
      and every done in open_groups[..at] { draft.labels[done] is not none }
    invariant every n, label in offered.keys() { fresh_label(n) == label and draft.has_used(label) }

    while draft.is_open(group) {
      // Every label offered so far is in use, withheld or retired, which limits how many there can
      // be.
      invariant every n, label in offered.keys() {
        fresh_label(n) == label and draft.has_used(label)
      }

      proof few_labels_are_used(draft, offered.keys())
      label = fresh_label(offered.size) else fail :out_of_labels

      // A function that repeats itself could keep this loop going forever.
      if not offered.add(label) { fail :repeated_fresh_label(label) }
      if draft.is_free(label) { draft.give(group, label) }
    }
  }
}
