// Gives old labels to the groups where they keep the most in place.
part of regroup

// Matches the old labels and the new groups that the pins left free. Each pair is a label that
// keeps a member, so of the matchings that gain the most, the one with the most pairs is wanted.
fn give_best_matches<Label: Key + Copy + Owned>(
  edit draft: Draft<Label>,
  old_labels: [Label],
  overlaps: [Overlap],
) {
  proved require can_match(overlaps), are_between(overlaps, old_labels.size, draft.labels.size)
  proved require are_distinct(old_labels)
  claim never panics
  claim draft.only_adds(old draft, old_labels)
  claim every rival: List<Label> {
    every labels: List<Label> {
      if (old draft).leads_to(rival) and draft.leads_to(labels) {
        keeps_no_more(overlaps, old_labels, rival, labels)
      }
    }
  }

  claim every same: List<Label> {
    if (old draft).leads_to(same) and all_stay(overlaps, old_labels, same) {
      every overlap in overlaps { draft.labels[overlap.to] == old_labels[overlap.from] }
    }
  }

  spec pinned = draft
  edges = free_edges(draft, old_labels, overlaps)
  columns = matching.best_matching(old_labels.size, draft.labels.size, edges)
  draft.give_matched(old_labels, columns)
  prove every rival: List<Label> {
    every labels: List<Label> {
      if pinned.leads_to(rival) and draft.leads_to(labels) {
        keeps_no_more(overlaps, old_labels, rival, labels)
      }
    }
  } by {
    best_matching_keeps_most(pinned, old_labels, overlaps, edges, columns, rival, labels)
  }

  prove every same: List<Label> {
    if pinned.leads_to(same) and all_stay(overlaps, old_labels, same) {
      every overlap in overlaps { draft.labels[overlap.to] == old_labels[overlap.from] }
    }
  } by {
    best_matching_keeps_all(pinned, old_labels, overlaps, edges, columns, same)
  }
}
