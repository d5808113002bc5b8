// The best matching of what the pins leave free gives the best labeling.
part of regroup

proof fn best_matching_keeps_most<Label: Key + Copy + Owned>(
  pinned: Draft<Label>,
  old_labels: [Label],
  overlaps: [Overlap],
  edges: [Edge],
  columns: [Size?],
  rival: [Label],
  labels: [Label],
) {
  require are_distinct(old_labels)
  require are_between(overlaps, old_labels.size, pinned.labels.size)
  require are_free_edges(edges, pinned, old_labels, overlaps), matching.is_best(edges, columns)
  require pinned.leads_to(rival), pinned.leads_to(labels)
  require columns.size == old_labels.size, columns.size <= 1 << 48
  require every from, found in columns {
    if found is some(to) { stays(from, to, old_labels, labels) }
  }

  claim keeps_no_more(overlaps, old_labels, rival, labels)

  scale = overlaps.sum(overlap => overlap.count) + 1
  rival_columns = columns_of(old_labels, rival)

  // The rival is a matching too, so it gains no more from the overlaps that are free.
  no_matching_gains_more(pinned, old_labels, overlaps, edges, columns, rival_columns, scale)

  // Both labelings honor the pins, so they agree on each overlap that isn't free.
  prove every overlap in overlaps {
    overlap.is_free_in(pinned, old_labels)
      or stays(overlap.from, overlap.to, old_labels, rival)
        == stays(overlap.from, overlap.to, old_labels, labels)
  }

  gain_follows_free_gain(pinned, old_labels, overlaps, rival_columns, columns, rival, labels, scale)
  gain_is_weight_then_count(overlaps, old_labels, rival, scale)
  gain_is_weight_then_count(overlaps, old_labels, labels, scale)
}

proof fn no_matching_gains_more<Label: Key + Copy + Owned>(
  pinned: Draft<Label>,
  old_labels: [Label],
  overlaps: [Overlap],
  edges: [Edge],
  columns: [Size?],
  other: [Size?],
  scale: Int,
) {
  require are_free_edges(edges, pinned, old_labels, overlaps), matching.is_best(edges, columns)
  require matching.is_matching(other), other.size == columns.size, columns.size <= 1 << 48
  require scale == overlaps.sum(overlap => overlap.count) + 1
  claim free_gain(pinned, old_labels, overlaps, other, scale)
    <= free_gain(pinned, old_labels, overlaps, columns, scale)
  claim free_gain(pinned, old_labels, overlaps, other, scale)
      < free_gain(pinned, old_labels, overlaps, columns, scale)
    or free_pairs(pinned, old_labels, overlaps, other)
      <= free_pairs(pinned, old_labels, overlaps, columns)

  // The search compares matchings by their edges, which gain what the free overlaps do.
  prove matching.is_no_better(edges, other, columns)
    and matching.total_gain(edges, other) == free_gain(pinned, old_labels, overlaps, other, scale)
    and matching.total_gain(edges, columns)
      == free_gain(pinned, old_labels, overlaps, columns, scale)
}

// A labeling as a matching: the new group that has each old label.
spec fn columns_of<Label: Key + Copy + Owned>(old_labels: [Label], labels: [Label]) -> List<Size?> {
  opaque

  require are_distinct(old_labels), are_distinct(labels), labels.size <= 1 << 48
  claim result.size == old_labels.size and matching.is_matching(result)
  claim every from in 0..old_labels.size {
    every to in 0..labels.size { (result[from] == to) == (old_labels[from] == labels[to]) }
  }

  old_labels.map(label => Size.of(try labels.find(label)))
}

spec fn gain_in_place<Label: Key + Copy + Owned>(
  overlaps: [Overlap],
  old_labels: [Label],
  labels: [Label],
  scale: Int,
) -> Int {
  overlaps.sum(overlap => if stays(overlap.from, overlap.to, old_labels, labels) {
    overlap.gain(scale)
  } else {
    0
  })
}

proof fn gain_follows_free_gain<Label: Key + Copy + Owned>(
  pinned: Draft<Label>,
  old_labels: [Label],
  overlaps: [Overlap],
  rival_columns: [Size?],
  columns: [Size?],
  rival: [Label],
  labels: [Label],
  scale: Int,
) {
  require scale > 0
  require every overlap in overlaps {
    if overlap.is_free_in(pinned, old_labels) {
      overlap.is_matched_by(rival_columns) == stays(overlap.from, overlap.to, old_labels, rival)
        and if overlap.is_matched_by(columns) {
          stays(overlap.from, overlap.to, old_labels, labels)
        }
    } else {
      stays(overlap.from, overlap.to, old_labels, rival)
        == stays(overlap.from, overlap.to, old_labels, labels)
    }
  }

  claim gain_in_place(overlaps, old_labels, rival, scale)
      - free_gain(pinned, old_labels, overlaps, rival_columns, scale)
    <= gain_in_place(overlaps, old_labels, labels, scale)
      - free_gain(pinned, old_labels, overlaps, columns, scale)
  claim labels_in_place(overlaps, old_labels, rival)
      - free_pairs(pinned, old_labels, overlaps, rival_columns)
    <= labels_in_place(overlaps, old_labels, labels)
      - free_pairs(pinned, old_labels, overlaps, columns)
  decreases overlaps.size

  if not overlaps.is_empty() {
    gain_follows_free_gain(
      pinned,
      old_labels,
      overlaps[..overlaps.size - 1],
      rival_columns,
      columns,
      rival,
      labels,
      scale,
    )
  }
}

proof fn gain_is_weight_then_count<Label: Key + Copy + Owned>(
  overlaps: [Overlap],
  old_labels: [Label],
  labels: [Label],
  scale: Int,
) {
  claim gain_in_place(overlaps, old_labels, labels, scale)
    == weight_in_place(overlaps, old_labels, labels) * scale
      + count_in_place(overlaps, old_labels, labels)
  claim 0 <= count_in_place(overlaps, old_labels, labels) <= overlaps.sum(overlap => overlap.count)
}

spec fn are_free_edges<Label: Key + Copy + Owned>(
  edges: [Edge],
  draft: Draft<Label>,
  old_labels: [Label],
  overlaps: [Overlap],
) -> Bool {
  every columns: List<Size?> {
    matching.total_gain(edges, columns) == free_gain(
      draft,
      old_labels,
      overlaps,
      columns,
      overlaps.sum(overlap => overlap.count) + 1,
    ) and matching.pair_count(edges, columns) == free_pairs(draft, old_labels, overlaps, columns)
  }
}

spec fn is_free_edge<Label: Key + Copy + Owned>(
  edge: Edge,
  draft: Draft<Label>,
  old_labels: [Label],
) -> Bool {
  draft.labels.get(edge.column) is some(none)
    and old_labels.get(edge.row) is some(label)
    and not draft.has_used(label)
}

spec fn free_gain<Label: Key + Copy + Owned>(
  draft: Draft<Label>,
  old_labels: [Label],
  overlaps: [Overlap],
  columns: [Size?],
  scale: Int,
) -> Int {
  overlaps.sum(
    overlap => if overlap.is_free_in(draft, old_labels) and overlap.is_matched_by(columns) {
      overlap.gain(scale)
    } else {
      0
    }
  )
}

spec fn free_pairs<Label: Key + Copy + Owned>(
  draft: Draft<Label>,
  old_labels: [Label],
  overlaps: [Overlap],
  columns: [Size?],
) -> Int {
  overlaps.sum(
    overlap => if overlap.is_free_in(draft, old_labels) and overlap.is_matched_by(columns) {
      1
    } else {
      0
    }
  )
}

spec fn Overlap.is_free_in<Label: Key + Copy + Owned>(
  self,
  draft: Draft<Label>,
  old_labels: [Label],
) -> Bool {
  @from < old_labels.size
    and @to < draft.labels.size
    and draft.labels[@to] is none
    and not draft.labels.has(old_labels[@from])
    and not draft.absent.has(old_labels[@from])
}

spec fn Overlap.is_matched_by(self, columns: [Size?]) -> Bool {
  @from < columns.size and columns[@from] == @to
}

spec fn Overlap.gain(self, scale: Int) -> Int { @weight * scale + @count }

spec fn are_between(overlaps: [Overlap], old_count: Int, new_count: Int) -> Bool {
  every overlap in overlaps { overlap.from < old_count and overlap.to < new_count }
}

// Whether a rival does no better than these labels on weight, then members, then labels kept.
spec fn keeps_no_more<Label: Key + Copy + Owned>(
  overlaps: [Overlap],
  old_labels: [Label],
  rival: [Label],
  labels: [Label],
) -> Bool {
  rival_weight = weight_in_place(overlaps, old_labels, rival)
  weight = weight_in_place(overlaps, old_labels, labels)
  rival_count = count_in_place(overlaps, old_labels, rival)
  count = count_in_place(overlaps, old_labels, labels)
  if rival_weight != weight { return rival_weight < weight }
  if rival_count != count { return rival_count < count }
  labels_in_place(overlaps, old_labels, rival) <= labels_in_place(overlaps, old_labels, labels)
}
