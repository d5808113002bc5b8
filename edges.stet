// Turns overlaps into the edges of a matching, whose rows are the old groups and whose columns are
// the new ones.
part of regroup

// Returns an edge for each overlap whose old label is free and whose new group is open.
fn free_edges<Label: Key + Copy + Owned>(
  draft: Draft<Label>,
  old_labels: [Label],
  overlaps: [Overlap],
) -> List<Edge> {
  proved require can_match(overlaps), are_between(overlaps, old_labels.size, draft.labels.size)
  claim never panics
  claim every edge in result { is_free_edge(edge, draft, old_labels) }
  claim matching.are_distinct_pairs(result) and are_free_edges(result, draft, old_labels, overlaps)
  claim matching.are_in_order(result, old_labels.size, draft.labels.size)
    and result.size <= overlaps.size

  survivor_count = overlaps.sum(overlap => overlap.count)
  var edges = List<Edge>()
  for at, overlap in overlaps {
    invariant matching.are_distinct_pairs(edges) and edges.size <= at
    invariant every edge in edges { is_free_edge(edge, draft, old_labels) }
    invariant matching.are_in_order(edges, old_labels.size, draft.labels.size)
    invariant every edge in edges {
      any done in overlaps[..at] { done.from == edge.row and done.to == edge.column }
    }

    invariant every columns: List<Size?> {
      matching.total_gain(edges, columns)
        == free_gain(draft, old_labels, overlaps[..at], columns, survivor_count + 1)
    }

    invariant every columns: List<Size?> {
      matching.pair_count(edges, columns) == free_pairs(draft, old_labels, overlaps[..at], columns)
    }

    if draft.is_open(overlap.to) and draft.is_free(old_labels[overlap.from]) {
      edges.push(Edge {
        row: overlap.from,
        column: overlap.to,
        gain: gain_of(overlap, survivor_count),
      })
    }
  }

  edges
}

// One unit of weight is worth more than all the members together, so their number only breaks ties.
// Without it, members that weigh nothing could move for no reason.
fn gain_of(overlap: Overlap, survivor_count: Size) -> matching.Gain {
  proved require 0 < overlap.count <= survivor_count <= matching.max_edges
  claim never panics

  i128(overlap.weight) * (survivor_count + 1) + overlap.count
}
