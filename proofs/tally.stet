// What a labeling keeps can be added up by overlaps, instead of member by member.
part of regroup

proof fn overlaps_measure_kept<Label: Key + Copy + Owned, Member: Key + Copy + Owned>(
  before: Labeling<Label, Member>,
  after: Labeling<Label, Member>,
  weight_of: pure fn(Member) -> Int,
  survivors: [Survivor<Member>],
  overlaps: [Overlap],
) {
  require survivors.map(survivor => survivor.member) == before.members_also_in(after)
  require are_placed(survivors, before.partition, after.partition)
  require every survivor in survivors {
    weigh(survivor.member, weight_of) returns _ and survivor.weight == weight_of(survivor.member)
  }

  require are_distinct_overlaps(overlaps), are_totals(overlaps, survivors)
  claim before.weight_kept_by(after, weight_of)
    == weight_in_place(overlaps, before.labels, after.labels)
  claim before.count_kept_by(after) == count_in_place(overlaps, before.labels, after.labels)
  claim before.labels_kept_by(after) == labels_in_place(overlaps, before.labels, after.labels) by {
    overlaps_count_labels(before, after, survivors, overlaps)
  }

  prove every survivor in survivors {
    stays(survivor.from, survivor.to, before.labels, after.labels)
      == (before.label_of(survivor.member) == after.label_of(survivor.member))
  }

  prove before.weight_kept_by(after, weight_of)
    == survivors.sum(
      survivor => if before.label_of(survivor.member) == after.label_of(survivor.member) {
        weight_of(survivor.member)
      } else {
        0
      }
    )

  prove before.count_kept_by(after)
    == survivors.sum(
      survivor => if before.label_of(survivor.member) == after.label_of(survivor.member) {
        1
      } else {
        0
      }
    )

  sum_same(
    survivors,
    survivor => if before.label_of(survivor.member) == after.label_of(survivor.member) {
      weight_of(survivor.member)
    } else {
      0
    },
    survivor => if stays(survivor.from, survivor.to, before.labels, after.labels) {
      survivor.weight
    } else {
      0
    },
  )
  sum_same(
    survivors,
    survivor => if before.label_of(survivor.member) == after.label_of(survivor.member) {
      1
    } else {
      0
    },
    survivor => if stays(survivor.from, survivor.to, before.labels, after.labels) { 1 } else { 0 },
  )
  sum_by_overlaps(
    overlaps,
    survivors,
    before.labels,
    after.labels,
    overlap => overlap.weight,
    survivor => survivor.weight,
  )
  sum_by_overlaps(
    overlaps,
    survivors,
    before.labels,
    after.labels,
    overlap => overlap.count,
    _ => 1,
  )
}

proof fn overlaps_count_labels<Label: Key + Copy + Owned, Member: Key + Copy + Owned>(
  before: Labeling<Label, Member>,
  after: Labeling<Label, Member>,
  survivors: [Survivor<Member>],
  overlaps: [Overlap],
) {
  require survivors.map(survivor => survivor.member) == before.members_also_in(after)
  require are_placed(survivors, before.partition, after.partition)
  require are_distinct_overlaps(overlaps), are_totals(overlaps, survivors)
  claim before.labels_kept_by(after) == labels_in_place(overlaps, before.labels, after.labels)

  prove every label in before.labels {
    before.keeps_a_member(label, after) == any survivor in survivors {
      before.labels.get(survivor.from) == label and after.labels.get(survivor.to) == label
    }
  }

  // A label keeps a member just when one of its overlaps stays.
  prove every label in before.labels {
    before.keeps_a_member(label, after)
      == any overlap in overlaps { overlap.keeps(label, before.labels, after.labels) }
  }

  prove every label in before.labels {
    (if before.keeps_a_member(label, after) { 1 } else { 0 })
      == overlaps.sum(overlap => if overlap.keeps(label, before.labels, after.labels) {
        1
      } else {
        0
      })
  } by {
    one_overlap_keeps(label, overlaps, before.labels, after.labels)
  }

  sum_by_rows_or_columns(
    before.labels,
    overlaps,
    (label, overlap) => if overlap.keeps(label, before.labels, after.labels) { 1 } else { 0 },
    label => if before.keeps_a_member(label, after) { 1 } else { 0 },
    overlap => if stays(overlap.from, overlap.to, before.labels, after.labels) { 1 } else { 0 },
  )
}

proof fn one_overlap_keeps<Label: Key + Copy + Owned>(
  label: Label,
  overlaps: [Overlap],
  old_labels: [Label],
  labels: [Label],
) {
  require are_distinct_overlaps(overlaps), are_distinct(old_labels), are_distinct(labels)
  claim overlaps.sum(overlap => if overlap.keeps(label, old_labels, labels) { 1 } else { 0 })
    == if any overlap in overlaps { overlap.keeps(label, old_labels, labels) } { 1 } else { 0 }
}

spec fn Overlap.keeps<Label: Key + Copy + Owned>(
  self,
  label: Label,
  old_labels: [Label],
  labels: [Label],
) -> Bool {
  old_labels.get(@from) == label and labels.get(@to) == label
}

proof fn sum_by_overlaps<Label: Key + Copy + Owned, Member>(
  overlaps: [Overlap],
  survivors: [Survivor<Member>],
  old_labels: [Label],
  labels: [Label],
  total: fn(Overlap) -> Int,
  amount: fn(Survivor<Member>) -> Int,
) {
  require are_distinct_overlaps(overlaps)
  require every survivor in survivors {
    any overlap in overlaps { overlap.holds(survivor) }
  }

  require every overlap in overlaps {
    total(overlap)
      == survivors.sum(survivor => if overlap.holds(survivor) { amount(survivor) } else { 0 })
  }

  claim overlaps.sum(overlap => if stays(overlap.from, overlap.to, old_labels, labels) {
    total(overlap)
  } else {
    0
  })
    == survivors.sum(survivor => if stays(survivor.from, survivor.to, old_labels, labels) {
      amount(survivor)
    } else {
      0
    })

  sum_by_rows_or_columns(
    overlaps,
    survivors,
    (overlap, survivor) => if overlap.holds(survivor)
        and stays(overlap.from, overlap.to, old_labels, labels) {
      amount(survivor)
    } else {
      0
    },
    overlap => if stays(overlap.from, overlap.to, old_labels, labels) { total(overlap) } else { 0 },
    survivor => if stays(survivor.from, survivor.to, old_labels, labels) {
      amount(survivor)
    } else {
      0
    },
  )
}

proof fn same_groups_same_members<Label: Key + Copy + Owned, Member: Key + Copy + Owned>(
  before: Labeling<Label, Member>,
  one: Labeling<Label, Member>,
  other: Labeling<Label, Member>,
) {
  require one.partition.groups == other.partition.groups
  claim every member: Member {
    one.partition.group_of.get(member) == other.partition.group_of.get(member)
  }

  claim before.members_also_in(one) == before.members_also_in(other)

  filter_same(
    before.partition.group_of.keys(),
    member => one.partition.group_of.has(member),
    member => other.partition.group_of.has(member),
  )
}

proof fn members_among_partition<Label: Key + Copy + Owned, Member: Key + Copy + Owned>(
  before: Labeling<Label, Member>,
  after: Partition<Member>,
) {
  claim before.members_among(after.groups)
    == before.partition.group_of.keys().filter(member => after.group_of.has(member))

  filter_same(
    before.partition.group_of.keys(),
    member => any members in after.groups { members.has(member) },
    member => after.group_of.has(member),
  )
}
