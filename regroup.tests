fn measured(take before: List<List<Int>>, take after: List<List<Int>>) -> List<Overlap> {
  old_groups = partition_of<Text, Int>(before)
  new_groups = partition_of<Text, Int>(after)
  overlaps_of(survivors_of<Text, Int>(old_groups, new_groups, member => member))
}

test "overlaps add up the members that are in both groupings" {
  expect measured([[1, 2, 3], [4, 5], [6]], [[4, 2, 7], [3, 1]]) == [
    Overlap { from: 0, to: 1, count: 2, weight: 4 },
    Overlap { from: 0, to: 0, count: 1, weight: 2 },
    Overlap { from: 1, to: 0, count: 1, weight: 4 },
  ]
}

test "a weight can't be negative, and the total has to fit in an Int" {
  most = Int.max_value()
  expect measured([[0, -1]], [[0, -1]]) fails :negative_weight(-1)
  expect measured([[most], [1]], [[most], [1]]) fails :too_heavy
  expect measured([[most - 1, 1]], [[most - 1, 1]])[0].weight == most
}
