import regroup { Move }
import ./helpers { numbered, team, teams }

test "only a member whose label changes moves" {
  before = teams([team("red", [1, 2, 3, 9]), team("blue", [4, 5, 6])])
  after = before.regroup([[6, 5, 1], [7, 3, 2], [4, 8]], member => 10 * member, numbered)
  expect after.moves == [
    Move { member: 1, from: "red", to: "blue", weight: 10 },
    Move { member: 4, from: "blue", to: "new0", weight: 40 },
  ]

  expect after.joined == [7, 8] and after.left == [9]
}

test "nobody moves when the groups are only reordered, even if they weigh nothing" {
  before = teams([team("red", [1, 2]), team("blue", []), team("green", [3])])
  after = before.regroup([[3], [2, 1], []], _ => 0, _ => none)
  expect after.labeling.labels == ["green", "red", "blue"] and after.moves.is_empty()
}
