import regroup { History, Merge, Share, Split }
import ./helpers { numbered, one_each, team, teams }

fn share(label: Str, member_count: Int, weight: Int) -> Share<Text> {
  Share { label, member_count, weight }
}

test "the history has each split, merge, retirement and new label" {
  before = teams([team("red", [1, 2, 4]), team("blue", [5]), team("green", [6, 7])])
  expect before.regroup([[5, 6, 7], [1], [2, 4]], member => member, numbered).history == History {
    splits: [Split { label: "red", into: [share("red", 2, 6), share("new0", 1, 1)] }],
    merges: [Merge { label: "green", from: [share("green", 2, 13), share("blue", 1, 5)] }],
    retired: ["blue"],
    created: ["new0"],
  }
}

test "members who join or leave don't make a split or a merge" {
  history = teams([team("red", [1, 2])]).regroup([[2, 3]], one_each, numbered).history
  expect history == History { splits: [], merges: [], retired: [], created: [] }
}

test "the history only has the labels that retired this time" {
  second = teams([team("red", [1])]).regroup([[2]], one_each, numbered)
  third = second.labeling.regroup([[3]], one_each, numbered)
  expect third.history.retired == ["new0"] and third.labeling.retired.keys() == ["red", "new0"]
}

test "of two shares that weigh the same, the one with more members comes first" {
  after = teams([team("red", [1, 2, 3])])
    .regroup([[1], [2, 3]], member => if member == 1 { 2 } else { 1 }, numbered)
  expect after.labeling.labels == ["new0", "red"] and after.kept_weight == 2
  expect after.history.splits
    == [Split { label: "red", into: [share("red", 2, 2), share("new0", 1, 2)] }]
}
