// Which label each new group gets from `regroup`, with no pins and nobody absent or resting.
import ./helpers { numbered, one_each, team, teams }

test "labels follow their members" {
  before = teams([team("red", [1, 2, 3]), team("blue", [4, 5, 6])])
  after = before.regroup([[4, 5, 3], [1, 2, 6]], one_each, numbered)
  expect after.labeling.groups() == [team("blue", [4, 5, 3]), team("red", [1, 2, 6])]
  expect after.kept_weight == 4
}

test "a label gives up its largest overlap if that keeps more in place overall" {
  before = teams([team("red", [1, 2, 3, 4, 5]), team("blue", [6, 7])])
  after = before.regroup([[1, 2, 3, 6, 7], [4, 5]], one_each, numbered)
  expect after.labeling.labels == ["blue", "red"] and after.kept_weight == 4
}

test "one heavy member outweighs many light ones" {
  before = teams([team("red", [1, 2, 3, 7])])
  after = before.regroup([[1, 2, 3], [7]], member => member, numbered)
  expect after.labeling.labels == ["new0", "red"] and after.kept_weight == 7
}

test "when weights tie, the most members stay" {
  before = teams([team("red", [6, 1, 2, 3])])
  expect before.regroup([[6], [1, 2, 3]], member => member, numbered).labeling.labels[1] == "red"
  expect before.regroup([[6], [1, 2, 3]], _ => 0, numbered).labeling.labels[1] == "red"
}

test "the largest weights are compared exactly" {
  half = Int.max_value() / 2
  before = teams([team("red", [half, 0, half + 1])])
  after = before.regroup([[half, 0], [half + 1]], member => member, numbered)
  expect after.labeling.labels == ["new0", "red"] and after.kept_weight == half + 1
}

test "a retired label never comes back, even for its old members" {
  first = teams([]).regroup([[1, 2], [3]], one_each, numbered).labeling
  expect first.labels == ["new0", "new1"]
  merged = first.regroup([[1, 2, 3]], one_each, numbered).labeling
  expect merged.labels == ["new0"] and merged.retired.keys() == ["new1"]
  split = merged.regroup([[1, 2], [3]], one_each, numbered).labeling
  expect split.labels == ["new0", "new2"] and split.retired.keys() == ["new1"]
}

test "a label that retires isn't offered as fresh in the same regrouping" {
  after = teams([team("new0", [1])]).regroup([[2]], one_each, numbered).labeling
  expect after.labels == ["new1"] and after.retired.keys() == ["new0"]
}

test "with no new groups, every label retires" {
  after = teams([team("red", [1])]).regroup([], one_each, numbered).labeling
  expect after.labels.is_empty() and after.retired.keys() == ["red"]
}

test "fresh labels can come from a list, and run out" {
  spare: List<Text> = ["red", "blue"]
  before = teams([team("red", [1])])
  expect before.regroup([[2], [1]], one_each, n => spare.get(n)).labeling.labels == ["blue", "red"]
  expect before.regroup([[2], [1], [3]], one_each, n => spare.get(n)) fails :out_of_labels
}

test "a source of labels that repeats itself is refused" {
  expect teams([]).regroup([[1], [2]], one_each, _ => "red") fails :repeated_fresh_label("red")
}

test "new groups can't share a member" {
  expect teams([]).regroup([[1], [1]], one_each, numbered) fails :duplicate_member(1)
}

test "groups that stay empty keep their labels" {
  before = teams([team("red", []), team("blue", [1]), team("green", [])])
  expect before.regroup([[1], [], []], one_each, numbered).labeling.labels
    == ["blue", "red", "green"]
}

test "empty groups keep their labels when there are more or fewer of them" {
  before = teams([team("red", []), team("green", [])])
  expect before.regroup([[1], []], one_each, numbered).labeling.labels == ["new0", "red"]
  expect before.regroup([[], [], []], one_each, numbered).labeling.labels
    == ["red", "green", "new0"]
}

test "leftover labels retire, unless they're to be reassigned" {
  before = teams([team("red", [1, 2]), team("blue", [3]), team("green", [4])])
  groups: List<List<Int>> = [[5], [1, 2, 3, 4]]
  retiring = before.regroup(groups, one_each, numbered).labeling
  expect retiring.labels == ["new0", "red"] and retiring.retired.keys() == ["blue", "green"]
  reassigning = before.regroup(groups, one_each, numbered, leftovers: :reassign).labeling
  expect reassigning.labels == ["blue", "red"] and reassigning.retired.keys() == ["green"]
}

test "an idle owner is reassigned before a fresh one is taken on" {
  before = teams([team("red", [1, 2, 3]), team("blue", [])])
  after = before.regroup([[1, 2], [3], [4]], one_each, numbered, leftovers: :reassign)
  expect after.labeling.labels == ["red", "blue", "new0"]
}

test "reassigning needs no fresh label on a tie, whichever old group comes first" {
  groups = [team("red", [1, 2, 3]), team("blue", [4])]
  for before in [teams(groups), teams(groups.reversed())] {
    after = before.regroup([[1, 2, 4], [3]], one_each, _ => none, leftovers: :reassign)
    expect after.kept_weight == 2 and after.history.retired.is_empty()
  }
}

test "members who join or leave aren't weighed" {
  weights = Map<Int, Int>.of_pairs([(2, 5)])
  after = teams([team("red", [1, 2])]).regroup([[2, 3]], member => weights[member], numbered)
  expect after.kept_weight == 5
}
