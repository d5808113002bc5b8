// Of the labelings that keep as much weight and as many members in place, the best leaves the most
// labels with a member of their own.
import regroup { Labeling, Move, Pin, Regrouping }
import ./helpers { numbered, one_each, team, teams }

// Labeling these as red and a fresh one keeps 1 and 2 in place. Blue and red keeps 3 and 4.
const tied: List<List<Int>> = [[1, 2, 4], [3]]

// A test that calls this runs once for each order of the old groups.
fn red_and_blue(take red: List<Int> = [1, 2, 3]) -> Labeling<Text, Int> {
  groups = [team("red", red), team("blue", [4])]
  teams(if each(false, true) { groups.reversed() } else { copy groups[..] })
}

fn movers(after: Regrouping<Text, Int>) -> List<Int> {
  after.moves.map(move => move.member).sorted()
}

fn has_the_same_labels(after: Regrouping<Text, Int>) -> Bool {
  after.history.retired.is_empty() and after.history.created.is_empty()
}

test "a label doesn't retire over a tie, whether or not there are fresh ones" {
  spare_count = each(0, 9)
  after =
    red_and_blue().regroup(tied, one_each, n => if n < spare_count { numbered(n) } else { none })
  expect after.labeling.labels == ["blue", "red"] and after.kept_weight == 2
  expect after.moves == [1, 2].map(member => Move { member, from: "red", to: "blue", weight: 1 })
  expect has_the_same_labels(after)
}

test "a chain of labels each move along so that none retires" {
  groups = [team("red", [1, 2, 3, 4]), team("blue", [5, 6, 7]), team("green", [8])]
  order = each([0, 1, 2], [0, 2, 1], [1, 0, 2], [1, 2, 0], [2, 0, 1], [2, 1, 0])
  before = teams(order.map(at => groups[at]))
  after = before.regroup([[1, 2, 8], [3, 4, 5, 6], [7]], one_each, numbered)
  expect after.labeling.labels == ["green", "red", "blue"] and after.kept_weight == 4
  expect movers(after) == [1, 2, 5, 6] and has_the_same_labels(after)
}

test "keeping a label never costs any weight" {
  before = red_and_blue()
  weights = [0, 2, 1, 1, 1]
  after = before.regroup(tied, member => weights[member], numbered)
  expect after.labeling.labels == ["red", "new0"] and after.kept_weight == 3
  expect after.history.retired == ["blue"]
  expect before.regroup(tied, member => weights[member], _ => none) fails :out_of_labels
}

test "keeping a label never costs a member, even one that weighs nothing" {
  before = red_and_blue(red: [1, 2, 3, 5])
  after = before.regroup([[1, 2, 4, 5], [3]], member => if member == 5 { 0 } else { 1 }, numbered)
  expect after.labeling.labels == ["red", "new0"] and after.kept_weight == 2
  expect after.history.retired == ["blue"]
}

test "a member that weighs nothing is enough to keep a label" {
  after = red_and_blue().regroup(tied, _ => 0, numbered)
  expect after.labeling.labels == ["blue", "red"] and after.kept_weight == 0
  expect movers(after) == [1, 2]
}

test "an owner isn't sent to strangers over a tie" {
  after = red_and_blue().regroup([[5], [1, 2, 4], [3]], one_each, numbered, leftovers: :reassign)
  expect after.labeling.labels == ["new0", "blue", "red"]
  expect after.joined == [5] and movers(after) == [1, 2] and after.history.retired.is_empty()
}

test "a pin wins even if a label then retires" {
  after = red_and_blue().regroup(tied, one_each, numbered, [Pin { label: "red", group: 0 }])
  expect after.labeling.labels == ["red", "new0"]
  expect movers(after) == [3, 4] and after.history.retired == ["blue"]
}

test "the largest weights only tie when they're exactly equal" {
  before = red_and_blue()
  weight = 2305843009213693951
  even = before.regroup(tied, _ => weight, numbered)
  expect even.labeling.labels == ["blue", "red"] and even.kept_weight == 4611686018427387902
  uneven = before.regroup(tied, member => if member == 1 { weight + 1 } else { weight }, numbered)
  expect uneven.labeling.labels == ["red", "new0"] and uneven.kept_weight == 4611686018427387903
}
