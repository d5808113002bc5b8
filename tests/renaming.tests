import regroup { Labeling, Leftovers, Pin, Problem, Renaming }
import ./helpers {
  no_fresh, numbered, one_each, resting_labels, saved_and_restored, team, with_rest,
}

fn start() -> Labeling<Text, Int> {
  Labeling<Text, Int>.new([team("Ann", [1, 2]), team("new0", [3, 4])], resting: [
    team("Cy", [5, 6]),
    team("Di", [7]),
  ])
}

fn renamed(pairs: [(Text, Text)], before: Labeling<Text, Int> = start()) -> Labeling<Text, Int> {
  before.rename(pairs.map(((from, to)) => Renaming { from, to }))
}

test "a renamed label keeps its group, and the first labeling is unchanged" {
  before = start()
  after = before.rename([Renaming { from: "new0", to: "Bo" }])
  expect after.groups() == [team("Ann", [1, 2]), team("Bo", [3, 4])] and after.label_of(3) == "Bo"
  expect before.label_of(3) == "new0" and before == start()
}

test "later regroupings report the new name" {
  before = renamed([("new0", "Bo")])
  same = with_rest(before, [[3, 4], [1, 2]], fresh_label: no_fresh)
  expect same.labeling.labels == ["Bo", "Ann"]
  expect same.moves.is_empty() and same.history.created.is_empty()

  changed = with_rest(before, [[1, 2, 3], [4]], fresh_label: no_fresh)
  expect changed.labeling.labels == ["Ann", "Bo"] and changed.kept_weight == 3
  expect changed.moves.map(move => (move.member, move.from, move.to)) == [(3, "Bo", "Ann")]
}

test "a resting label that's renamed keeps its members and its place" {
  before = renamed([("Cy", "Cyrus")])
  expect before.resting == [team("Cyrus", [5, 6]), team("Di", [7])]

  after = with_rest(before, [[1, 2], [3, 4], [9]], fresh_label: no_fresh)
  expect after.labeling.labels == ["Ann", "new0", "Cyrus"]
  expect after.history.came_back == ["Cyrus"] and after.history.created.is_empty()
}

test "the new name is saved, and can be away" {
  restored = saved_and_restored(renamed([("Ann", "Anna")]))
  after = with_rest(restored, [[1, 2], [3, 4]], away: ["Anna"], fresh_label: no_fresh)
  expect after.labeling.labels == ["Cy", "new0"]
  expect after.moves.map(move => (move.member, move.from, move.to))
    == [(1, "Anna", "Cy"), (2, "Anna", "Cy")]
  expect resting_labels(after.labeling) == ["Di", "Anna"]
}

test "the new name can be pinned or leaving, and the old one can't" {
  before = renamed([("Cy", "Cyrus"), ("Ann", "Anna")])
  pins = [Pin<Text> { label: "Cyrus", group: 0 }]
  history = before.regroup([[1]], one_each, numbered, pins, :rest, leaving: ["Anna"]).history
  expect history.came_back == ["Cyrus"] and history.retired == ["Anna"]
  expect before.regroup([[1]], one_each, numbered, [
    Pin { label: "Cy", group: 0 },
  ]) fails :retired_label("Cy")
  expect with_rest(before, [[1]], away: ["Ann"], fresh_label: no_fresh) fails :retired_label("Ann")
}

test "two labels can swap names, in either order" {
  swap: List<(Text, Text)> = [("Ann", "Di"), ("Di", "Ann")]
  after = renamed(each(swap, swap.reversed()))
  expect after.groups() == [team("Di", [1, 2]), team("new0", [3, 4])]
  expect after.resting == [team("Cy", [5, 6]), team("Ann", [7])] and after.retired.is_empty()
}

test "an empty list, a label's own name and a repeat change nothing" {
  expect renamed([]) == start() and renamed([("Ann", "Ann")]) == start()
  expect renamed([("new0", "Bo"), ("new0", "Bo")]) == renamed([("new0", "Bo")])
}

test "a renamed label has to be in use or resting, and get one name" {
  expect renamed([("new0", "Bo"), ("Zed", "Eve")]) fails :unknown_label("Zed")
  expect renamed([("Zed", "Zed")]) fails :unknown_label("Zed")
  expect renamed([("new0", "Bo"), ("Bo", "Bob")]) fails :unknown_label("Bo")
  expect renamed([("Ann", "Annie")], renamed([("Ann", "Anna")])) fails :retired_label("Ann")
  expect renamed([("Ann", "Anna"), ("Ann", "Annie")]) fails :two_new_names("Ann")
  expect renamed([("Ann", "Ann"), ("Ann", "Annie")]) fails :two_new_names("Ann")
  expect renamed([("Ann", "Cy"), ("Zed", "Eve")]) fails :unknown_label("Zed")
}

test "no two labels can end up with one name, whether they're in use or resting" {
  (one, other) = each(("Ann", "new0"), ("Ann", "Cy"), ("Cy", "Ann"), ("Cy", "Di"))
  expect renamed([(one, other)]) fails :name_taken(name) and name == other
  expect renamed([(one, "Bo"), (other, "Bo")]) fails :name_taken("Bo")
}

test "a label can't take a retired name, even one that it had" {
  before = Labeling<Text, Int>.new(start().groups(), ["Eve"], start().resting)
  expect renamed([(each("Ann", "Cy"), "Eve")], before) fails :retired_label("Eve")
  expect renamed([("Anna", "Ann")], renamed([("Ann", "Anna")])) fails :retired_label("Ann")
}

test "the old names that no label has retire, in an order that the list doesn't decide" {
  pairs: List<(Text, Text)> = [("Di", "Dee"), ("new0", "Cy"), ("Cy", "Cyrus"), ("Ann", "Anna")]
  expect renamed(each(pairs, pairs.reversed())).retired.keys() == ["Ann", "new0", "Di"]
}

test "an old name is never taken as a fresh one" {
  after = renamed([("new0", "Bo")]).regroup([[1, 2], [3, 4], [9]], one_each, numbered)
  expect after.labeling.labels == ["Ann", "Bo", "new1"]
}

test "an old name stays retired after a save, and isn't in a later history" {
  before = Labeling<Text, Int>.new([team("new0", [1])])
  restored = saved_and_restored(renamed([("new0", "new1")], before))
  after = restored.regroup([[1]], one_each, numbered, leaving: ["new1"])
  expect after.labeling.labels == ["new2"]
  expect after.moves.map(move => (move.member, move.from, move.to)) == [(1, "new1", "new2")]
  expect after.labeling.retired.keys() == ["new0", "new1"] and after.history.retired == ["new1"]
}

test "renamed labels stay on unchanged groups, even empty ones" {
  before = Labeling<Text, Int>.new([team("a", []), team("b", [1]), team("c", [])], resting: [
    team("d", [1]),
  ])

  after = renamed([("a", "c"), ("c", "a"), ("b", "d"), ("d", "b")], before)
    .regroup([[], [1], []], _ => 0, _ => none, [], each(Leftovers.all))
  expect after.labeling.labels == ["c", "d", "a"] and after.moves.is_empty()
}

test "a refused renaming's message names the label" {
  expect "{Problem<Text, Int>.two_new_names("Ann")}" == "label Ann is given two different names"
  expect "{Problem<Text, Int>.name_taken("Bo")}" == "two labels would both be named Bo"
}
