import regroup { Leftovers, Pin, Problem, Regrouping }
import ./helpers { drivers, numbered, one_each, team, teams }

fn unchanged(
  away: [Text] = [],
  leaving: [Text] = [],
  pins: [Pin<Text>] = [],
  leftovers: Leftovers = :retire,
) -> Regrouping<Text, Int> {
  drivers().regroup([[1, 2], [3, 4]], one_each, numbered, pins, leftovers, away, leaving)
}

test "a label that's away rests, and the others make the best of what's left" {
  pool: List<Text> = ["Ann", "Cy", "new0"]
  after = drivers()
    .regroup(
      [[1, 2, 3], [4, 5]],
      member => if member == 3 { 2 } else { 1 },
      n => pool.get(n),
      away: ["Ann"],
    )

  expect after.labeling.labels == ["Bo", "new0"] and after.kept_weight == 2
  expect after.moves.map(move => move.member) == [1, 2, 4]
  expect after.history.retired.is_empty() and after.history.began_resting == ["Ann"]
  expect after.labeling.resting == drivers().resting + [team("Ann", [1, 2])]
}

test "both lists win over unchanged groups, whatever becomes of leftovers" {
  after = unchanged(away: ["Bo"], leaving: ["Ann"], leftovers: each(Leftovers.all))
  expect not after.labeling.labels.has("Ann") and not after.labeling.labels.has("Bo")
  expect after.history.retired == ["Ann"] and after.history.began_resting == ["Bo"]
}

test "a resting label that's away keeps its place and its members" {
  after = unchanged(away: ["Cy"])
  expect after.labeling == drivers() and after.history.began_resting.is_empty()
}

test "resting labels that leave retire after the old groups' labels, longest resting first" {
  after = unchanged(leaving: ["Di", "Bo", "Cy", "Ann"])
  expect after.history.retired == ["Ann", "Bo", "Cy", "Di"] and after.labeling.resting.is_empty()
  expect after.labeling.retired.keys() == ["Eve", "Ann", "Bo", "Cy", "Di"]
}

test "an empty group doesn't keep a label that's away or leaving" {
  before = teams([team("red", []), team("blue", []), team("green", [])])
  after = before.regroup([[], []], one_each, numbered, away: ["red"], leaving: ["blue"]).labeling
  expect after.labels == ["green", "new0"] and after.resting == [team("red", [])]
}

test "a repeat within one list is harmless" {
  expect unchanged(["Ann", "Ann"], ["Di", "Di"]) == unchanged(["Ann"], ["Di"])
}

test "a listed label can't be unknown, pinned, in both lists or retired" {
  expect unchanged(away: ["Zed"]) fails :unknown_label("Zed")
  expect unchanged(leaving: ["Zed"]) fails :unknown_label("Zed")
  expect unchanged(["Ann"], pins: [Pin { label: "Ann", group: 0 }]) fails :pinned_but_absent("Ann")
  expect unchanged([], ["Di"], [Pin { label: "Di", group: 0 }]) fails :pinned_but_absent("Di")
  expect unchanged(away: ["Cy"], leaving: ["Cy"]) fails :away_and_leaving("Cy")
  expect unchanged(away: ["Eve"]) fails :retired_label("Eve")
  expect unchanged(leaving: ["Eve"]) fails :retired_label("Eve")
}

test "a refusal's message names the label" {
  problem = each(
    Problem<Text, Int>.unknown_label("Zed"),
    Problem<Text, Int>.away_and_leaving("Zed"),
    Problem<Text, Int>.pinned_but_absent("Zed"),
    Problem<Text, Int>.duplicate_resting_label("Zed"),
  )

  expect "{problem}".contains("label Zed is")
}
