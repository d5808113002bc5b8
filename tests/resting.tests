import random
import regroup { Labeling, Leftovers, Move, Pin }
import ./helpers { drivers, numbered, one_each, saved_and_restored, team, teams, with_rest }

test "a resting label goes on resting, and is never taken as a fresh one" {
  leftovers = each(Leftovers.retire, Leftovers.reassign)
  pool: List<Text> = ["Cy", "Di", "Flo"]
  after = drivers().regroup([[1, 2], [3, 4], [5, 6]], one_each, n => pool.get(n), [], leftovers)
  expect after.labeling.labels == ["Ann", "Bo", "Flo"]
  expect after.labeling.resting == drivers().resting and after.history.came_back.is_empty()
}

test "a pin brings a resting label back" {
  pins = [Pin<Text> { label: "Di", group: 1 }]
  after = drivers().regroup([[1, 2], [3, 4]], one_each, numbered, pins, :reassign)
  expect after.labeling.labels == ["Ann", "Di"]
  expect after.history.came_back == ["Di"] and after.history.created.is_empty()
  expect after.history.retired == ["Bo"] and after.labeling.resting == [team("Cy", [5, 6, 7, 8, 9])]
}

test "leftover labels rest, and come back to their members after a save" {
  quiet = with_rest(teams([team("Ann", [1, 2]), team("Bo", [3]), team("Cy", [4, 5])]), [[1, 2, 3]])
  expect quiet.labeling.labels == ["Ann"] and quiet.history.retired.is_empty()
  expect quiet.labeling.resting == [team("Bo", [3]), team("Cy", [4, 5])]
  expect quiet.history.began_resting == ["Bo", "Cy"]

  busy = with_rest(saved_and_restored(quiet.labeling), [[4, 5], [1, 2], [3]])
  expect busy.labeling.labels == ["Cy", "Ann", "Bo"] and busy.kept_weight == 2
  expect busy.moves == [Move { member: 3, from: "Ann", to: "Bo", weight: 1 }]
    and busy.joined == [4, 5]
  expect busy.history.came_back == ["Cy", "Bo"] and busy.history.created.is_empty()
}

test "resting labels get back the most members in all, whatever those weigh" {
  weight = each(1, 100)
  after = drivers().regroup(
    [[1, 2], [3, 4], [5, 6, 7], [8, 9]],
    member => if member == 7 { weight } else { 1 },
    numbered,
    leftovers: :rest,
  )

  expect after.labeling.labels == ["Ann", "Bo", "Di", "Cy"] and after.kept_weight == 4
  expect after.moves.is_empty() and after.joined == [5, 6, 7, 8, 9]
}

test "one member that's kept counts for more than any that are remembered" {
  after = with_rest(drivers(), [[1, 2], [3, 5, 6, 7, 8, 9]]).labeling
  expect after.labels == ["Ann", "Bo"] and after.resting == drivers().resting
}

test "a resting label that remembers a member comes before a leftover one" {
  after = with_rest(drivers(), [[1, 2, 3], [7]]).labeling
  expect after.labels == ["Ann", "Cy"] and after.resting == [team("Di", [5, 6]), team("Bo", [3, 4])]
}

test "strangers get the label that has rested longest" {
  expect with_rest(drivers(), [[1, 2], [3, 4], [10]]).labeling.labels == ["Ann", "Bo", "Cy"]
}

test "leftover labels come before the other resting ones, and fresh ones come last" {
  groups: List<List<Int>> = [[1, 2, 3], [10], [11], [7], [12]]
  after = with_rest(drivers(), groups)
  expect after.labeling.labels == ["Ann", "Bo", "Di", "Cy", "new0"]
  expect after.history.came_back == ["Di", "Cy"] and after.history.created == ["new0"]
  expect after.labeling.resting.is_empty()
  expect drivers().regroup(groups, one_each, _ => none, leftovers: :rest) fails :out_of_labels
}

test "a label that covers for one that's away keeps the group until it's away itself" {
  groups: List<List<Int>> = [[1, 2], [3, 4]]
  covered = with_rest(drivers(), groups, away: ["Ann"])
  expect covered.labeling.labels == ["Cy", "Bo"]
  expect covered.moves
    == [1, 2].map(member => Move<Text, Int> { member, from: "Ann", to: "Cy", weight: 1 })
  expect covered.labeling.resting == [team("Di", [5, 6]), team("Ann", [1, 2])]
  expect with_rest(covered.labeling, groups).labeling.labels == ["Cy", "Bo"]

  back = with_rest(covered.labeling, groups, away: ["Cy"]).labeling
  expect back.labels == ["Ann", "Bo"] and back.resting == [team("Di", [5, 6]), team("Cy", [1, 2])]
}

test "a label that rests again goes last, and only remembers its latest group" {
  start =
    Labeling<Text, Int>.new([team("Ann", [1])], resting: [team("Cy", [5, 6]), team("Di", [7])])
  first = with_rest(start, [[1], [5, 9]]).labeling
  expect first.labels == ["Ann", "Cy"]
  second = with_rest(first, [[1]]).labeling
  expect second.resting == [team("Di", [7]), team("Cy", [5, 9])]
  expect with_rest(second, [[1], [6]]).labeling.labels == ["Ann", "Di"]
}

test "an empty group keeps its label, though a resting one remembers nobody either" {
  before = Labeling<Text, Int>.new([team("Ann", [])], resting: [team("Cy", [])])
  after = with_rest(before, [[1], []])
  expect after.labeling.labels == ["Cy", "Ann"]
  expect after.history.came_back == ["Cy"] and after.history.created.is_empty()
}

test "labels that are leaving retire, even where they could have had a group" {
  after = with_rest(drivers(), [[1, 2], [3, 4], [5, 6]], leaving: ["Di", "Bo"])
  expect after.labeling.labels == ["Ann", "new0", "Cy"] and after.history.retired == ["Bo", "Di"]
}

test "a month of routes takes no more drivers than its busiest day" (seed: u64) {
  var rng = random.new(seed), current = teams([]), most_routes = 0
  for _ in 0..30 {
    var routes = List.filled(17 + rng.below(6), List<Int>())
    for stop in 0..100 { routes[rng.below(routes.size)].push(stop) }
    most_routes = max(most_routes, routes.size)
    current = with_rest(current, routes).labeling
    expect current.labels.size + current.resting.size == most_routes and current.retired.is_empty()
  }
}
