import regroup { Leftovers, Pin }
import ./helpers { drivers, numbered, one_each, team }

test "a resting label goes on resting, and is never taken as a fresh one" {
  leftovers = each(Leftovers.retire, Leftovers.reassign)
  pool: List<Text> = ["Cy", "Di", "Flo"]
  after = drivers().regroup([[1, 2], [3, 4], [5, 6]], one_each, n => pool.get(n), [], leftovers)
  expect after.labeling.labels == ["Ann", "Bo", "Flo"]
  expect after.labeling.resting == drivers().resting and after.history.came_back.is_empty()
}

test "a pin brings a resting label back" {
  pins = [Pin<Text> { label: "Di", group: 1 }]
  after = drivers().regroup([[1, 2], [3, 4]], one_each, numbered, pins, :reassign)
  expect after.labeling.labels == ["Ann", "Di"]
  expect after.history.came_back == ["Di"] and after.history.created.is_empty()
  expect after.history.retired == ["Bo"] and after.labeling.resting == [team("Cy", [5, 6, 7, 8, 9])]
}
