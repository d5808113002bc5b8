import regroup { Labeling, Leftovers, Move, Pin }
import ./helpers { numbered, one_each, team, teams }

fn pin(label: Str, group: Int) -> Pin<Text> { Pin { label, group } }

// With no pins, this is red, blue and new0.
fn labels_with(pins: [Pin<Text>]) -> List<Text> {
  before = Labeling<Text, Int>.new([team("red", [1, 2, 3]), team("blue", [4, 5, 6, 7])], ["gray"])
  before.regroup([[1, 2, 3, 4], [5, 6, 7], [8]], one_each, numbered, pins).labeling.labels
}

test "a pin wins over any overlap, and the other labels make the best of what's left" {
  expect labels_with([]) == ["red", "blue", "new0"]
  expect labels_with([pin("red", 2)]) == ["new0", "blue", "red"]
  expect labels_with([pin("red", 1)]) == ["blue", "red", "new0"]
}

test "a pin can bring in a new label, which then isn't offered as fresh" {
  expect labels_with([pin("new0", 1)]) == ["red", "new0", "new1"]
}

test "a misspelled pin creates a label, and the one that was meant retires or rests" {
  leftovers = each(Leftovers.reassign, Leftovers.rest)
  after = teams([team("Ann", [1, 2]), team("Bo", [3])])
    .regroup([[1, 2], [3]], one_each, numbered, [pin("ann", 0)], leftovers)
  expect after.labeling.labels == ["ann", "Bo"] and after.history.created == ["ann"]
  expect after.moves == [1, 2].map(member => Move { member, from: "Ann", to: "ann", weight: 1 })
  if leftovers is :rest {
    expect after.history.retired.is_empty() and after.labeling.resting == [team("Ann", [1, 2])]
  } else {
    expect after.history.retired == ["Ann"] and after.labeling.resting.is_empty()
  }
}

test "the same pin can be listed twice" {
  expect labels_with([pin("red", 2), pin("red", 2)]) == ["new0", "blue", "red"]
}

test "pins that can't be honored are refused" {
  expect labels_with([pin("red", 3)]) fails :no_such_group(3)
  expect labels_with([pin("red", -1)]) fails :no_such_group(-1)
  expect labels_with([pin("gray", 0)]) fails :retired_label("gray")
  expect labels_with([pin("red", 0), pin("red", 1)]) fails :duplicate_label("red")
  expect labels_with([pin("red", 0), pin("blue", 0)]) fails :group_pinned_twice(0)
}
