import regroup { Labeling, Pin }
import ./helpers { numbered, one_each, team }

fn pin(label: Str, group: Int) -> Pin<Text> { Pin { label, group } }

// With no pins, this is red, blue and new0.
fn labels_with(pins: [Pin<Text>]) -> List<Text> {
  before = Labeling<Text, Int>.new([team("red", [1, 2, 3]), team("blue", [4, 5, 6, 7])], ["gray"])
  before.regroup([[1, 2, 3, 4], [5, 6, 7], [8]], one_each, numbered, pins).labeling.labels
}

test "a pin wins over any overlap, and the other labels make the best of what's left" {
  expect labels_with([]) == ["red", "blue", "new0"]
  expect labels_with([pin("red", 2)]) == ["new0", "blue", "red"]
  expect labels_with([pin("red", 1)]) == ["blue", "red", "new0"]
}

test "a pin can bring in a new label, which then isn't offered as fresh" {
  expect labels_with([pin("new0", 1)]) == ["red", "new0", "new1"]
}

test "the same pin can be listed twice" {
  expect labels_with([pin("red", 2), pin("red", 2)]) == ["new0", "blue", "red"]
}

test "pins that can't be honored are refused" {
  expect labels_with([pin("red", 3)]) fails :no_such_group(3)
  expect labels_with([pin("red", -1)]) fails :no_such_group(-1)
  expect labels_with([pin("gray", 0)]) fails :retired_label("gray")
  expect labels_with([pin("red", 0), pin("red", 1)]) fails :duplicate_label("red")
  expect labels_with([pin("red", 0), pin("blue", 0)]) fails :group_pinned_twice(0)
}
