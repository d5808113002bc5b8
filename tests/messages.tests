// What a caller is told when a regrouping is refused.
import regroup { Pin }
import ./helpers { team, teams }

// Ann has [1], and the new groups are [1] and [2].
fn refusal(pins: [Pin<Text>] = [], weight: Int = 1, fresh_labels: [Text] = ["new0"]) -> Text {
  before = teams([team("Ann", [1])])
  _ = before.regroup([[1], [2]], _ => weight, n => fresh_labels.get(n), pins) catch problem {
    return "{problem}"
  }

  "it was accepted"
}

test "a bad pin's message names the group" {
  expect refusal([Pin { label: "Ann", group: 2 }])
    == "a label is pinned to group 2, which doesn't exist"
  expect refusal([Pin { label: "Ann", group: 0 }, Pin { label: "Bo", group: 0 }])
    == "two labels are pinned to group 0"
}

test "a negative weight's message names the member" {
  expect refusal(weight: -1) == "member 1 has a negative weight"
}

test "a message says whether the fresh labels ran out or repeated" {
  expect refusal(fresh_labels: []) == "a group needs a fresh label, and there are no more"
  expect refusal(fresh_labels: ["Ann", "Ann"]) == "fresh label Ann was offered twice"
}
