import json { Json }
import regroup { Group, Labeling, Snapshot }
import ./helpers { drivers, numbered, one_each, restored, team }

const readme: Str = embed "../README.md"

test "README.md shows the way that the tests restore" {
  expect readme.contains(
    "Labeling<Text, Int>.restore(regroup.read_json<Snapshot<Text, Int>>(text))"
  )
}

test "a snapshot is written as JSON, and restores the same labeling" {
  text = json.encode(drivers().snapshot())
  expect text
    == `{"groups":[{"label":"Ann","members":[1,2]},{"label":"Bo","members":[3,4]}],`
      + `"retired":["Eve"],`
      + `"resting":[{"label":"Cy","members":[5,6,7,8,9]},{"label":"Di","members":[5,6]}]}`
  expect restored(text) == drivers()
}

test "groups and retired labels that were saved alone restore with nobody resting" {
  expect restored(`{"groups":[{"label":"Ann","members":[1]}],"retired":["Eve"]}`)
    == Labeling<Text, Int>.new([team("Ann", [1])], ["Eve"])
}

// Returns what's said of a text that's refused.
fn refusal(text: Str) -> Text {
  _ = restored(text) catch e { return "{e}" }
  "it was restored"
}

test "a misspelled key can't bring a retired label back" {
  expect refusal(`{"groups":[],"retierd":["new0"]}`).contains("retierd")
  start = restored(`{"groups":[],"retired":["new0"]}`)
  expect start.regroup([[1], [2]], one_each, numbered).labeling.labels == ["new1", "new2"]
}

test "a key that a saved value doesn't have is refused by name, at any depth" {
  expect refusal(`{"groups":[],"restng":[{"label":"Di","members":[2]}]}`).contains("restng")
  expect refusal(`{"groups":[{"label":"Ann","members":[1],"retired":["new0"]}]}`)
    .contains("retired")
  expect refusal(`{"groups":[],"resting":[{"label":"Di","members":[],"since":3}]}`)
    .contains("since")
}

test "a stray key is refused by name in any object of a saved value" (number: u16) {
  text = json.encode(drivers().snapshot())
  for at, byte in text.bytes {
    if byte != '}' { continue }
    expect refusal("{text[..at]},\"key{number}\":[]{text[at..]}").contains("key{number}")
  }
}

test "text that's cut short is refused" {
  expect restored(`{"groups":[`) fails json.Error { cause: :not_json, .. }
}

test "a list can be left out, but can't be null" {
  expect refusal(`{"groups":[],"retired":null}`).contains("retired")
}

test "a key can't be repeated, but a retired label can" {
  expect refusal(`{"groups":[],"retired":["new0"],"retired":[]}`).contains("retired")
  expect restored(`{"groups":[],"retired":["new0","new0"]}`).retired.keys() == ["new0"]
}

test "groups alone restore with nobody retired or resting" {
  expect restored(`{"groups":[{"label":"Ann","members":[1]}]}`)
    == Labeling<Text, Int>.new([team("Ann", [1])])
}

test "a snapshot that's made by hand can start with spare labels" {
  start = Labeling<Text, Int>.restore(Snapshot { groups: [], resting: [team("new0", [])] })
  after = start.regroup([[1]], one_each, numbered).labeling
  expect after.labels == ["new1"] and after.resting == [team("new0", [])]
}

test "a snapshot can't have a label both in use and resting" {
  var snapshot = drivers().snapshot()
  snapshot.resting.push(team("Ann", []))
  expect Labeling<Text, Int>.restore(snapshot) fails :duplicate_resting_label("Ann")
}

data Van is Json { plate: Text }
data Stop { street: Text, number: Int }

test "any types can be in a snapshot, and those that have JSON can be written" {
  vans = Labeling<Van, Int>.new([], resting: [Group { label: Van { plate: "A1" }, members: [1] }])
  text = json.encode(vans.snapshot())
  expect Labeling<Van, Int>.restore(regroup.read_json<Snapshot<Van, Int>>(text)) == vans

  stop = Stop { street: "Ash St", number: 1 }
  stops = Labeling<Text, Stop>.new([Group { label: "Ann", members: [stop] }])
  expect Labeling<Text, Stop>.restore(stops.snapshot()) == stops
}

test "a key that a label's own type doesn't have is refused too" {
  text = `{"groups":[],"retired":[{"plate":"A1","color":"red"}]}`
  expect regroup.read_json<Snapshot<Van, Int>>(text) fails json.Error {
    path: "retired[0].color",
    ..,
  }
}

// A label that's none is saved by leaving its key out.
test "whatever is saved is read back" (snapshot: Snapshot<Text?, (i128, List<u8>)>) {
  expect regroup.read_json<Snapshot<Text?, (i128, List<u8>)>>(json.encode(snapshot)) == snapshot
}
