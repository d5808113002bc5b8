// What `Labeling.new` makes, and what it refuses.
import json { Json }
import regroup { Group, Labeling, Problem }
import ./helpers { team }

test "a labeling finds each member's label" {
  teams = Labeling<Text, Int>.new([team("red", [1, 2]), team("blue", [3]), team("green", [])])
  expect teams.labels == ["red", "blue", "green"]
  expect teams.label_of(2) == "red" and teams.label_of(3) == "blue" and teams.label_of(4) is none
}

test "a labeling gives back what it was made from" {
  groups = [team("red", [2, 1]), team("blue", [3])]
  teams = Labeling<Text, Int>.new(groups, ["gray", "pink"])
  expect teams.groups() == groups and teams.retired.keys() == ["gray", "pink"]
}

test "a member can only be listed once" {
  expect Labeling<Text, Int>.new([team("red", [1]), team("blue", [2, 1])]) fails :duplicate_member(
    1
  )
  expect Labeling<Text, Int>.new([team("red", [1, 1])]) fails :duplicate_member(1)
}

test "a label can't be shared or retired" {
  expect Labeling<Text, Int>.new([team("red", [1]), team("red", [2])]) fails :duplicate_label("red")
  expect Labeling<Text, Int>.new([team("red", [1])], ["red"]) fails :retired_label("red")
}

data Saved { groups: List<Group<Text, Int>>, retired: List<Text> }
Saved is Json

// Before there were snapshots, programs saved a record of their own and read it with `json.decode`.
// That still has to work, so this doesn't follow README.md. snapshot.tests does.
test "a labeling that's saved in a program's own record is restored as the same one" {
  teams = Labeling<Text, Int>.new([team("red", [2, 1]), team("blue", [])], ["gray"])
  text = json.encode(Saved { groups: teams.groups(), retired: teams.retired.keys() })
  saved = json.decode<Saved>(text)
  expect Labeling<Text, Int>.new(saved.groups, saved.retired) == teams
  expect Labeling<Text, Int>.new(saved.groups) != teams
}

test "a problem says what's wrong" {
  expect "{Problem<Text, Int>.duplicate_member(7)}" == "member 7 is listed twice"
}

test "two resting labels may remember the same member, and a group may have it too" {
  resting = [team("gray", [2, 1]), team("pink", [1]), team("teal", [])]
  teams = Labeling<Text, Int>.new([team("red", [1])], [], resting)
  expect teams.resting == resting and teams.label_of(1) == "red" and teams.label_of(2) is none
  expect Labeling<Text, Int>.new(teams.groups(), [], resting.reversed()) != teams
}

fn with_resting(resting: [Group<Text, Int>]) -> Labeling<Text, Int> {
  Labeling<Text, Int>.new([team("red", [1])], ["gray"], resting)
}

test "a resting label can't be in use, retired or listed twice, or remember a member twice" {
  expect with_resting([team("red", [])]) fails :duplicate_resting_label("red")
  expect with_resting([team("pink", [2]), team("pink", [3])]) fails :duplicate_resting_label("pink")
  expect with_resting([team("gray", [])]) fails :retired_label("gray")
  expect with_resting([team("pink", [2, 3, 2])]) fails :duplicate_member(2)
}
