import json
import regroup { Group, Labeling, Regrouping, Snapshot }

pub fn team(label: Str, take members: List<Int>) -> Group<Text, Int> { Group { label, members } }

pub fn teams(groups: [Group<Text, Int>]) -> Labeling<Text, Int> { Labeling<Text, Int>.new(groups) }

pub fn one_each(_member: Int) -> Int { 1 }

pub fn numbered(n: Int) -> Text? { "new{n}" }

// Ann and Bo have groups. Cy has rested longest, and Di remembers some of the same members.
pub fn drivers() -> Labeling<Text, Int> {
  Labeling<Text, Int>.new([team("Ann", [1, 2]), team("Bo", [3, 4])], retired: ["Eve"], resting: [
    team("Cy", [5, 6, 7, 8, 9]),
    team("Di", [5, 6]),
  ])
}

pub fn with_rest(
  before: Labeling<Text, Int>,
  take groups: List<List<Int>>,
  away: [Text] = [],
  leaving: [Text] = [],
  fresh_label: fn(Int) -> Text? = numbered,
) -> Regrouping<Text, Int> {
  before.regroup(groups, one_each, fresh_label, [], :rest, away, leaving)
}

pub fn no_fresh(_n: Int) -> Text? { none }

pub fn resting_labels(labeling: Labeling<Text, Int>) -> List<Text> {
  labeling.resting.map(group => group.label)
}

// This is written apart from the package's own, so that one slip can't change both.
pub fn in_use_or_resting(labeling: Labeling<Text, Int>) -> List<Text> {
  labeling.labels + resting_labels(labeling)
}

// This is the way that README.md shows.
pub fn restored(text: Str) -> Labeling<Text, Int> {
  Labeling<Text, Int>.restore(regroup.read_json<Snapshot<Text, Int>>(text))
}

pub fn saved_and_restored(labeling: Labeling<Text, Int>) -> Labeling<Text, Int> {
  restored(json.encode(labeling.snapshot()))
}
