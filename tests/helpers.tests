import regroup { Group, Labeling }

pub fn team(label: Str, take members: List<Int>) -> Group<Text, Int> { Group { label, members } }

pub fn teams(groups: [Group<Text, Int>]) -> Labeling<Text, Int> { Labeling<Text, Int>.new(groups) }

pub fn one_each(_member: Int) -> Int { 1 }

pub fn numbered(n: Int) -> Text? { "new{n}" }

// Ann and Bo have groups. Cy has rested longest, and Di remembers some of the same members.
pub fn drivers() -> Labeling<Text, Int> {
  Labeling<Text, Int>.new([team("Ann", [1, 2]), team("Bo", [3, 4])], retired: ["Eve"], resting: [
    team("Cy", [5, 6, 7, 8, 9]),
    team("Di", [5, 6]),
  ])
}
