import regroup { Group, Labeling }

pub fn team(label: Str, take members: List<Int>) -> Group<Text, Int> { Group { label, members } }

pub fn teams(groups: [Group<Text, Int>]) -> Labeling<Text, Int> { Labeling<Text, Int>.new(groups) }

pub fn one_each(_member: Int) -> Int { 1 }

pub fn numbered(n: Int) -> Text? { "new{n}" }
