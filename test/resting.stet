// Brings 50,000 labels back among a million members, checks the answers and prints the times.
import random
import regroup { Group, Labeling, Regrouping }
import ./helpers/shapes { labeled, members_from, million, million_in }
import ./helpers/timing { timed, timed_within }

const member_count = million
const label_count = 50_000
const group_size = member_count / label_count

// The slowest call takes about 2 s, or minutes if its time grows with the square.
const time_limit = 20s

// There are no fresh labels, so each group has to get one that's in use or resting.
fn with_rest(
  name: Str,
  before: Labeling<Int, Int>,
  groups: List<List<Int>>,
) -> Regrouping<Int, Int> {
  (result, time) = timed_within(
    time_limit,
    name,
    () => before.regroup(groups, _ => 1, _ => none, leftovers: :rest),
  )
  Console.print("{name}: {time.ms()} ms")
  result
}

// Returns how many members are with a label that remembers them.
fn brought_back(name: Str, resting: [Group<Int, Int>], groups: List<List<Int>>) -> Int {
  after = with_rest("{name}, coming back", Labeling<Int, Int>.new([], [], resting), groups)
  if after.history.came_back.size != label_count { panic("{name}: a label didn't come back") }
  resting.sum(
    group => group.members.count(member => after.labeling.label_of(member) == group.label)
  )
}

// Labels that rested get back as many members as they would have kept.
fn try_against_regrouping(name: Str, before: Labeling<Int, Int>, groups: List<List<Int>>) {
  rested = before.regroup([], _ => 1, _ => none, leftovers: :rest).labeling
  if brought_back(name, rested.resting, groups) != with_rest(name, before, groups).kept_weight {
    panic("{name}: the most members should get their label back")
  }
}

// Each run of this many labels remembers the same members, who are in as many different groups.
fn try_shared_memories(sharers: Size) {
  resting = List.filled_by(label_count, label => Group {
    label,
    members: List.filled_by(group_size, at => label / sharers * group_size + at),
  })

  name = "{sharers} labels remember each member"
  if brought_back(name, resting, million_in(label_count, member => member % label_count))
      != label_count / sharers * min(sharers, group_size) {
    panic("{name}: the most members should get their label back")
  }
}

// These labels began resting on different days, and each day's groups had the same members.
fn try_many_days(edit rng: random.Rng, day_count: Size) {
  var resting = List<Group<Int, Int>>()
  var members = members_from(0, member_count / day_count)
  for _ in 0..day_count {
    rng.shuffle(edit members)
    for group in members.chunks(group_size) {
      resting.push(Group { label: resting.size, members: group })
    }
  }

  _ = brought_back(
    "{day_count} days",
    resting,
    million_in(label_count, _ => rng.below(label_count)),
  )
}

fn try_absences(before: Labeling<Int, Int>, groups: List<List<Int>>) {
  away = before.labels[..label_count / 2]
  leaving = before.labels[label_count / 2..]
  (history, time) =
    timed(() => before.regroup(groups, _ => 1, n => n, [], :rest, away, leaving).history)
  Console.print("all away or leaving: {time.ms()} ms")
  if history.began_resting != away or history.retired != leaving {
    panic("those that are away should rest, and those that are leaving should retire")
  }
}

fn main() {
  var rng = random.new(1)
  groups = million_in(label_count, member => member / group_size)
  before = labeled(groups)
  try_against_regrouping("reversed", before, groups.reversed())
  try_against_regrouping(
    "shifted by half",
    before,
    million_in(label_count, member => (member + group_size / 2) % member_count / group_size),
  )
  try_against_regrouping("a tenth drifted", before, million_in(label_count, member => {
    if member % 10 == 0 { rng.below(label_count) } else { member / group_size }
  }))

  try_against_regrouping("unrelated", before, million_in(label_count, _ => rng.below(label_count)))
  for sharers in [2, 20, 1_000, label_count] { try_shared_memories(sharers) }
  for day_count in [2, 10, 1_000] { try_many_days(edit rng, day_count) }
  try_absences(before, groups)
}
