// Renames 50,000 labels among a million members, and checks that regrouping them is no quicker.
import regroup { Group, Labeling, Renaming }
import ./helpers/timing { timed }

const label_count = 50_000
const group_size = 20

// Takes the best of a few runs, so that a busy machine doesn't decide.
fn best_time<Failure>(call: fn() -> Int fails Failure) -> Duration fails Failure {
  var best = 24h
  for _ in 0..3 {
    (count, time) = timed(() => call())
    if count != label_count { panic("every label should be in use or resting") }
    best = min(best, time)
  }

  best
}

// Each label takes the name of the one that's `shift` places after it.
fn try_renaming<Member: Key + Copy + Owned>(
  name: Str,
  groups: List<List<Member>>,
  in_use_count: Size,
  shift: Size,
) {
  named = List.filled_by(label_count, at => Group { label: "new{at}", members: groups[at] })
  before = Labeling<Text, Member>.new(named[..in_use_count], [], named[in_use_count..])
  renamings = List.filled_by(label_count, at => Renaming { from: "new{at}", to: "new{at + shift}" })

  after = before.rename(renamings)
  expected =
    List.filled_by(label_count, at => Group { label: renamings[at].to, members: groups[at] })
  if after.groups() + after.resting != expected or after.retired.size != shift {
    panic("{name}: each label should have its new name and its old members")
  }

  renaming = best_time(() => {
    renamed = before.rename(renamings)
    renamed.labels.size + renamed.resting.size
  })

  regrouping =
    best_time(() => before.regroup(groups, _ => 1, _ => none, [], :rest).labeling.labels.size)
  Console.print("{name}: {renaming.ms()} ms to rename, and {regrouping.ms()} ms to regroup")
  if renaming > regrouping {
    panic("{name}: renaming should take no longer than regrouping")
  }
}

fn main() {
  numbers = List.filled_by(label_count, at => List.filled_by(group_size, n => at * group_size + n))
  texts = numbers.map(members => members.map(member => "member number {member} of a million"))
  try_renaming("all new names", numbers, label_count, shift: label_count)
  try_renaming("one long chain", numbers, label_count, shift: 1)
  try_renaming("all resting", numbers, 0, shift: label_count)

  // Its failures have other members, so main can't pass on both kinds.
  try_renaming("text members", texts, label_count, shift: label_count) catch problem {
    panic("{problem}")
  }
}
