// Regroups a million members in several shapes, checks the answers and prints the times.
import random
import regroup { Labeling, Regrouping }

const member_count = 1_000_000

fn grouped(group_count: Size, group_of: fn(Int) -> Int) -> List<List<Int>> {
  var groups = List.filled(group_count, List<Int>())
  for member in 0..member_count { groups[group_of(member)].push(member) }
  groups
}

fn timed(
  name: Str,
  before: Labeling<Int, Int>,
  take groups: List<List<Int>>,
) -> Regrouping<Int, Int> {
  start = Clock.monotonic()
  result = before.regroup(groups, _ => 1, n => n)
  Console.print("{name}: {result.moves.size} moves in {(Clock.monotonic() - start).ms()} ms")
  if result.kept_weight + result.moves.size != member_count {
    panic("a member neither stays nor moves")
  }

  result
}

fn main() {
  var rng = random.new(1)
  for group_count in [1_000, 100_000] {
    size = member_count / group_count
    groups = grouped(group_count, member => member / size)
    before = Labeling<Int, Int>.new([]).regroup(groups, _ => 1, n => n).labeling
    Console.print("{group_count} groups")

    reversed = timed("reversed", before, groups.reversed())
    if reversed.labeling.labels != before.labels.reversed() { panic("a label didn't stay") }

    shifted = timed(
      "shifted by half",
      before,
      grouped(group_count + 1, member => (member + size / 2) / size),
    )
    if shifted.moves.size != member_count / 2 { panic("each group should keep half") }

    drifted = timed("a tenth drifted", before, grouped(group_count, member => {
      if member % 10 == 0 { rng.below(group_count) } else { member / size }
    }))

    if drifted.labeling.labels != before.labels { panic("a label followed a stray member") }
    _ = timed("unrelated", before, grouped(group_count, _ => rng.below(group_count)))
  }
}
