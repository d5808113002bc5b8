// Checks that no ordinary way of forming groups makes the time grow with the square of their size.
import random
import regroup { Labeling, Regrouping }
import tasks

const member_count = 120_000

// The slowest call takes about a second. One whose time grows with the square takes about a minute.
const time_limit = 15s

fn in_time(
  name: Str,
  before: Labeling<Int, Int>,
  groups: List<List<Int>>,
  weights: [Int],
) -> Regrouping<Int, Int> {
  tasks.isolated(limits: tasks.Limits { cpu: :total(time_limit) }, () => {
    before.regroup(groups, member => weights[member], n => n)
  }) catch tasks.StopReport(report) {
    panic("{name}: {report}")
  }
}

fn in_groups_of(size: Size, members: [Int]) -> List<List<Int>> {
  members.chunks(size).map(group => copy group)
}

fn try_sorting_into_tiers(edit rng: random.Rng) {
  ratings = List.filled_by(member_count, _ => rng.below(1_000_000))
  members = List.filled_by(member_count, member => member)
  teams = Labeling<Int, Int>.new([]).regroup(in_groups_of(3, members), _ => 1, n => n).labeling
  tiers = in_groups_of(3, members.sorted_by(member => ratings[member]))
  _ = in_time("teams into tiers", teams, tiers, ratings)
}

fn main() {
  var rng = random.new(1)
  try_sorting_into_tiers(edit rng)
}
