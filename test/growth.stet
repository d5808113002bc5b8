// Checks that ordinary groupings don't make the time grow with the square of the number of members.
import random
import regroup { Labeling, Regrouping }
import tasks

const member_count = 120_000

// The slowest call takes about 2 s, or two minutes if its time grows with the square.
const time_limit = 15s

fn in_time(
  name: Str,
  before: Labeling<Int, Int>,
  groups: List<List<Int>>,
  weights: [Int],
) -> Regrouping<Int, Int> {
  tasks.isolated(limits: tasks.Limits { cpu: :total(time_limit) }, () => {
    before.regroup(groups, member => weights[member], n => n)
  }) catch tasks.StopReport(report) {
    panic("{name}: {report}")
  }
}

fn in_groups_of(size: Size, members: [Int]) -> List<List<Int>> {
  members.chunks(size).map(group => copy group)
}

fn try_sorting_into_tiers(edit rng: random.Rng) {
  ratings = List.filled_by(member_count, _ => rng.below(1_000_000))
  members = List.filled_by(member_count, member => member)
  teams = Labeling<Int, Int>.new([]).regroup(in_groups_of(3, members), _ => 1, n => n).labeling
  tiers = in_groups_of(3, members.sorted_by(member => ratings[member]))
  rising = in_time("teams into tiers", teams, tiers, ratings)
  falling = in_time("teams into falling tiers", teams, tiers.reversed(), ratings)
  if rising.moves.map(move => move.member) != falling.moves.map(move => move.member) {
    panic("the order of the new groups decided who moves")
  }
}

// With equal weights, this leaves thousands of ties.
fn try_scattering_teams(edit rng: random.Rng, chance: F64) {
  members = List.filled_by(member_count, member => member)
  teams = Labeling<Int, Int>.new([]).regroup(in_groups_of(4, members), _ => 1, n => n).labeling
  var groups = List.filled(teams.labels.size, List<Int>())
  for member in members {
    groups[if rng.chance(chance) { rng.below(groups.size) } else { member / 4 }].push(member)
  }

  name = "teams scattered with a chance of {chance}"
  weights = List.filled(member_count, 1)
  forward = in_time(name, teams, groups, weights)
  backward = in_time(name, Labeling<Int, Int>.new(teams.groups().reversed()), groups, weights)
  if forward.history.retired.size != backward.history.retired.size {
    panic("the order of the old groups decided how many labels retire")
  }
}

type Grouping = at_random | by_range | by_remainder | by_rating

fn grouped(
  edit rng: random.Rng,
  grouping: Grouping,
  size: Size,
  ratings: [Int],
) -> List<List<Int>> {
  var members = List.filled_by(member_count, member => member)
  match grouping {
    :at_random => rng.shuffle(edit members)
    :by_range => {}
    :by_remainder => members.sort_by_int(member => member % (member_count / size))
    :by_rating => members.sort_by_int(member => ratings[member])
  }

  in_groups_of(size, members)
}

fn try_each_pair_of_groupings(edit rng: random.Rng, old_size: Size, new_size: Size) {
  ratings = List.filled_by(member_count, _ => rng.below(1_000_000))
  for from in Grouping.all {
    old_groups = grouped(edit rng, from, old_size, ratings)
    before = Labeling<Int, Int>.new([]).regroup(old_groups, _ => 1, n => n).labeling
    for to in Grouping.all {
      name = "{old_size} {from} to {new_size} {to}"
      groups = grouped(edit rng, to, new_size, ratings)
      _ = in_time("{name}, with equal weights", before, groups, List.filled(member_count, 1))
      _ = in_time("{name}, weighed by rating", before, groups, ratings)
    }
  }
}

fn main() {
  var rng = random.new(1)
  for (old_size, new_size) in [(3, 3), (10, 11)] {
    try_each_pair_of_groupings(edit rng, old_size, new_size)
  }

  try_sorting_into_tiers(edit rng)
  for chance in [0.5, 0.7, 0.9] { try_scattering_teams(edit rng, chance) }
}
