// Checks that ordinary groupings don't make the time grow with the square of the number of members.
import random
import regroup { Labeling, Regrouping }
import ./helpers/shapes { in_groups_of, labeled, members_from, scattered }
import ./helpers/timing { timed_within }

const member_count = 120_000

// The slowest call takes about 2 s, or two minutes if its time grows with the square.
const time_limit = 15s

fn in_time(
  name: Str,
  before: Labeling<Int, Int>,
  groups: List<List<Int>>,
  weights: [Int],
) -> Regrouping<Int, Int> {
  timed_within(time_limit, name, () => before.regroup(groups, member => weights[member], n => n)).0
}

fn try_sorting_into_tiers(edit rng: random.Rng) {
  ratings = List.filled_by(member_count, _ => rng.below(1_000_000))
  members = members_from(0, member_count)
  teams = labeled(in_groups_of(3, members))
  tiers = in_groups_of(3, members.sorted_by(member => ratings[member]))
  rising = in_time("teams into tiers", teams, tiers, ratings)
  falling = in_time("teams into falling tiers", teams, tiers.reversed(), ratings)
  if rising.moves.map(move => move.member) != falling.moves.map(move => move.member) {
    panic("the order of the new groups decided who moves")
  }
}

// With equal weights, this leaves thousands of ties.
fn try_scattering_teams(edit rng: random.Rng, chance: F64) {
  change = scattered(edit rng, in_groups_of(4, members_from(0, member_count)), chance)
  teams = labeled(change.olds)
  name = "teams scattered with a chance of {chance}"
  weights = List.filled(member_count, 1)
  forward = in_time(name, teams, change.news, weights)
  backward = in_time(name, Labeling<Int, Int>.new(teams.groups().reversed()), change.news, weights)
  if forward.history.retired.size != backward.history.retired.size {
    panic("the order of the old groups decided how many labels retire")
  }
}

type Grouping = at_random | by_range | by_remainder | by_rating

fn Grouping.groups(self, edit rng: random.Rng, size: Size, ratings: [Int]) -> List<List<Int>> {
  var members = members_from(0, member_count)
  match self {
    :at_random => rng.shuffle(edit members)
    :by_range => {}
    :by_remainder => members.sort_by_int(member => member % (member_count / size))
    :by_rating => members.sort_by_int(member => ratings[member])
  }

  in_groups_of(size, members)
}

fn try_each_pair_of_groupings(edit rng: random.Rng, old_size: Size, new_size: Size) {
  ratings = List.filled_by(member_count, _ => rng.below(1_000_000))
  for from in Grouping.all {
    old_groups = from.groups(edit rng, old_size, ratings)
    before = labeled(old_groups)
    for to in Grouping.all {
      name = "{old_size} {from} to {new_size} {to}"
      groups = to.groups(edit rng, new_size, ratings)
      _ = in_time("{name}, with equal weights", before, groups, List.filled(member_count, 1))
      _ = in_time("{name}, weighed by rating", before, groups, ratings)
    }
  }
}

fn main() {
  var rng = random.new(1)
  for (old_size, new_size) in [(3, 3), (10, 11)] {
    try_each_pair_of_groupings(edit rng, old_size, new_size)
  }

  try_sorting_into_tiers(edit rng)
  for chance in [0.5, 0.7, 0.9] { try_scattering_teams(edit rng, chance) }
}
