// Checks that two shapes take about as long in one call as they do apart, in random orders, and
// with a few members going from one to the other.
import random
import ./helpers/shapes {
  Change, all_left, in_groups_of, members_from, one_more_shard, ratings, scattered, teams_to_tiers,
  unchanged,
}
import ./helpers/timing { time_apart, together }

type Shape = tiers | large_tiers | shards | shifted | drifted | unrelated | unchanged | all_left

fn Shape.change(self, edit rng: random.Rng, members: [Int], weights: [Int]) -> Change {
  teams = in_groups_of(10, members)
  match self {
    :tiers => teams_to_tiers(members, 4, weights)
    :large_tiers => teams_to_tiers(members, 25, weights)
    :shards => one_more_shard(members)
    :shifted => Change { olds: teams, news: in_groups_of(10, members[5..]) }
    :drifted => scattered(edit rng, teams, 0.1)
    :unrelated => scattered(edit rng, teams, 1.0)
    :unchanged => unchanged(members)
    :all_left => all_left(members)
  }
}

// Lists the two parts in a random order, with this many members going from one to the other.
fn mixed(edit rng: random.Rng, first: Change, second: Change, crossings: Size) -> Change {
  var change = first.beside(second)
  for _ in 0..crossings {
    one = rng.below(first.news.size)
    other = first.news.size + rng.below(second.news.size)
    if rng.chance(0.5) { change.send(one, other) } else { change.send(other, one) }
  }

  match rng.below(3) {
    0 => change.olds.reverse()
    1 => rng.shuffle(edit change.olds)
    else => {}
  }

  change
}

// The first part is one that the search alone is slow on.
fn try_mixing(edit rng: random.Rng, first_shape: Shape, second_shape: Shape) {
  weights = if rng.chance(0.5) or second_shape is :tiers | :large_tiers {
    ratings(160_000)
  } else {
    ratings(40_000) + List.filled(120_000, 1 + rng.below(1_000_000))
  }

  first = first_shape.change(edit rng, members_from(0, 40_000), weights)
  second = second_shape.change(edit rng, members_from(40_000, 120_000), weights)
  apart = time_apart([first, second], weights)
  for crossings in [0, 1 + rng.below(5)] {
    if crossings > 0 and second.news.is_empty() { continue }
    name = "{first_shape} and {second_shape}, joined by {crossings}"
    _ = together(name, mixed(edit rng, first, second, crossings), weights, apart)
  }
}

// Half the labels have two members in a group and one in another. Each of the others has a member
// in every one of those first groups, so they all tie for them.
fn all_tied(members: [Int]) -> Change {
  count = members.size.isqrt() - 2
  var olds = List<List<Int>>(), news = List.filled(2 * count, List<Int>())
  for at, group in in_groups_of(3, members[..3 * count]) {
    news[at].extend(group[..2])
    news[count + at].push(group[2])
    olds.push(group)
  }

  for group in in_groups_of(count, members[3 * count..][..count * count]) {
    for at, member in group { news[at].push(member) }
    olds.push(group)
  }

  Change { olds, news }
}

// The second part has fewer groups than before, so its labels tie over which are to retire.
fn try_two_kinds_of_ties(edit rng: random.Rng) {
  weights = List.filled(2_000_000, 1)
  tied = all_tied(members_from(0, 1_000_000))
  var members = members_from(1_000_000, 1_000_000)
  olds = in_groups_of(10, members)
  rng.shuffle(edit members)
  fewer = Change { olds, news: in_groups_of(11, members) }
  apart = time_apart([tied, fewer], weights)
  for crossings in [0, 3] {
    name = "two kinds of ties, joined by {crossings}"
    _ = together(name, mixed(edit rng, tied, fewer, crossings), weights, apart)
  }
}

fn main() {
  var rng = random.new(1)
  try_two_kinds_of_ties(edit rng)
  for first in [Shape.tiers, Shape.large_tiers] {
    for second in Shape.all { try_mixing(edit rng, first, second) }
  }
}
