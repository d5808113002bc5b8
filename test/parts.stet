// Checks that the parts of a regrouping take about as long in one call as they do apart.
import random
import regroup { Group, Labeling, Regrouping }
import tasks

// Old groups, and the new ones that their members go to. Members are positions in a list of
// weights.
data Change { olds: List<List<Int>>, news: List<List<Int>> }

fn Change.beside(self, other: Change) -> Change {
  Change { olds: @olds + other.olds, news: @news + other.news }
}

fn Change.reversed(self) -> Change { Change { olds: @olds.reversed(), news: @news } }

// Puts the last member of one new group in another instead.
fn Change.send(edit self, from: Size, to: Size) {
  if @news[from].pop() is some(member) { @news[to].push(member) }
}

// Panics if the call takes more processor time than the limit.
fn timed(
  name: Str,
  change: Change,
  weights: [Int],
  limit: Duration,
) -> (Regrouping<Int, Int>, Duration) {
  before = Labeling<Int, Int>.new(List.filled_by(change.olds.size, label => Group {
    label,
    members: change.olds[label],
  }))

  start = Clock.monotonic()
  result = tasks.isolated(limits: tasks.Limits { cpu: :total(limit) }, () => {
    before.regroup(change.news, member => weights[member], n => n)
  }) catch tasks.StopReport(report) {
    panic("{name}: {report}")
  }

  (result, Clock.monotonic() - start)
}

// This is time on the clock, so other work on the machine can't make a limit tighter.
fn time_apart(parts: [Change], weights: [Int]) -> Duration {
  var total = 0s
  for change in parts { total += timed("a part by itself", change, weights, 60s).1 }
  total
}

fn together(name: Str, change: Change, weights: [Int], apart: Duration) -> Regrouping<Int, Int> {
  (result, time) = timed(name, change, weights, apart * 3)
  Console.print("{name}: {time.ms()} ms together, {apart.ms()} ms apart")
  result
}

fn in_groups_of(size: Size, members: [Int]) -> List<List<Int>> {
  members.chunks(size).map(group => copy group)
}

fn members_from(first: Int, count: Size) -> List<Int> { List.filled_by(count, at => first + at) }

fn teams_to_tiers(members: [Int], size: Size, weights: [Int]) -> Change {
  Change {
    olds: in_groups_of(size, members),
    news: in_groups_of(size, members.sorted_by(member => weights[member])),
  }
}

fn in_shards(count: Size, members: [Int]) -> List<List<Int>> {
  var groups = List.filled(count, List<Int>())
  for key, member in members { groups[key % count].push(member) }
  groups
}

fn one_more_shard(members: [Int]) -> Change {
  Change {
    olds: in_shards(members.size / 10, members),
    news: in_shards(members.size / 10 + 1, members),
  }
}

fn unchanged(members: [Int]) -> Change {
  Change { olds: in_groups_of(1, members), news: in_groups_of(1, members) }
}

fn all_left(members: [Int]) -> Change { Change { olds: in_groups_of(1, members), news: [] } }

fn ratings(count: Size) -> List<Int> {
  var rng = random.new(7)
  List.filled_by(count, _ => rng.below(1_000_000))
}

fn try_a_million_unchanged_groups() {
  weights = ratings(2_000_000)
  tiers = teams_to_tiers(members_from(0, 1_000_000), 100, weights)
  loners = unchanged(members_from(1_000_000, 1_000_000))
  apart = time_apart([tiers, loners], weights)
  for (name, change) in [("last", tiers.beside(loners)), ("first", loners.beside(tiers))] {
    result = together("a million groups of one, listed {name}", change, weights, apart)
    if result.moves.size != 986_567 { panic("{result.moves.size} members moved") }
  }
}

fn try_groups_that_stay_or_leave() {
  weights = ratings(1_000_000)
  tiers = teams_to_tiers(members_from(0, 500_000), 50, weights)
  members = members_from(500_000, 500_000)
  for (name, loners, kept) in [
    ("groups of one that stay", unchanged(members), 255_605_795_825),
    ("groups of one that leave", all_left(members), 5_566_020_256),
  ] {
    apart = time_apart([copy tiers, loners], weights)
    result = together(name, tiers.beside(loners), weights, apart)
    if (result.kept_weight, result.moves.size) != (kept, 488_885) {
      panic("{name}: {result.kept_weight} was kept, with {result.moves.size} moves")
    }
  }
}

// Each part has this many members. Returns the results with the old groups in each order.
fn tiers_and_shards(count: Size, are_joined: Bool) -> List<Regrouping<Int, Int>> {
  weights = ratings(count) + List.filled(count, 1000)
  tiers = teams_to_tiers(members_from(0, count), 4, weights)
  shards = one_more_shard(members_from(count, count))
  apart = time_apart([tiers, shards], weights)
  var change = tiers.beside(shards)
  if are_joined { change.send(change.news.size - 1, 0) }

  name = if are_joined { "tiers and shards, joined" } else { "tiers and shards" }
  [
    together(name, change, weights, apart),
    together("{name}, in reverse", change.reversed(), weights, apart),
  ]
}

fn try_tiers_and_shards() {
  for result in tiers_and_shards(200_000, are_joined: false) {
    if result.kept_weight != 25_016_452_085 { panic("{result.kept_weight} was kept") }
  }

  for result in tiers_and_shards(100_000, are_joined: true) {
    if (result.kept_weight, result.moves.size) != (12_492_138_482, 164_998) {
      panic("{result.kept_weight} was kept, with {result.moves.size} moves")
    }
  }
}

type Shape = tiers | large_tiers | shards | shifted | drifted | unrelated | unchanged | all_left

fn Shape.change(self, edit rng: random.Rng, members: [Int], weights: [Int]) -> Change {
  teams = in_groups_of(10, members)
  match self {
    :tiers => teams_to_tiers(members, 4, weights)
    :large_tiers => teams_to_tiers(members, 25, weights)
    :shards => one_more_shard(members)
    :shifted => Change { olds: teams, news: in_groups_of(10, members[5..]) }
    :drifted => scattered(edit rng, teams, 0.1)
    :unrelated => scattered(edit rng, teams, 1.0)
    :unchanged => unchanged(members)
    :all_left => all_left(members)
  }
}

fn scattered(edit rng: random.Rng, olds: [List<Int>], chance: F64) -> Change {
  var news = List.filled(olds.size, List<Int>())
  for from, group in olds {
    for member in group {
      news[if rng.chance(chance) { rng.below(news.size) } else { from }].push(member)
    }
  }

  Change { olds, news }
}

// Lists the two parts in a random order, with this many members going from one to the other.
fn mixed(edit rng: random.Rng, first: Change, second: Change, crossings: Size) -> Change {
  var change = first.beside(second)
  for _ in 0..crossings {
    one = rng.below(first.news.size)
    other = first.news.size + rng.below(second.news.size)
    if rng.chance(0.5) { change.send(one, other) } else { change.send(other, one) }
  }

  match rng.below(3) {
    0 => change.olds.reverse()
    1 => rng.shuffle(edit change.olds)
    else => {}
  }

  change
}

// The first part is one that the search alone is slow on.
fn try_mixing(edit rng: random.Rng, first_shape: Shape, second_shape: Shape) {
  weights = if rng.chance(0.5) or second_shape is :tiers | :large_tiers {
    ratings(160_000)
  } else {
    ratings(40_000) + List.filled(120_000, 1 + rng.below(1_000_000))
  }

  first = first_shape.change(edit rng, members_from(0, 40_000), weights)
  second = second_shape.change(edit rng, members_from(40_000, 120_000), weights)
  apart = time_apart([first, second], weights)
  for crossings in [0, 1 + rng.below(5)] {
    if crossings > 0 and second.news.is_empty() { continue }
    name = "{first_shape} and {second_shape}, joined by {crossings}"
    _ = together(name, mixed(edit rng, first, second, crossings), weights, apart)
  }
}

// Half the labels have two members in a group and one in another. Each of the others has a member
// in every one of those first groups, so they all tie for them.
fn all_tied(members: [Int]) -> Change {
  count = members.size.isqrt() - 2
  var olds = List<List<Int>>(), news = List.filled(2 * count, List<Int>())
  for at, group in in_groups_of(3, members[..3 * count]) {
    news[at].extend(group[..2])
    news[count + at].push(group[2])
    olds.push(group)
  }

  for group in in_groups_of(count, members[3 * count..][..count * count]) {
    for at, member in group { news[at].push(member) }
    olds.push(group)
  }

  Change { olds, news }
}

// The second part has fewer groups than before, so its labels tie over which are to retire.
fn try_two_kinds_of_ties(edit rng: random.Rng) {
  weights = List.filled(2_000_000, 1)
  tied = all_tied(members_from(0, 1_000_000))
  var members = members_from(1_000_000, 1_000_000)
  olds = in_groups_of(10, members)
  rng.shuffle(edit members)
  fewer = Change { olds, news: in_groups_of(11, members) }
  apart = time_apart([tied, fewer], weights)
  for crossings in [0, 3] {
    name = "two kinds of ties, joined by {crossings}"
    _ = together(name, mixed(edit rng, tied, fewer, crossings), weights, apart)
  }
}

fn main() {
  var rng = random.new(1)
  try_two_kinds_of_ties(edit rng)
  for first in [Shape.tiers, Shape.large_tiers] {
    for second in Shape.all { try_mixing(edit rng, first, second) }
  }

  try_tiers_and_shards()
  try_a_million_unchanged_groups()
  try_groups_that_stay_or_leave()
}
