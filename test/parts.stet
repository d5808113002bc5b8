// Checks that large parts take about as long in one call as they do apart, and get the best answer.
import regroup { Regrouping }
import ./helpers/shapes {
  all_left, members_from, one_more_shard, ratings, teams_to_tiers, unchanged,
}
import ./helpers/timing { time_apart, together }

fn try_a_million_unchanged_groups() {
  weights = ratings(2_000_000)
  tiers = teams_to_tiers(members_from(0, 1_000_000), 100, weights)
  loners = unchanged(members_from(1_000_000, 1_000_000))
  apart = time_apart([tiers, loners], weights)
  for (name, change) in [("last", tiers.beside(loners)), ("first", loners.beside(tiers))] {
    result = together("a million groups of one, listed {name}", change, weights, apart)
    if result.moves.size != 986_567 { panic("{result.moves.size} members moved") }
  }
}

fn try_groups_that_stay_or_leave() {
  weights = ratings(1_000_000)
  tiers = teams_to_tiers(members_from(0, 500_000), 50, weights)
  members = members_from(500_000, 500_000)
  for (name, loners, kept) in [
    ("groups of one that stay", unchanged(members), 255_605_795_825),
    ("groups of one that leave", all_left(members), 5_566_020_256),
  ] {
    apart = time_apart([copy tiers, loners], weights)
    result = together(name, tiers.beside(loners), weights, apart)
    if (result.kept_weight, result.moves.size) != (kept, 488_885) {
      panic("{name}: {result.kept_weight} was kept, with {result.moves.size} moves")
    }
  }
}

// Each part has this many members. Returns the results with the old groups in each order.
fn tiers_and_shards(count: Size, are_joined: Bool) -> List<Regrouping<Int, Int>> {
  weights = ratings(count) + List.filled(count, 1000)
  tiers = teams_to_tiers(members_from(0, count), 4, weights)
  shards = one_more_shard(members_from(count, count))
  apart = time_apart([tiers, shards], weights)
  var change = tiers.beside(shards)
  if are_joined { change.send(change.news.size - 1, 0) }

  name = if are_joined { "tiers and shards, joined" } else { "tiers and shards" }
  [
    together(name, change, weights, apart),
    together("{name}, in reverse", change.reversed(), weights, apart),
  ]
}

fn try_tiers_and_shards() {
  for result in tiers_and_shards(200_000, are_joined: false) {
    if result.kept_weight != 25_016_452_085 { panic("{result.kept_weight} was kept") }
  }

  for result in tiers_and_shards(100_000, are_joined: true) {
    if (result.kept_weight, result.moves.size) != (12_492_138_482, 164_998) {
      panic("{result.kept_weight} was kept, with {result.moves.size} moves")
    }
  }
}

fn main() {
  try_tiers_and_shards()
  try_a_million_unchanged_groups()
  try_groups_that_stay_or_leave()
}
