// Groups and changes of groups, for the scripts in test/ to regroup.
import random
import regroup { Labeling }

pub const million = 1_000_000

// Old groups, and the new ones that their members go to. Members are positions in a list of
// weights.
pub data Change { olds: List<List<Int>>, news: List<List<Int>> }

pub fn Change.beside(self, other: Change) -> Change {
  Change { olds: @olds + other.olds, news: @news + other.news }
}

pub fn Change.reversed(self) -> Change { Change { olds: @olds.reversed(), news: @news } }

// Puts the last member of one new group in another instead.
pub fn Change.send(edit self, from: Size, to: Size) {
  if @news[from].pop() is some(member) { @news[to].push(member) }
}

pub fn in_groups_of(size: Size, members: [Int]) -> List<List<Int>> {
  members.chunks(size).map(group => copy group)
}

// Groups the members from 0 up to a million, as `group_of` says.
pub fn million_in(group_count: Size, group_of: fn(Int) -> Int) -> List<List<Int>> {
  var groups = List.filled(group_count, List<Int>())
  for member in 0..million { groups[group_of(member)].push(member) }
  groups
}

// Each group's label is its position.
pub fn labeled(take groups: List<List<Int>>) -> Labeling<Int, Int> {
  Labeling<Int, Int>.new([]).regroup(groups, _ => 1, n => n).labeling
}

pub fn members_from(first: Int, count: Size) -> List<Int> {
  List.filled_by(count, at => first + at)
}

pub fn teams_to_tiers(members: [Int], size: Size, weights: [Int]) -> Change {
  Change {
    olds: in_groups_of(size, members),
    news: in_groups_of(size, members.sorted_by(member => weights[member])),
  }
}

fn in_shards(count: Size, members: [Int]) -> List<List<Int>> {
  var groups = List.filled(count, List<Int>())
  for key, member in members { groups[key % count].push(member) }
  groups
}

pub fn one_more_shard(members: [Int]) -> Change {
  Change {
    olds: in_shards(members.size / 10, members),
    news: in_shards(members.size / 10 + 1, members),
  }
}

// With this chance, each member goes to a group at random.
pub fn scattered(edit rng: random.Rng, olds: [List<Int>], chance: F64) -> Change {
  var news = List.filled(olds.size, List<Int>())
  for from, group in olds {
    for member in group {
      news[if rng.chance(chance) { rng.below(news.size) } else { from }].push(member)
    }
  }

  Change { olds, news }
}

pub fn unchanged(members: [Int]) -> Change {
  Change { olds: in_groups_of(1, members), news: in_groups_of(1, members) }
}

pub fn all_left(members: [Int]) -> Change { Change { olds: in_groups_of(1, members), news: [] } }

pub fn ratings(count: Size) -> List<Int> {
  var rng = random.new(7)
  List.filled_by(count, _ => rng.below(1_000_000))
}
