// Shapes of regrouping, and ways to time them, for parts.stet and mixes.stet.
import random
import regroup { Group, Labeling, Regrouping }
import tasks

// Old groups, and the new ones that their members go to. Members are positions in a list of
// weights.
pub data Change { olds: List<List<Int>>, news: List<List<Int>> }

pub fn Change.beside(self, other: Change) -> Change {
  Change { olds: @olds + other.olds, news: @news + other.news }
}

pub fn Change.reversed(self) -> Change { Change { olds: @olds.reversed(), news: @news } }

// Puts the last member of one new group in another instead.
pub fn Change.send(edit self, from: Size, to: Size) {
  if @news[from].pop() is some(member) { @news[to].push(member) }
}

// Panics if the call takes more processor time than the limit.
fn timed(
  name: Str,
  change: Change,
  weights: [Int],
  limit: Duration,
) -> (Regrouping<Int, Int>, Duration) {
  before = Labeling<Int, Int>.new(List.filled_by(change.olds.size, label => Group {
    label,
    members: change.olds[label],
  }))

  start = Clock.monotonic()
  result = tasks.isolated(limits: tasks.Limits { cpu: :total(limit) }, () => {
    before.regroup(change.news, member => weights[member], n => n)
  }) catch tasks.StopReport(report) {
    panic("{name}: {report}")
  }

  (result, Clock.monotonic() - start)
}

// This is time on the clock, so other work on the machine can't make a limit tighter.
pub fn time_apart(parts: [Change], weights: [Int]) -> Duration {
  var total = 0s
  for change in parts { total += timed("a part by itself", change, weights, 60s).1 }
  total
}

pub fn together(
  name: Str,
  change: Change,
  weights: [Int],
  apart: Duration,
) -> Regrouping<Int, Int> {
  (result, time) = timed(name, change, weights, apart * 3)
  Console.print("{name}: {time.ms()} ms together, {apart.ms()} ms apart")
  result
}

pub fn in_groups_of(size: Size, members: [Int]) -> List<List<Int>> {
  members.chunks(size).map(group => copy group)
}

pub fn members_from(first: Int, count: Size) -> List<Int> {
  List.filled_by(count, at => first + at)
}

pub fn teams_to_tiers(members: [Int], size: Size, weights: [Int]) -> Change {
  Change {
    olds: in_groups_of(size, members),
    news: in_groups_of(size, members.sorted_by(member => weights[member])),
  }
}

fn in_shards(count: Size, members: [Int]) -> List<List<Int>> {
  var groups = List.filled(count, List<Int>())
  for key, member in members { groups[key % count].push(member) }
  groups
}

pub fn one_more_shard(members: [Int]) -> Change {
  Change {
    olds: in_shards(members.size / 10, members),
    news: in_shards(members.size / 10 + 1, members),
  }
}

pub fn unchanged(members: [Int]) -> Change {
  Change { olds: in_groups_of(1, members), news: in_groups_of(1, members) }
}

pub fn all_left(members: [Int]) -> Change { Change { olds: in_groups_of(1, members), news: [] } }

pub fn ratings(count: Size) -> List<Int> {
  var rng = random.new(7)
  List.filled_by(count, _ => rng.below(1_000_000))
}
