// Regroups too many groups to try every labeling, so that the search has long chains to follow.
import random { Rng }
import regroup { Group, Labeling, Leftovers, Pin }

const most_groups = 60

// Where the members of an old group go.
type Shape = scattered | to_neighbors | crowded

type Weights = zero_or_one | small | nearly_equal | lopsided | largest

data Member { from: Int, to: Int, weight: Int }

fn random_members(
  edit rng: Rng,
  old_count: Int,
  new_count: Int,
  shape: Shape,
  weights: Weights,
) -> List<Member> {
  count = old_count * (1 + rng.below(12))
  List.filled_by(count, _ => {
    from = rng.below(old_count)
    to = match shape {
      :scattered => rng.below(new_count)
      :to_neighbors => (from + rng.below(3)) % new_count
      :crowded => rng.below(1 + rng.below(new_count))
    }

    weight = match weights {
      :zero_or_one => rng.below(2)
      :small => rng.below(10)
      :nearly_equal => 1_000_000 + rng.below(10)
      :lopsided => 1 << rng.below(50)
      :largest => Int.max_value() / count - rng.below(3)
    }

    Member { from, to, weight }
  })
}

fn grouped(members: [Member], count: Size, group_of: fn(Member) -> Int) -> List<List<Int>> {
  var groups = List.filled(count, List<Int>())
  for id, member in members { groups[group_of(member)].push(id) }
  groups
}

// Each one's label is its position.
fn old_groups(members: [Member], count: Size) -> List<Group<Int, Int>> {
  groups = grouped(members, count, member => member.from)
  List.filled_by(count, at => Group { label: at, members: groups[at] })
}

// Some of their labels are new.
fn random_pins(edit rng: Rng, group_count: Int) -> List<Pin<Int>> {
  var labels = List.filled_by(most_groups, at => at), pins = List<Pin<Int>>()
  rng.shuffle(edit labels)
  for group in 0..group_count {
    if rng.chance(0.1) { pins.push(Pin { label: labels[group], group }) }
  }

  pins
}

// `worth[a][b]` is what holder b would keep with the label of holder a. Every other labeling comes
// from passing labels around rings of holders, so one is better only if some ring gains. This looks
// for one by Bellman and Ford's method.
fn has_gaining_ring(worth: [List<i128>], holders: [Int]) -> Bool {
  var gains = List.filled(worth.size, i128(0))
  for _ in 0..=holders.size {
    var has_grown = false
    for giver in holders {
      for taker in holders {
        gain = gains[giver] + worth[giver][taker] - worth[taker][taker]
        if gain > gains[taker] {
          gains[taker] = gain
          has_grown = true
        }
      }
    }

    if not has_grown { return false }
  }

  true
}

test has_gaining_ring {
  [[5, 4], [4, 0]], [0, 1]                     => true
  [[8, 4], [4, 0]], [0, 1]                     => false
  [[2, 3, 0], [0, 2, 3], [3, 0, 2]], [0, 1, 2] => true  // No swap of two labels would gain.
  [[2, 3, 0], [0, 2, 3], [3, 0, 2]], [0, 1]    => false
}

// Each old group's label is its position.
fn could_keep_more(members: [Member], after: Labeling<Int, Int>, pins: [Pin<Int>]) -> Bool {
  // A holder with no members stands in for each label that retired or rests.
  held = after.labels + after.retired.keys() + after.resting.map(group => group.label)
  var worth = List.filled(held.size, List.filled(held.size, i128(0)))
  for member in members {
    holder = held.find(member.from) else panic("an old label is in use, resting or retired")

    // A unit of weight is worth more than all the members, and a member more than all the labels.
    if worth[holder][member.to] == 0 { worth[holder][member.to] = 1 }
    worth[holder][member.to] += (i128(member.weight) << 32) + most_groups + 1
  }

  holders = List.filled_by(held.size, at => at).filter(at => not pins.any(pin => pin.group == at))
  has_gaining_ring(worth, holders)
}

test "many groups get labels that no exchange improves" (seed: u64, leftovers: Leftovers) {
  var rng = random.new(seed)
  for shape in Shape.all {
    for weights in Weights.all {
      old_count = 1 + rng.below(most_groups)
      new_count = 1 + rng.below(most_groups)
      members = random_members(edit rng, old_count, new_count, shape, weights)
      before = Labeling<Int, Int>.new(old_groups(members, old_count))
      pins = random_pins(edit rng, new_count)
      groups = grouped(members, new_count, member => member.to)
      result = before.regroup(groups, id => members[id].weight, n => n, pins, leftovers)
      expect not could_keep_more(members, result.labeling, pins)

      kept = members.filter(member => result.labeling.labels[member.to] == member.from)
      expect result.kept_weight == kept.sum(member => member.weight)
      expect result.moves.size == members.size - kept.size
    }
  }
}

// Lists the old groups, the new groups and all their members in a random order, and regroups them.
// Returns how many labels retire and how many are created, or none if the fresh ones run out.
fn turnover_in_any_order(
  edit rng: Rng,
  members: [Member],
  group_counts: (Size, Size),
  pins: [Pin<Int>],
  absent: [Int],
  leftovers: Leftovers,
  fresh_count: Int,
) -> (Int, Int)? {
  var before = old_groups(members, group_counts.0)
  rng.shuffle(edit before)
  for edit group in before { rng.shuffle(edit group.members) }

  var places = List.filled_by(group_counts.1, at => at)
  rng.shuffle(edit places)
  var groups = grouped(members, places.size, member => places[member.to])
  for edit group in groups { rng.shuffle(edit group) }

  result = Labeling<Int, Int>.new(before).regroup(
    groups,
    id => members[id].weight,
    n => if n < fresh_count { most_groups + n } else { none },
    pins.map(pin => Pin { label: pin.label, group: places[pin.group] }),
    leftovers,
    away: absent.filter(label => label % 2 == 0),
    leaving: absent.filter(label => label % 2 == 1),
  ) catch :out_of_labels {
    return none
  }

  (result.history.retired.size, result.history.created.size)
}

test "no order decides how many labels retire or are needed" (seed: u64, leftovers: Leftovers) {
  absence_chance = each(0.0, 0.1)
  var rng = random.new(seed)
  for shape in Shape.all {
    for weights in Weights.all {
      counts = (Size(1 + rng.below(most_groups)), Size(1 + rng.below(most_groups)))
      members = random_members(edit rng, counts.0, counts.1, shape, weights)
      pins = random_pins(edit rng, counts.1)
      absent = List
        .filled_by(counts.0, label => label)
        .filter(label => rng.chance(absence_chance) and not pins.any(pin => pin.label == label))
      (retired, created) = turnover_in_any_order(
        edit rng,
        members,
        counts,
        pins,
        absent,
        leftovers,
        counts.1,
      ) else panic("there's a fresh label for every group")

      needed = created - pins.count(pin => pin.label >= counts.0)
      expect turnover_in_any_order(edit rng, members, counts, pins, absent, leftovers, needed)
        == (retired, created)
      if needed > 0 {
        expect turnover_in_any_order(edit rng, members, counts, pins, absent, leftovers, needed - 1)
          is none
      }
    }
  }
}
