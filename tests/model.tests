// Compares runs of random regroupings with slow answers that follow the words of the spec.
import random { Rng }
import regroup { Group, Labeling, Leftovers, Move, Pin, Regrouping, Renaming, Share }
import ./helpers { in_use_or_resting, numbered, resting_labels, saved_and_restored, teams }

const member_count = 9

type Groups = List<List<Int>>

// Some members are left out, and some groups are empty.
fn random_groups(edit rng: Rng) -> Groups {
  var groups = List.filled(rng.below(5), List<Int>())
  for member in 0..member_count {
    if not groups.is_empty() and rng.chance(0.85) { groups[rng.below(groups.size)].push(member) }
  }

  groups
}

// Small limits give many ties and zeros.
fn random_weights(edit rng: Rng) -> List<Int> {
  limit = [1, 2, 4, Int.max_value() / member_count][rng.below(4)]
  List.filled_by(member_count, _ => rng.below(limit))
}

fn random_pins(edit rng: Rng, take labels: List<Text>, group_count: Int) -> List<Pin<Text>> {
  rng.shuffle(edit labels)
  var pins = List<Pin<Text>>()
  for group in 0..group_count {
    if rng.chance(0.2) and labels.pop() is some(label) { pins.push(Pin { label, group }) }
  }

  pins
}

// Returns the labels that are away, and those that are leaving.
fn random_absences(
  edit rng: Rng,
  take labels: List<Text>,
  pins: [Pin<Text>],
  chance: F64,
) -> (List<Text>, List<Text>) {
  rng.shuffle(edit labels)
  var away = List<Text>(), leaving = List<Text>()
  for label in labels {
    if pins.any(pin => pin.label == label) or not rng.chance(chance) { continue }
    if rng.chance(0.7) { away.push(label) } else { leaving.push(label) }
  }

  (away, leaving)
}

// The arguments of one regrouping.
data Call {
  groups: Groups,
  weights: List<Int>,
  pins: List<Pin<Text>>,
  leftovers: Leftovers,
  away: List<Text>,
  leaving: List<Text>,
}

fn Call.absent(self) -> List<Text> { @away + @leaving }

fn Call.made_on(self, before: Labeling<Text, Int>) -> Regrouping<Text, Int> {
  before.regroup(@groups, member => @weights[member], numbered, @pins, @leftovers, @away, @leaving)
}

// A pin may name `new_label`, as well as those that are in use or resting.
fn random_call(
  edit rng: Rng,
  before: Labeling<Text, Int>,
  new_label: Text,
  leftovers: Leftovers,
  absence_chance: F64,
) -> Call {
  groups = random_groups(edit rng)
  weights = random_weights(edit rng)
  pins = random_pins(edit rng, in_use_or_resting(before) + [new_label], groups.size)
  (away, leaving) = random_absences(edit rng, in_use_or_resting(before), pins, absence_chance)
  Call { groups, weights, pins, leftovers, away, leaving }
}

fn label_in(groups: [Group<Text, Int>], member: Int) -> Text? {
  groups.first_where(group => group.members.has(member))?.label
}

// The weight and the number of the members in a new group who already had this label.
fn kept_by(label: Str, members: [Int], before: [Group<Text, Int>], weights: [Int]) -> (Int, Int) {
  kept = members.filter(member => label_in(before, member) == label)
  (kept.sum(member => weights[member]), kept.size)
}

// Tries every way to label the groups from this position on. Returns the most weight that can stay,
// then the most members, and then the most labels that keep a member of their own.
fn most_kept(
  before: [Group<Text, Int>],
  groups: Groups,
  weights: [Int],
  pins: [Pin<Text>],
  chosen: List<Text>,
) -> (Int, Int, Int) {
  members = groups.get(chosen.size) else return (0, 0, 0)
  var choices = before
    .map(group => group.label)
    .filter(label => not chosen.has(label) and not pins.any(pin => pin.label == label))
  choices.push("unused")
  if pins.first_where(pin => pin.group == chosen.size) is some(pin) { choices = [pin.label] }

  var most = (0, 0, 0)
  for label in choices {
    (weight, count) = kept_by(label, members, before, weights)
    rest = most_kept(before, groups, weights, pins, chosen + [label])
    total = (weight + rest.0, count + rest.1, Int(count > 0) + rest.2)
    if total > most { most = total }
  }

  most
}

fn expect_most_kept(before: [Group<Text, Int>], call: Call, result: Regrouping<Text, Int>) {
  kept =
    result.labeling.groups().map(group => kept_by(group.label, group.members, before, call.weights))
  present = before.filter(group => not call.absent().has(group.label))
  expect result.kept_weight == kept.sum(each => each.0)
  expect (result.kept_weight, kept.sum(each => each.1), kept.count(each => each.1 > 0))
    == most_kept(present, call.groups, call.weights, call.pins, [])
}

// Unless it's pinned, an old label keeps one of its members, or was and still is on an empty group.
fn expect_no_label_on_strangers(
  before: [Group<Text, Int>],
  after: Labeling<Text, Int>,
  pins: [Pin<Text>],
) {
  for group in after.groups() {
    was = before.first_where(each => each.label == group.label) else continue
    expect pins.any(pin => pin.label == group.label)
      or group.members.any(member => was.members.has(member))
      or (group.members.is_empty() and was.members.is_empty())
  }
}

// Tries every way to give these groups resting labels. Returns the most members that can then be
// with a label that remembers them.
fn most_remembered(resting: [Group<Text, Int>], groups: [Group<Text, Int>]) -> Int {
  group = groups.first() else return 0
  var most = most_remembered(resting, groups[1..])
  for one in resting {
    others = resting.filter(other => other.label != one.label)
    count = group.members.count(member => one.members.has(member))
    if count > 0 {
      most = max(most, count + most_remembered(others, groups[1..]))
    }
  }

  most
}

// Returns the labels that came back to members that they remember.
fn expect_most_remembered(resting: [Group<Text, Int>], open: [Group<Text, Int>]) -> List<Text> {
  var labels = List<Text>(), total = 0
  for group in open {
    was = resting.first_where(each => each.label == group.label) else continue
    count = group.members.count(member => was.members.has(member))
    if count > 0 { labels.push(group.label) }
    total += count
  }

  expect total == most_remembered(resting, open)
  labels
}

// Returns the labels that were handed on, until either side ran out.
fn expect_handed_on(givers: [Group<Text, Int>], takers: [Group<Text, Int>]) -> List<Text> {
  List.filled_by(min(givers.size, takers.size), at => {
    expect takers[at].label == givers[at].label
    givers[at].label
  })
}

// A group that has no pin and keeps no member gets a resting, a leftover or a fresh label.
fn expect_right_spare_labels(
  before: Labeling<Text, Int>,
  after: Labeling<Text, Int>,
  pins: [Pin<Text>],
  leftovers: Leftovers,
  absent: [Text],
) {
  var settled = pins.map(pin => pin.label) + absent
  for member in 0..member_count {
    if before.label_of(member) is some(label) and after.label_of(member) == label {
      settled.push(label)
    }
  }

  old_groups = before.groups()
  new_groups = after.groups()
  settled += expect_handed_on(
    unsettled(old_groups, settled).filter(group => group.members.is_empty()),
    unsettled(new_groups, settled).filter(group => group.members.is_empty()),
  )

  if leftovers is :rest {
    settled += expect_most_remembered(
      unsettled(before.resting, settled),
      unsettled(new_groups, settled),
    )
  }

  if leftovers is :reassign | :rest {
    settled += expect_handed_on(unsettled(old_groups, settled), unsettled(new_groups, settled))
  }

  if leftovers is :rest {
    settled += expect_handed_on(unsettled(before.resting, settled), unsettled(new_groups, settled))
  }

  used = in_use_or_resting(before) + before.retired.keys() + settled
  rest = unsettled(new_groups, settled).map(group => group.label)
  fresh = List.filled_by(used.size + rest.size, n => "new{n}").filter(label => not used.has(label))
  expect rest == fresh[..rest.size]
}

fn unsettled(groups: [Group<Text, Int>], settled: [Text]) -> List<Group<Text, Int>> {
  groups.filter(group => not settled.has(group.label))
}

fn expect_right_moves(before: [Group<Text, Int>], result: Regrouping<Text, Int>, weights: [Int]) {
  after = result.labeling.groups()
  var moves = List<Move<Text, Int>>(), joined = List<Int>(), left = List<Int>()
  for member, weight in weights {
    match (label_in(before, member), label_in(after, member)) {
      (some(from), some(to)) => if from != to { moves.push(Move { member, from, to, weight }) }
      (none, some(_)) => joined.push(member)
      (some(_), none) => left.push(member)
      (none, none) => {}
    }
  }

  expect result.moves.sorted_by(move => move.member) == moves
  expect result.joined.sorted() == joined and result.left.sorted() == left
}

fn by_label(shares: [Share<Text>]) -> List<Share<Text>> { shares.sorted_by(share => share.label) }

// The groups on one side that share members with two or more on the other.
fn divided(
  groups: [Group<Text, Int>],
  others: [Group<Text, Int>],
  weights: [Int],
) -> List<(Text, List<Share<Text>>)> {
  groups.filter_map(group => {
    shares = others.filter_map(other => {
      (weight, count) = kept_by(other.label, group.members, others, weights)
      if count > 0 { Share { label: other.label, member_count: count, weight } } else { none }
    })

    if shares.size >= 2 { (group.label, by_label(shares)) } else { none }
  })
}

fn expect_right_history(before: [Group<Text, Int>], result: Regrouping<Text, Int>, weights: [Int]) {
  after = result.labeling.groups()
  history = result.history
  expect history.splits.map(split => (split.label, by_label(split.into)))
    == divided(before, after, weights)
  expect history.merges.map(merge => (merge.label, by_label(merge.from)))
    == divided(after, before, weights)
  for shares in history.splits.map(split => split.into) + history.merges.map(merge => merge.from) {
    expect shares.map(share => (-share.weight, -share.member_count)).is_sorted()
  }
}

// Follows each label to whether it's now in use, resting or retired.
fn expect_right_fates(
  before: Labeling<Text, Int>,
  result: Regrouping<Text, Int>,
  leftovers: Leftovers,
  away: [Text],
  leaving: [Text],
) {
  labels = result.labeling.labels
  var retired = List<Text>(), began_resting = List<Group<Text, Int>>()
  for group in before.groups() {
    if labels.has(group.label) { continue }
    rests = away.has(group.label) or (leftovers is :rest and not leaving.has(group.label))
    if rests { began_resting.push(group) } else { retired.push(group.label) }
  }

  var still_resting = List<Group<Text, Int>>()
  for group in before.resting {
    if labels.has(group.label) { continue }
    if leaving.has(group.label) { retired.push(group.label) } else { still_resting.push(group) }
  }

  history = result.history
  expect result.labeling.resting == still_resting + began_resting
  expect history.retired == retired
  expect history.began_resting == began_resting.map(group => group.label)
  expect history.came_back == labels.filter(label => resting_labels(before).has(label))
  expect history.created
    == labels.filter(label => not before.labels.has(label) and not history.came_back.has(label))
}

// Each group comes back with a label of its own, which the pins and the absences allow.
fn expect_valid_labeling(call: Call, after: Labeling<Text, Int>) {
  expect after.groups().map(group => group.members) == call.groups
  expect Set.of(after.labels).size == call.groups.size
  expect call.pins.all(pin => after.labels[pin.group] == pin.label)
  expect not after.labels.any(label => call.absent().has(label))
}

fn expect_right_regrouping(before: Labeling<Text, Int>, call: Call, result: Regrouping<Text, Int>) {
  old_groups = before.groups()
  expect_valid_labeling(call, result.labeling)
  expect_most_kept(old_groups, call, result)
  if call.leftovers is :reassign and call.pins.is_empty() {
    expect result.history.retired.all(label => call.leaving.has(label))
      or result.history.created.is_empty()
  }

  if call.leftovers is :retire {
    expect_no_label_on_strangers(old_groups, result.labeling, call.pins)
  }

  expect_right_spare_labels(before, result.labeling, call.pins, call.leftovers, call.absent())
  expect_right_fates(before, result, call.leftovers, call.away, call.leaving)
  expect_right_moves(old_groups, result, call.weights)
  expect_right_history(old_groups, result, call.weights)
}

// The names are mostly ones that labels have, so that swaps, repeats and clashes are all common.
fn random_renamings(edit rng: Rng, labeling: Labeling<Text, Int>) -> List<Renaming<Text>> {
  var old_names = in_use_or_resting(labeling)
  rng.shuffle(edit old_names)
  old_names.truncate(rng.below(5))
  var names = old_names + List.filled_by(2, _ => "new{rng.below(30)}")
  rng.shuffle(edit names)
  var renamings =
    List.filled_by(old_names.size, at => Renaming { from: old_names[at], to: names[at] })

  names += in_use_or_resting(labeling) + labeling.retired.keys()
  while rng.chance(0.3) {
    renamings.push(Renaming {
      from: names[rng.below(names.size)],
      to: names[rng.below(names.size)],
    })
  }

  if rng.choice(renamings) is some(repeat) and rng.chance(0.3) { renamings.push(repeat) }
  rng.shuffle(edit renamings)
  renamings
}

// Renames by editing a saved value. Returns none if the list has to be refused.
fn renamed_by_hand(
  before: Labeling<Text, Int>,
  renamings: [Renaming<Text>],
) -> Labeling<Text, Int>? {
  old_names = in_use_or_resting(before)
  var saved = before.snapshot()
  for Renaming { from, to } in renamings {
    if renamings.any(other => other.from == from and other.to != to) { return none }
    at = try old_names.find(from)
    count = saved.groups.size
    if at < count { saved.groups[at].label = to } else { saved.resting[at - count].label = to }
  }

  names = (saved.groups + saved.resting).map(group => group.label)
  saved.retired.extend(old_names.filter(label => not names.has(label)))
  Labeling<Text, Int>.restore(saved) catch _ { return none }
}

// Returns the renamed labeling, or the same one if the list was refused.
fn expect_right_renaming(edit rng: Rng, before: Labeling<Text, Int>) -> Labeling<Text, Int> {
  renamings = random_renamings(edit rng, before)
  expected = renamed_by_hand(before, renamings)
  after = before.rename(renamings) catch _ {
    expect expected is none
    return before
  }

  expect expected is some(by_hand) and after.snapshot() == by_hand.snapshot() and after == by_hand

  groups = after.groups().map(group => group.members)
  for leftovers in Leftovers.all {
    same = after.regroup(groups, member => member % 2, _ => none, [], leftovers)
    expect same.labeling == after and same.moves.is_empty()
  }

  after
}

// Every label that a run has had, and those that have retired, in order.
type Ledger { had: Set<Text> = Set(), retired: List<Text> = [] }

fn Ledger.add_regrouping(edit self, result: Regrouping<Text, Int>) {
  @had.extend(result.labeling.labels)
  @retired.extend(result.history.retired)
}

fn Ledger.add_renaming(edit self, before: Labeling<Text, Int>, after: Labeling<Text, Int>) {
  names = in_use_or_resting(after)
  @had.extend(names)
  @retired.extend(in_use_or_resting(before).filter(label => not names.has(label)))
}

// Each label is exactly one of in use, resting and retired.
fn expect_no_label_lost_or_back(ledger: Ledger, labeling: Labeling<Text, Int>) {
  expect labeling.retired.keys() == ledger.retired
  expect not labeling.labels.any(label => ledger.retired.has(label))
  expect (in_use_or_resting(labeling) + ledger.retired).sorted() == ledger.had.keys().sorted()
}

test "a run of regroupings agrees with the model" (seed: u64, leftovers: Leftovers) {
  absence_chance = each(0.0, 0.25)
  does_rename = each(false, true)
  var rng = random.new(seed), current = teams([]), ledger = Ledger {}
  for round in 0..6 {
    call = random_call(edit rng, current, "pinned{round}", leftovers, absence_chance)
    result = call.made_on(current)
    expect call.made_on(saved_and_restored(current)) == result
    expect_right_regrouping(current, call, result)
    ledger.add_regrouping(result)
    expect_no_label_lost_or_back(ledger, result.labeling)

    current = result.labeling
    if does_rename {
      current = expect_right_renaming(edit rng, current)
      ledger.add_renaming(result.labeling, current)
    }
  }
}

fn random_labeling(edit rng: Rng) -> Labeling<Text, Int> {
  teams([]).regroup(random_groups(edit rng), _ => 1, numbered).labeling
}

fn shuffled(edit rng: Rng, take groups: Groups) -> Groups {
  rng.shuffle(edit groups)
  for edit members in groups { rng.shuffle(edit members) }
  groups
}

test "groups that are only reordered keep every label" (seed: u64, leftovers: Leftovers) {
  var rng = random.new(seed)
  before = random_labeling(edit rng)
  weights = random_weights(edit rng)
  groups = shuffled(edit rng, before.groups().map(group => group.members))
  result = before.regroup(groups, member => weights[member], _ => none, [], leftovers)
  for group in result.labeling.groups() {
    expect before.groups().has(Group { label: group.label, members: group.members.sorted() })
  }

  expect result.moves.is_empty() and result.history.retired.is_empty()
  expect result.history.splits.is_empty() and result.history.merges.is_empty()
}

test "the order of the new groups doesn't decide who moves" (seed: u64, leftovers: Leftovers) {
  var rng = random.new(seed)
  before = random_labeling(edit rng)
  weights = random_weights(edit rng)
  groups = random_groups(edit rng)
  pins = random_pins(edit rng, before.labels + ["pinned"], groups.size)
  first = before.regroup(groups, member => weights[member], numbered, pins, leftovers)

  var places = List.filled_by(groups.size, at => at), reordered = copy groups
  rng.shuffle(edit places)
  for at, members in groups { reordered[places[at]] = members }
  for edit members in reordered { rng.shuffle(edit members) }
  repinned = pins.map(pin => Pin { label: pin.label, group: places[pin.group] })
  second = before.regroup(reordered, member => weights[member], numbered, repinned, leftovers)
  expect first.moves.map(move => move.member) == second.moves.map(move => move.member)
}

test "a pool of fresh labels only runs out if it's too small" (seed: u64, leftovers: Leftovers) {
  var rng = random.new(seed)
  before = random_labeling(edit rng).regroup(random_groups(edit rng), _ => 1, numbered).labeling
  groups = random_groups(edit rng)
  pins = random_pins(edit rng, before.labels + ["pinned"], groups.size)
  unlimited = before.regroup(groups, _ => 1, numbered, pins, leftovers)
  fresh = unlimited.history.created.filter(label => label != "pinned")

  var pool =
    before.retired.keys() + Set.of(before.labels + pins.map(pin => pin.label)).keys() + fresh
  expect before.regroup(groups, _ => 1, n => pool.get(n), pins, leftovers) == unlimited
  if not fresh.is_empty() {
    pool.pop()
    expect before.regroup(groups, _ => 1, n => pool.get(n), pins, leftovers) fails :out_of_labels
  }
}
