// Laws about whole regroupings. This file is only here for its proofs, and users can't import it.
import ./regroup { Group, Labeling, Leftovers, Pin, Problem, Regrouping, Renaming }

// The arguments of one call. Tables stand for its two functions, since a function that takes a
// closure is only proved for those that it's given.
pub data Request<Label: Key + Copy + Owned, Member: Key + Copy + Owned> {
  groups: List<List<Member>>,
  weights: Map<Member, Int>,
  fresh_labels: List<Label>,
  pins: List<Pin<Label>>,
  leftovers: Leftovers,
  away: List<Label>,
  leaving: List<Label>,
}

pub spec fn Request.is_valid_for(self, before: Labeling<Label, Member>) -> Bool {
  weights = before.members_among(@groups).map(member => @weights.get(member) else 0)
  (every member: Member { not regroup.is_listed_twice(member, @groups) })
    and (every weight in weights { weight >= 0 })
    and weights.sum() <= Int.max_value()
    and (every pin in @pins {
      0 <= pin.group < @groups.size
        and not before.retired.has(pin.label)
        and every other in @pins { (other.label == pin.label) == (other.group == pin.group) }
    })
    and before.can_do_without(@away, @leaving, @pins)
    and @fresh_labels.all_distinct(label => label)
    // This is enough even if every group needs one, and every label so far is among them.
    and @fresh_labels.size >= @groups.size + before.label_count()
}

pub fn regrouped<Label: Key + Copy + Owned, Member: Key + Copy + Owned>(
  before: Labeling<Label, Member>,
  request: Request<Label, Member>,
) -> Regrouping<Label, Member> {
  claim never panics
  claim terminates
  claim if request.is_valid_for(before) { succeeds }

  // These steps aren't needed, but without them the search is long and unsteady.
  prove if request.is_valid_for(before) {
    not regroup.are_too_heavy(
      before.members_among(request.groups),
      member => request.weights.get(member) else 0,
    )
  }

  prove every problem: Problem<Label, Member> {
    if request.is_valid_for(before) {
      not problem.is_true_of_pins(request.pins, request.groups.size, before.retired)
        and not problem.is_true_of_absences(before, request.pins, request.away, request.leaving)
    }
  }

  before.regroup(
    request.groups,
    member => request.weights.get(member) else 0,
    n => request.fresh_labels.get(n),
    request.pins,
    request.leftovers,
    request.away,
    request.leaving,
  )
}

// Once a label is neither in use nor resting any more, no run of regroupings brings it back.
pub fn drop_then_regroup<Label: Key + Copy + Owned, Member: Key + Copy + Owned>(
  start: Labeling<Label, Member>,
  label: Label,
  first: Request<Label, Member>,
  later: [Request<Label, Member>],
) -> Bool {
  claim if succeeds { result }

  var current = regrouped(start, first).labeling
  if not is_in_use_or_resting(label, start) or is_in_use_or_resting(label, current) { return true }
  for request in later {
    invariant current.retired.has(label)

    current = regrouped(current, request).labeling
  }

  not is_in_use_or_resting(label, current)
}

// Asks what `in_use_or_resting` would, but as a user can, through the public fields.
fn is_in_use_or_resting<Label: Key + Copy + Owned, Member: Key + Copy + Owned>(
  label: Label,
  labeling: Labeling<Label, Member>,
) -> Bool {
  labeling.labels.has(label) or labeling.resting.any(group => group.label == label)
}

// A labeling that's saved and restored is the very same value, so it gives the same answers.
pub fn saved_and_restored<Label: Key + Copy + Owned, Member: Key + Copy + Owned>(
  labeling: Labeling<Label, Member>,
) -> Labeling<Label, Member> {
  claim succeeds and identical(result, labeling)

  snapshot = labeling.snapshot()
  restored = Labeling<Label, Member>.restore(snapshot)
  proof regroup.snapshot_decides_labeling(snapshot, restored, labeling)
  restored
}

// Renamed labels stay on their groups if those don't change, and no fresh label is needed.
pub fn rename_then_regroup<Label: Key + Copy + Owned, Member: Key + Copy + Owned>(
  start: Labeling<Label, Member>,
  renamings: [Renaming<Label>],
  request: Request<Label, Member>,
) -> Regrouping<Label, Member> {
  claim never panics
  claim terminates
  claim never fails :out_of_labels
  claim if succeeds { result.moves.is_empty() }
  claim if succeeds {
    every member: Member {
      if start.label_of(member) is some(label) {
        result.labeling.label_of(member) == regroup.name_after(renamings, label)
      }
    }
  }

  claim if succeeds {
    every label in start.labels {
      result.labeling.labels.has(regroup.name_after(renamings, label))
    }
  }

  renamed = start.rename(renamings)
  groups = start.groups().map(group => group.members)
  prove renamed.reorders(renamed) and renamed.honors([], [])
  after = renamed.regroup(
    groups,
    member => request.weights.get(member) else 0,
    n => request.fresh_labels.get(n),
    leftovers: request.leftovers,
  )

  prove after.labeling.reorders(renamed)
  prove every label in start.labels { renamed.labels.has(regroup.name_after(renamings, label)) }
  after
}

// Generic code is only proved for the types that it's used with. A run reaches all of the package
// and the laws above, so each function at the end of this file proves them for one pair of types.
pub data Run<Label: Key + Copy + Owned, Member: Key + Copy + Owned> {
  groups: List<Group<Label, Member>>,
  retired: List<Label>,
  resting: List<Group<Label, Member>>,
  renamings: List<Renaming<Label>>,
  label: Label,
  first: Request<Label, Member>,
  later: List<Request<Label, Member>>,
}

fn Run.play(self) -> Bool {
  start = Labeling<Label, Member>.new(@groups, @retired, @resting)
  _ = rename_then_regroup(start, @renamings, @first)
  drop_then_regroup(saved_and_restored(start), @label, @first, @later)
}

// This stands for a caller's own type of id.
pub data Record { name: Text, number: Int }

pub fn text_labels_int_members(run: Run<Text, Int>) -> Bool { run.play() }
pub fn text_labels_text_members(run: Run<Text, Text>) -> Bool { run.play() }
pub fn int_labels_int_members(run: Run<Int, Int>) -> Bool { run.play() }
pub fn int_labels_text_members(run: Run<Int, Text>) -> Bool { run.play() }
pub fn record_labels_record_members(run: Run<Record, Record>) -> Bool { run.play() }
pub fn u32_labels_tuple_members(run: Run<u32, (u8, Text)>) -> Bool { run.play() }

// A release proves the package again for the caller's types, and a proof that's quick for those
// above can reach its limit on a type that has only a few values.
pub type Shard = Int where 0 <= it <= 7
pub type Day = monday | tuesday | wednesday | thursday | friday | saturday | sunday

pub fn shard_labels_text_members(run: Run<Shard, Text>) -> Bool { run.play() }
pub fn day_labels_shard_members(run: Run<Day, Shard>) -> Bool { run.play() }
