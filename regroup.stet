// Hands existing owners or labels to freshly computed groups, so that the most members keep the one
// they had.

pub module

import json { Json }
import ./draft { Draft }
import ./lists { are_distinct, items_in, items_not_in, rises }
import ./matching { Edge }

part absences
part edges
part fates
part handout
part history
part labeling
part moves
part overlaps
part partition
part problem
part refusals
part renaming
part rules
part snapshot
part rounds/best, rounds/empty, rounds/fresh, rounds/leftovers, rounds/pinned, rounds/remembered
part proofs/fates, proofs/optimal, proofs/saving, proofs/shares, proofs/tally, proofs/unchanged

// Says that the new group at this position must get this label, which can be old, resting or new.
pub data Pin<Label: Owned> { label: Label, group: Int }

// What becomes of an old label that can't keep any of its members.
pub type Leftovers =
  | retire    // This suits names, which would mislead on a group of strangers.
  | reassign  // It goes to a group that has no label, if there is one. This suits owners.
  | rest      // The same, but it rests if there's none, and resting labels can come back.

pub data Regrouping<Label: Key + Copy + Owned, Member: Key + Copy + Owned> {
  // The new groups with their labels. Start the next regrouping from this.
  labeling: Labeling<Label, Member>,
  // The total weight of the members that keep their label.
  kept_weight: Int,
  // The members whose label changed, in the order of the old groups.
  moves: List<Move<Label, Member>>,
  // The members that are only in the new groups, and only in the old ones. These aren't moves.
  joined: List<Member>,
  left: List<Member>,
  history: History<Label>,
}

// Labels new groups so as to keep the most weight in place that the pins and the absences allow.
// Among the ways to do that, it keeps the most members, and then leaves the most labels with a
// member of their own.
//
// `weight_of` is only asked about members that are in both an old group and a new one.
//
// `fresh_label` names the groups that get no old label. It's called with 0, 1, 2 and so on, and
// returns a different label each time, or none if it has no more. Those that are in use, resting
// or retired are skipped, so the same function serves for every regrouping.
//
// Labels that are `away` or `leaving` get no group. Those that are away rest, and the others
// retire.
pub fn Labeling.regroup(
  self,
  take groups: List<List<Member>>,
  weight_of: pure fn(Member) -> Int,
  fresh_label: fn(Int) -> Label?,
  pins: [Pin<Label>] = [],
  leftovers: Leftovers = :retire,
  away: [Label] = [],
  leaving: [Label] = [],
) -> Regrouping<Label, Member> fails Problem<Label, Member> {
  spec absent = away + leaving

  // Input is only refused for a fault that it has.
  claim if fails problem {
    problem.is_true_of(self, old groups, weight_of, pins, away, leaving)
  }

  claim if fails :out_of_labels {
    any n in 0..old groups.size + @label_count() { fresh_label(n) is none }
  }

  claim if fails :repeated_fresh_label(label) {
    any n: Size {
      fresh_label(n) == label and any earlier in 0..n { fresh_label(earlier) == label }
    }
  }

  // Bad lists, groups and weights are never accepted. Nor are bad pins, since they can't be
  // honored.
  claim if succeeds { @can_do_without(away, leaving, pins) }
  claim if succeeds {
    (every member: Member { not is_listed_twice(member, old groups) })
      and (every member in @members_among(old groups) { weight_of(member) >= 0 })
      and @members_among(old groups).sum(member => weight_of(member)) <= Int.max_value()
  }

  claim if succeeds { result.labeling.partition.groups == old groups }
  claim if succeeds { result.labeling.honors(pins, absent) }
  claim if succeeds {
    result.labeling.retires_unused(self, leftovers, away, leaving)
      and result.labeling.rests_the_others(self)
  }

  // No label is lost or made up. A Labeling's own claims say that none is in two states at once.
  claim if succeeds {
    every label: Label {
      result.labeling.has_had(label) == (@has_had(label) or result.labeling.labels.has(label))
    }
  }

  // An owner that could be reassigned is never retired to make way for a fresh one, and with :rest,
  // none is left resting for one either.
  claim if succeeds and leftovers is :reassign {
    result.labeling.reuses_first(@labels, pins, absent)
  }

  claim if succeeds and leftovers is :rest {
    result.labeling.reuses_first(@in_use_or_resting(), pins, absent)
  }

  // Without :rest, only a pin brings a label back.
  claim if succeeds and leftovers is not :rest {
    every label in result.labeling.labels { is_pinned(label, pins) or not @is_resting(label) }
  }

  claim if succeeds {
    result.kept_weight == @weight_kept_by(result.labeling, weight_of)
  }

  // No other labeling of these groups that honors the pins and the absences keeps more weight,
  // members or labels in place, in that order.
  claim if succeeds {
    every rival: Labeling<Label, Member> {
      if rival.partition.groups == old groups and rival.honors(pins, absent) {
        @is_kept_no_better_by(rival, result.labeling, weight_of)
      }
    }
  }

  // If the groups are unchanged apart from their order, every label stays and no fresh one is
  // needed.
  claim every same: Labeling<Label, Member> {
    if same.partition.groups == old groups and same.honors(pins, absent) and same.reorders(self) {
      not fails :out_of_labels
        and if succeeds { result.labeling.reorders(self) and result.moves.is_empty() }
    }
  }

  // Nor does any member's label change if empty groups have come or gone as well.
  claim if succeeds {
    every same: Labeling<Label, Member> {
      if same.partition.groups == old groups
          and same.honors(pins, absent)
          and same.agrees_with(self) {
        result.labeling.agrees_with(self)
      }
    }
  }

  claim if succeeds { are_the_moves(result.moves, self, result.labeling) }
  claim if succeeds {
    every move in result.moves { move.weight == weight_of(move.member) }
  }

  claim if succeeds {
    are_only_in(result.joined, result.labeling, self)
      and are_only_in(result.left, self, result.labeling)
  }

  claim if succeeds {
    result.history.has_the_splits_and_merges(self, result.labeling, weight_of)
  }

  claim if succeeds {
    result.history.has_the_changes_of_label(self, result.labeling)
  }

  partition = partition_of<Label, Member>(groups)
  proof members_among_partition(self, partition)
  survivors = survivors_of<Label, Member>(@partition, partition, weight_of)
  overlaps = overlaps_of(survivors)
  check_absences(self, pins, away, leaving)
  labeling = hand_out(self, partition, overlaps, fresh_label, pins, leftovers, away, leaving)
  proof no_label_is_lost(self, labeling, leftovers, away, leaving)
  proof overlaps_measure_kept(self, labeling, weight_of, survivors, overlaps)
  prove every rival: Labeling<Label, Member> {
    if rival.partition.groups == labeling.partition.groups and rival.honors(pins, absent) {
      @is_kept_no_better_by(rival, labeling, weight_of)
    }
  } by {
    same_groups_same_members(self, rival, labeling)
    overlaps_measure_kept(self, rival, weight_of, survivors, overlaps)
  }

  prove every same: Labeling<Label, Member> {
    if same.partition.groups == labeling.partition.groups
        and same.honors(pins, absent)
        and same.agrees_with(self) {
      labeling.agrees_with(self)
    }
  } by {
    best_agrees_if_any_does(self, same, labeling, survivors, overlaps)
  }

  prove identical(survivors.map(survivor => survivor.member), @members_also_in(labeling))
  moves = moves_of(survivors, self, labeling)
  history = history_of(overlaps, self, labeling)
  proof history_is_exact(history, self, labeling, weight_of, survivors, overlaps)

  Regrouping {
    kept_weight: kept_weight_of(overlaps, @labels, labeling.labels),
    moves,
    joined: labeling.partition.members_not_in(@partition),
    left: @partition.members_not_in(labeling.partition),
    history,
    labeling,
  }
}
