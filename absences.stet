// Labels that are away or leaving are absent, and get no group.
part of regroup

fn check_absences<Label: Key + Copy + Owned, Member: Key + Copy + Owned>(
  before: Labeling<Label, Member>,
  pins: [Pin<Label>],
  away: [Label],
  leaving: [Label],
) fails Problem<Label, Member> {
  claim never panics
  claim succeeds == before.can_do_without(away, leaving, pins)
  claim if fails problem { problem.is_true_of_absences(before, pins, away, leaving) }

  absent = away + leaving
  if absent.is_empty() { return }
  if items_not_in(absent, before.labels_in_use_or_resting()).first() is some(label) {
    if before.retired.has(label) { fail :retired_label(label) }
    fail :unknown_label(label)
  }

  if items_in(away, leaving).first() is some(label) { fail :away_and_leaving(label) }
  if items_in(absent, pins.map(pin => pin.label)).first() is some(label) {
    fail :pinned_but_absent(label)
  }
}
