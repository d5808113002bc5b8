part of regroup

// The labels that get no group this time. Those that are away rest, and those that leave retire.
type Absences<Label: Key + Copy + Owned> { away: Set<Label>, leaving: Set<Label> }

fn absences_of<Label: Key + Copy + Owned, Member: Key + Copy + Owned>(
  before: Labeling<Label, Member>,
  pins: [Pin<Label>],
  away: [Label],
  leaving: [Label],
) -> Absences<Label> fails Problem<Label, Member> {
  absences = Absences { away: Set.of(away), leaving: Set.of(leaving) }
  if away.is_empty() and leaving.is_empty() { return absences }

  known = Set.of(before.known_labels())
  for label in away + leaving {
    if before.retired.has(label) { fail :retired_label(label) }
    if not known.has(label) { fail :unknown_label(label) }
    if absences.away.has(label) and absences.leaving.has(label) { fail :away_and_leaving(label) }
  }

  for pin in pins {
    if absences.has(pin.label) { fail :pinned_but_absent(pin.label) }
  }

  absences
}

fn Absences.has(self, label: Label) -> Bool { @away.has(label) or @leaving.has(label) }
