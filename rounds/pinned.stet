// Gives each pinned label its group, and refuses a pin that can't be honored.
part of regroup

fn give_pinned_labels<Label: Key + Copy + Owned, Member: Owned>(
  edit draft: Draft<Label>,
  pins: [Pin<Label>],
  retired: Set<Label>,
) fails Problem<Label, Member> {
  proved require every found in draft.labels { found is none }
  proved require every pin in pins { not draft.absent.has(pin.label) }
  claim draft.extends(old draft)
  claim if fails problem { problem.is_true_of_pins(pins, draft.labels.size, retired) }

  claim if succeeds {
    every pin in pins {
      draft.labels.get(pin.group) == some(some(pin.label)) and not retired.has(pin.label)
    }
  }

  claim every group, found in draft.labels {
    found == (old draft).labels[group]
      or any pin in pins { pin.group == group and found == pin.label }
  }

  claim every labels: List<Label> {
    if (old draft).leads_to(labels) and every pin in pins {
      labels.get(pin.group) == pin.label and not retired.has(pin.label)
    } {
      succeeds
    }
  }

  for pin in pins {
    if not 0 <= pin.group < draft.labels.size { fail :no_such_group(pin.group) }
    if retired.has(pin.label) { fail :retired_label(pin.label) }
    if draft.labels[pin.group] == pin.label { continue }  // The same pin was listed before.
    if not draft.is_free(pin.label) { fail :duplicate_label(pin.label) }
    if not draft.is_open(pin.group) { fail :group_pinned_twice(pin.group) }
    draft.give(pin.group, pin.label)
  }
}
