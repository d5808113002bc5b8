// Gives the labels that kept no member to the groups that have no label, as `leftovers` says.
part of regroup

fn give_leftovers<Label: Key + Copy + Owned, Member: Key + Copy + Owned>(
  edit draft: Draft<Label>,
  before: Labeling<Label, Member>,
  leftovers: Leftovers,
) {
  spec offered = if leftovers is :rest { before.in_use_or_resting() } else { before.labels }

  claim draft.only_adds(old draft, offered)
  claim if leftovers is not :retire {
    draft.is_full() or every label in offered { draft.has_used(label) }
  }

  match leftovers {
    :retire => {}
    :reassign => draft.give_in_order(before.labels, draft.open_groups())
    :rest => draft.give_in_order(before.labels_in_use_or_resting(), draft.open_groups())
  }
}
