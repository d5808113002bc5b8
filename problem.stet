part of regroup

// Why a call was refused. Groups are numbered from 0, in the order that they were given. An absent
// label is one that's away or leaving.
pub type Problem<Label: Owned, Member: Owned> =
  | duplicate_member(Member)  // It's in two groups, or twice in one.
  | duplicate_label(Label)    // Two groups have it, or it's pinned to two.
  | retired_label(Label)      // It's retired, yet in use, resting, pinned, absent or in a renaming.
  | no_such_group(Int)        // A pin names a position that no new group has.
  | group_pinned_twice(Int)   // Two different labels are pinned to it.
  | negative_weight(Member)
  | too_heavy      // The weights add up to more than an Int can hold.
  | out_of_labels  // A group needs a fresh label, and there are no more.
  | repeated_fresh_label(Label)
  | duplicate_resting_label(Label)  // It's resting twice, or is both resting and in use.
  | unknown_label(Label)            // It's absent or renamed, but was never in use or resting.
  | away_and_leaving(Label)
  | pinned_but_absent(Label)  // It's pinned, and is also away or leaving.
  | two_new_names(Label)      // It's renamed to two different names.
  | name_taken(Label)         // Two labels would have this name after the renamings.

Problem<Label: Owned + Shown, Member: Owned + Shown> is Shown {
  fn text(self) -> Text {
    match self {
      :duplicate_member(member) => "member {member} is listed twice"
      :duplicate_label(label) => "label {label} is given to two groups"
      :retired_label(label) => "label {label} is retired"
      :no_such_group(group) => "a label is pinned to group {group}, which doesn't exist"
      :group_pinned_twice(group) => "two labels are pinned to group {group}"
      :negative_weight(member) => "member {member} has a negative weight"
      :too_heavy => "the weights add up to more than {Int.max_value()}"
      :out_of_labels => "a group needs a fresh label, and there are no more"
      :repeated_fresh_label(label) => "fresh label {label} was offered twice"
      :duplicate_resting_label(label) => "resting label {label} is listed twice"
      :unknown_label(label) => "label {label} is neither in use nor resting"
      :away_and_leaving(label) => "label {label} is both away and leaving"
      :pinned_but_absent(label) => "label {label} is pinned, but is away or leaving"
      :two_new_names(label) => "label {label} is given two different names"
      :name_taken(name) => "two labels would both be named {name}"
    }
  }
}
