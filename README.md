# regroup
Hands existing owners or labels to freshly computed groups so that the most members keep the one they had, and reports splits, merges and retirements. Use it after you recompute clusters, routes or teams, so that only what really moved appears to.

Add it to a Stet project with `stet add DIR local/regroup`, where DIR is this folder.

```stet
import local/regroup { Group, Labeling }

fn main() {
  before = Labeling<Text, Int>.new([
    Group { label: "red", members: [1, 2, 3] },
    Group { label: "blue", members: [4, 5] },
  ])

  after = before.regroup([[3, 4, 5], [1, 2], [6]], weight_of: _ => 1, fresh_label: n => "team{n}")
  Console.print(after.labeling.labels.join(" "))  // blue red team0
  for move in after.moves {
    Console.print("{move.member}: {move.from} to {move.to}")  // 3: red to blue
  }
}
```

demo/main.stet hands delivery routes to drivers, with weights, a pin and the history. Run it with `stet run demo/main.stet`.

## The call
Labels and members can be of any type that can be a Map's key. No member may be in two groups.

| Argument of `regroup` | What it is |
|-|-|
| `groups` | The new groups, each a list of members. |
| `weight_of` | Gives a member's weight, an Int of 0 or more. The total has to fit in an Int. When weights tie, the labeling that keeps more members wins. |
| `fresh_label` | Offers labels for groups that get no old one, when called with 0, 1, 2 and so on. Those that are in use or retired are skipped. For a fixed pool, write `n => spare.get(n)`. |
| `pins` (optional) | Each `Pin { label, group }` gives an old or a new label to the new group at that position. |
| `leftovers` (optional) | An old label that can keep none of its members retires. With `:reassign`, which suits owners, it first goes to any group that has no label. |

| Field of the result | What it is |
|-|-|
| `labeling` | The new groups with their labels. It has `labels`, `groups()`, `label_of(member)` and `retired`. |
| `moves` | Each member whose label changed, with both labels and its weight. |
| `joined`, `left` | The members that are only in the new groups, or only in the old ones. They aren't moves. |
| `kept_weight` | The weight of the members that kept their label. |
| `history` | The `splits` and `merges`, with the size and weight of each share, and the labels that were `retired` and `created`. |

Bad input fails with a `Problem`, such as `:duplicate_member(7)` or `:out_of_labels`. problem.stet lists them.

**Start each regrouping from the last one's `labeling`,** since that's what remembers the retired labels. Between runs, save both `groups()` and `retired.keys()`, and restore them with `Labeling<Text, Int>.new(groups, retired)`, using your own types.

## Speed
A million members in 100,000 groups take about 0.2 s when the new groups resemble the old ones. If the two are unrelated, that's about 1 s with equal weights, and 5 to 20 s with unequal ones. Ten million members in a million groups take about 4 s, or 35 s if unrelated. test/large.stet times several shapes.

## What's proved
These hold whenever `regroup` returns a result. They're proved for Text labels and Int members, with any weights.
- The groups come back as they were given. Each has one label, and no label goes to two groups.
- Every pin is honored.
- An old label that no new group has is retired, and no later regrouping brings it back.
- `moves` lists exactly the members whose label changed, each with its old and new label. `joined`, `left`, `kept_weight` and the history's `retired` and `created` are exact too.

## What's checked on every call
- No other labeling that honors the pins keeps more weight in place, or the same weight and more members.
- If the groups are unchanged apart from their order, and no pin says otherwise, nobody moves.

The search for the best labeling isn't proved. It ends with a check of its answer, and panics if that fails. It's proved that any answer that passes the check keeps both rules.

## What's only tested
- That valid input gets a result, without a failure or a panic, and that bad input gets the right `Problem`.
- The splits and merges, and the weight on each move.
- That unchanged empty groups keep their labels, and which groups get leftover and fresh labels.
- That the order of the new groups doesn't decide who moves.

tests/model.tests compares runs of random regroupings with a model that tries every labeling.
