# regroup
This package hands existing owners or labels to freshly computed groups, so that the most members keep the one they had. When you recompute clusters, routes or teams, the new groups have no names, and naming them arbitrarily makes everything appear to move. Give the package the old labeled groups, the new groups and a weight for each member. It returns a label for each new group, the members who really move, and a history of splits, merges and retirements.

## A first regrouping
Make a project and add the package to it, where DIR is the path of this folder.

```sh
stet new teams tool empty
cd teams
stet add DIR local/regroup
```

Put this program in src/main.stet, and run it with `stet run src/main.stet`.

```stet
import local/regroup { Group, Labeling }

fn main() {
  before = Labeling<Text, Int>.new([
    Group { label: "red", members: [1, 2, 3] },
    Group { label: "blue", members: [4, 5] },
  ])

  after = before.regroup([[3, 4, 5], [1, 2], [6]], weight_of: _ => 1, fresh_label: n => "team{n}")
  Console.print(after.labeling.labels.join(" "))
  for move in after.moves {
    Console.print("{move.member} moves from {move.from} to {move.to}")
  }
}
```

It prints the label of each new group, and the one member who moves.

```text
blue red team0
3 moves from red to blue
```

The other examples below are whole programs too, and each is followed by what it prints. For a larger one, run `stet run demo/main.stet` in this folder. It hands delivery routes to drivers, with weights, a pin and the history.

## The arguments and the result
Labels and members can be of any type that can be a Map's key, can be copied and borrows nothing. No member may be in two groups.

| Argument of `regroup` | What it is |
|-|-|
| `groups` | The new groups, each a list of members. |
| `weight_of` | Gives a member's weight, an Int of 0 or more. It's only asked about members that are in both an old and a new group, and their total has to fit in an Int. |
| `fresh_label` | Offers labels for groups that get no old one, when called with 0, 1, 2 and so on. Those that are in use, resting or retired are skipped, and one that's offered twice is refused. For a fixed pool, write `n => spare.get(n)`. |
| `pins` (optional) | Each `Pin { label, group }` gives an old, a resting or a new label to the new group at that position, counting from 0. So a misspelled pin isn't refused, but creates a label. |
| `leftovers` (optional) | An old label that can keep none of its members retires. With `:reassign`, which suits owners, it first goes to any group that has no label. With `:rest`, it does that too, but rests instead of retiring, and resting labels can come back. |
| `away` (optional) | Labels that get no group this time. They rest, or go on resting. |
| `leaving` (optional) | Labels that get no group, and retire. |

| Field of the result | What it is |
|-|-|
| `labeling` | The new groups with their labels. It has `labels`, `groups()`, `label_of(member)`, `resting`, `retired`, `rename(renamings)` and `snapshot()`. |
| `moves` | Each member whose label changed, with both labels and its weight. |
| `joined`, `left` | The members that are only in the new groups, or only in the old ones. They aren't moves. |
| `kept_weight` | The weight of the members that kept their label. |
| `history` | The `splits` and `merges`, with the size and weight of each share, and the labels that were `retired` or `created`, `began_resting` or `came_back`. |

Bad input fails with a `Problem`, such as `:duplicate_member(7)` or `:out_of_labels`. They are all listed in problem.stet.

Of the labelings that honor the pins, `away` and `leaving`, the best keeps the most weight in place, then the most members, and then leaves the most old labels with at least one of their own members, even one that weighs 0. That holds with `:reassign` and `:rest` too. If a tie is left, the order of the old groups and their members decides it. But no order decides how many labels retire, or how many fresh ones are needed.

**Start each regrouping from the last one's `labeling`,** since that's what remembers the resting and retired labels.

## Resting
A resting label has no group, isn't retired, and is never taken as a fresh one. It remembers the members of its last group. `labeling.resting` lists these labels with their members, longest resting first.

```stet
import local/regroup { Group, Labeling }

fn main() {
  monday = Labeling<Text, Int>.new([
    Group { label: "Ann", members: [1, 2] },
    Group { label: "Bo", members: [3, 4] },
  ])

  tuesday = monday.regroup([[3, 4]], _ => 1, _ => none, leftovers: :rest, away: ["Ann"])
  Console.print("resting: {tuesday.history.began_resting.join(" ")}")
  wednesday = tuesday.labeling.regroup([[3, 4], [1, 5]], _ => 1, _ => none, leftovers: :rest)
  Console.print("working: {wednesday.labeling.labels.join(" ")}")
}
```

```text
resting: Ann
working: Bo Ann
```

A label in `away` or `leaving` has to be in use or resting, and can't be pinned or in both lists. The lists work with every choice of `leftovers`, and win even if the groups are unchanged.

A resting label only comes back by a pin or with `:rest`. With `:rest`, the pins, the best labeling and the empty groups are settled first, whatever resting labels remember. The groups that still have no label then get these, unless they're away or leaving:
1. Resting labels that remember some of their members, so that the most members in all are with a label that remembers them. Weights don't count here.
2. Leftover old labels, as with `:reassign`.
3. The other resting labels, longest resting first.
4. Fresh labels.

Moves, `joined`, `left`, the kept weight, splits and merges only compare the old groups with the new. So a member that only a resting label remembered has joined.

## Renaming
`rename` returns a labeling in which some labels have new names, and leaves the one that you started from unchanged.

```stet
import local/regroup { Group, Labeling, Renaming }

fn main() {
  before = Labeling<Text, Int>.new([Group { label: "new0", members: [1, 2] }])
  named = before.rename([Renaming { from: "new0", to: "Bo" }])
  Console.print("in use: {named.labels.join(" ")}")
  Console.print("retired: {named.retired.keys().join(" ")}")
}
```

```text
in use: Bo
retired: new0
```

A label in use keeps its group, and a resting one keeps what it remembers and its place. There are no moves and no history. The renamings in a list all happen at once, so two labels can swap names. Repeating a renaming is harmless, and so is renaming a label to the name that it has.

**An old name retires,** unless the same list gives it to another label. So it's never taken as a fresh one, and a later call can't rename a label back to it.

| The whole list is refused if | With |
|-|-|
| It renames a label that's neither in use nor resting. | `:unknown_label`, or `:retired_label` if that's retired |
| It gives one label two different names. | `:two_new_names` |
| A new name is retired. | `:retired_label` |
| Two labels, in use or resting, would have the same name. | `:name_taken` |

## Saving
`snapshot()` returns all that a labeling remembers, as a plain `Snapshot { groups, retired, resting }`. It can be written as JSON if your labels and members can.

```stet
import json
import local/regroup { Group, Labeling, Snapshot }

fn main() {
  today = Labeling<Text, Int>.new([Group { label: "Ann", members: [1, 2] }], retired: ["Eve"])
  text = json.encode(today.snapshot())
  Console.print(text)

  restored = Labeling<Text, Int>.restore(regroup.read_json<Snapshot<Text, Int>>(text))
  Console.print("the same: {restored == today}")
}
```

```text
{"groups":[{"label":"Ann","members":[1,2]}],"retired":["Eve"],"resting":[]}
the same: true
```

**Read it with `read_json`,** which refuses any key that a saved value doesn't have, at any depth, with a `json.Error` that names the key. `json.decode` skips such a key, so a misspelled `retired` would bring those labels back.

`retired` and `resting` may be left out, so groups and retired labels that you saved before still restore, as they do with `Labeling<Text, Int>.new(groups, retired)`. To start with spare owners, make one by hand, such as `Snapshot { groups: [], resting: [Group { label: "Di", members: [] }] }`. Restoring refuses a label that's listed twice among those in use and resting or is also retired, and a member that's listed twice among the groups or by one resting label.

## Speed
A million members in 100,000 groups take about 0.2 s when the new groups resemble the old ones. If the two are unrelated, that's about 1 s with equal weights, and 5 to 10 s with weights that are drawn at random. Ten million members in a million groups take about 4 s, or 35 s if unrelated. Some input takes minutes, and is listed at the end of this section.

Bringing back 50,000 labels among a million members takes about as long as regrouping that many: 0.2 s, or 0.6 s if the new groups are unrelated to what they remember. Each call copies what the resting labels remember.

Renaming 50,000 labels among a million members takes about 0.03 s, or 0.1 s if the members are texts, which is a quarter or less of the time to regroup them. Each call copies all the members, so put many renamings in one list.

Parts that share no member or group take about as long together as apart, in any order. Parts that up to ten members join usually take a quarter longer, and seldom twice as long. The worst that was seen is just over three times, with a catch-all group whose members all weigh the same. In these examples, members weigh their ratings, which go up to a million, so few of them share one.

| Regrouping | Together | Apart |
|-|-|-|
| A million rated members from teams of 100 to tiers, and a million unchanged groups of one | 3.5 s | 3.5 s |
| 200,000 rated members from teams of four to tiers, and 200,000 from 20,000 shards to 20,001 | 1.8 s | 1.7 s |
| Half of that, with one member going from a shard to a tier | 0.8 s | 0.8 s |

Each call also takes about 0.5 s for every million labels that have been retired.

These are known to be far slower:
- **Tiers by a rating that many members share, and that is also their weight.** With whole ratings drawn evenly from 1 to 1,000, going from teams of ten to tiers of ten took 10 to 52 s for 250,000 members, depending on the draw. With ratings up to a million, it took about 1 s. A million members took 199 s, and in teams and tiers of four the call was stopped, unfinished, after 270 s.
- **Many tiny, unrelated groups.** A million members going from teams of three or four to tiers take 20 s or more, even if few of them share a rating.
- **A grid whose tiles all shift,** so that every label ties between its neighbors. A million members in tiles of four can take 15 s, and four million over a minute.
- **Parts that dozens of members join.** They may be solved as one, which can take ten times as long as they do apart, or more.

## What's proved
The compiler proves what's listed here for every input, within the limits under "Where the proofs stop".

Valid input gets a result.
- `regroup` always ends, and never panics.
- It succeeds if the groups, weights, pins, `away` and `leaving` are as described above, and `fresh_label` has enough labels and repeats none. What's proved to be enough is one for each new group, plus one for each old, resting or retired label.
- A repeated member, a pin that can't be honored or a label that can't be away or leaving is always refused. So is a bad weight, unless its member joins or leaves.
- Any `Problem` from `regroup` or `Labeling.new` names a fault that the input really has. For `:out_of_labels`, it's only proved that `fresh_label` had fewer labels than the number above, and not that a group needed one.

Every regrouping keeps these rules.
- The groups come back as they were given. Each has one label, and no label goes to two groups.
- Every pin is honored, and no label that's away or leaving has a group.
- Every label that you've had is exactly one of in use, resting and retired. No later regrouping brings a retired one back.
- The labels that retire are those that are leaving and, except with `:rest`, the old groups' labels that get no group and aren't away.
- The other labels that get no group rest, longest resting first and then in the order of the old groups, and each remembers just the members of its last group.
- With `:reassign`, a fresh label is only taken once every old label has a group, or is away or leaving. With `:rest`, that goes for the resting labels too.
- Without `:rest`, only a pin brings a resting label back.
- No other labeling that honors the pins, `away` and `leaving` keeps more weight in place, or the same weight and more members, or the same of both and more old labels with a member of their own.
- If the groups are unchanged apart from their order, and no pin, `away` or `leaving` says otherwise, every label stays, even on an empty group. Nobody moves, and no fresh label is needed.
- `moves` lists exactly the members whose label changed, each once, with its weight and its old and new label. `joined`, `left` and the history's `retired`, `created`, `began_resting` and `came_back` are exact too, with no repeats, and so is `kept_weight`.
- The history lists each split and merge once, and none that didn't happen. Each has all its shares once, heaviest first, with their true sizes and weights.

`rename` always ends, and never panics.
- It refuses just the lists that are described above, and its `Problem` names a fault that the list really has.
- Each listed label gets its new name, and the others keep theirs. No group's members change, nor anything that a resting label remembers, nor the order of either.
- No two labels share a name, and no retired name comes back. The names that retire are just the old ones that no label has any more.
- If you then regroup with the same groups, with no pins and nobody away or leaving, nobody moves and no fresh label is needed. Each member has its label's new name, and each label that was in use still is.

A labeling's snapshot always restores, and gives back the very same labeling, with everything in the same order. So it gives the same answers.

`regroup` has two ways to find the best labeling: a search, and an auction that's tried on the groups where the search is slow. The search is proved to find it, also when it goes on from an auction. The auction's answer is checked on every call, and if that check fails, the search carries on. Parts that share no group are solved apart. Their joint answer is checked on every call too, and if that fails, they're solved as one.

### Where the proofs stop
- **Types.** They cover Text or Int labels with Text or Int members, u32 labels with tuples for members, one record type used for both, labels from 0 to 7 with Text members, and a variant of seven labels with members from 0 to 7. Other types run the same code, and one more line in proved.stet has the prover try another pair.
- **Your two functions.** They cover any weights and any fresh labels, as long as `weight_of` and `fresh_label` return, and `fresh_label` has no effects.
- **Time and memory.** They set no limit on either, and assume that memory doesn't run out. The section on speed lists the input that's known to be slow.
- **Saving.** A resting or retired label is only remembered between runs if you save and restore it. The proof goes from a labeling to its `Snapshot` and back. Writing that as JSON, reading it and refusing a stray key are only tested.

## What's only tested
These are checked by tests, on chosen and random input, and aren't proved:
- That a pool with just enough fresh labels doesn't run out.
- That resting labels get back the most members that they can. The search is proved to find the best matching, but counting what each label remembers of each group is only tested.
- Which groups get leftover, resting and fresh labels, and that a label only goes to strangers by a pin, or with `:reassign` or `:rest`.
- The order of the splits and merges, and that of two shares that weigh the same, the one with more members comes first.
- The order in which old names retire, and that a renamed label stays on the very same empty group when there are several.
- That the order of the new groups doesn't decide who moves.
- That no order of groups or members decides how many labels retire, how many fresh ones are taken, or whether they run out.
- That the auction finds an answer, that the parts' joint answer passes its check, that ordinary groupings are quick, and that parts take about as long together as apart. Input that's slow for both the search and the auction can still take quadratic time or worse.

Most of those tests compare runs of small random regroupings with a slow model, which tries every labeling and every way to bring labels back. Others look for a better labeling of up to 60 groups, or regroup a million members or more and check the answers and the times.

## If a release stops in this package
`stet release` proves some of the package's claims again for your types. If it stops because a search in deps/ "reached its limit", pass plain Ints or Texts as the labels and members, and convert them in your own code.

No type is known to stop a plain program's release, but that's only ruled out for those that are listed under "Where the proofs stop". It's likeliest for a type that has only a few values, if your own claims or a `must` line rely on the package's. Some proofs reach their limit with Bools or a small variant as members.

## Working on the package
Start reading at regroup.stet, which has the main call and its claims. The top of handout.stet lists the rounds in which labels are handed out, and the top of matching.stet says how the best labeling is found. NOTES.md has the rules that a change has to keep.

To check a change, run `stet prove --thorough`, and then `stet test --thorough --scripts`. The second runs the tests, and the scripts in test/, which time large input and run the examples above. Each script begins by saying what it checks. The two scripts in slow/ check that other projects can prove and release with the package. Run those by hand from this folder after you change a claim or a proof.
