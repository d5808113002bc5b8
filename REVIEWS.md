# Reviews

## 2027-01-08, after renaming was added
I found one bug, in speed. I saw no wrong answer, lost data or panic.

### Bug: a regrouping takes minutes, or seconds if the old groups are listed the other way round
**Input.** 400,000 members in 70,000 groups. Half are rated, and go from teams of four to tiers of four by rating. The other half all weigh the same, and go from 20,000 shards to 20,001.

```stet
import random
import local/regroup { Labeling }

fn shards(count: Size) -> List<List<Int>> {
  var groups = List.filled(count, List<Int>())
  for key in 0..200_000 { groups[key % count].push(200_000 + key) }
  groups
}

fn main() {
  var rng = random.new(7)
  weights = List.filled_by(400_000, m => if m < 200_000 { rng.below(1_000_000) } else { 1000 })
  rated = List.filled_by(200_000, m => m)
  olds = rated.chunks(4).map(g => copy g) + shards(20_000)
  news = rated.sorted_by(m => weights[m]).chunks(4).map(g => copy g) + shards(20_001)
  for groups in [olds, olds.reversed()] {
    before = Labeling<Int, Int>.new([]).regroup(groups, _ => 1, n => n).labeling
    start = Clock.monotonic()
    kept = before.regroup(news, m => weights[m], n => n).kept_weight
    Console.print("{kept} in {Clock.monotonic() - start}")
  }
}
```

**Right answer.** About 3 s in either order. The halves share no member or group, and alone they take 2.4 s and 0.1 s. README.md's slowest case is a minute for a million members.

**What it did.** Built with `stet build`, the first call took 2.6 s and the second **276 s**. Both kept 25016452085. With both halves and the shard counts halved, it's the first order that's slow, at 65 s, so a caller can't avoid this by choosing an order. With teams and tiers of ten, at full size and reversed, it took 116 s.

README.md does warn that some input can take quadratic time. I count this as a bug since each half is an ordinary regrouping. I only saw it with both kinds in one call.

### Gaps for the owner to decide
- **A mistaken renaming can't be undone, and can cost a spare owner for good.** This is NOTES.md's open question. Rename new0 to Dev by mistake, and then Dev to Bo. Dev is now retired, and no history says so. A later regrouping whose pool is just Dev fails with `:out_of_labels`. Renaming new0 to Bo and back is refused too, and so is a swap in several calls through a temporary name. The ticket doesn't ask for old names to retire.
- **A misspelled key in saved JSON is ignored without a word.** `{"groups":[],"retierd":["new0"]}` restores with nobody retired, and the next regrouping hands out new0 again. It takes a file that's written by hand, which is today the only way to undo a renaming once the earlier labeling is gone.

### What else I tried
All of it was from a separate project that imports the package.
- **Renaming:** a chain in one list, a repeated call, a name that the fresh labels offer later, empty groups, and optional labels, including none. Renaming 50,000 labels always took half the time of regrouping or less, also with long labels, long members, one huge group and two million retired labels.
- **Saving as JSON:** empty and odd text, the largest Int, u64 and i128, bytes, tuples, optionals and three million members all came back equal. Text that's cut short, a repeated key and a missing `groups` were refused.
- **Speed of regrouping:** some 2,700 shapes of 200,000 members, with drifting tiers, shifted ranges and grids, catch-all groups, uneven sizes and many kinds of weights. Apart from the bug, the slowest took 13 s. At a million members, the slowest that I tried took 83 s, in groups of three with nearly equal weights, with four runs at once.
- **Speed of coming back:** 45 shapes of resting labels, many of which remember the same members. The slowest took 11 s, for 333,333 labels that remember three members each.

## 2027-01-08, a second look
I looked where the review above didn't, and found two more bugs: one in speed, and one that stops a caller's release. I saw no wrong answer, lost data or panic.

### Bug: groups that don't change make a 3 s regrouping take 97 s
**Input.** A million rated members go from teams of 100 to tiers of 100 by rating. Another million are each alone in a group, before and after, as the unmatched records of a clustering are.

```stet
import random
import local/regroup { Labeling }

fn main() {
  var rng = random.new(7)
  weights = List.filled_by(2_000_000, _ => rng.below(1_000_000))
  rated = List.filled_by(1_000_000, m => m)
  teams = rated.chunks(100).map(g => copy g)
  tiers = rated.sorted_by(m => weights[m]).chunks(100).map(g => copy g)
  for count in [0, 1_000_000] {
    loners = List<List<Int>>.filled_by(count, m => [1_000_000 + m])
    before = Labeling<Int, Int>.new([]).regroup(teams + loners, _ => 1, n => n).labeling
    start = Clock.monotonic()
    moves = before.regroup(tiers + loners, m => weights[m], n => n).moves
    Console.print("{count}: {moves.size} moves in {Clock.monotonic() - start}")
  }
}
```

**Right answer.** About 4 s for the second call. The loners compete with nobody, and even two million of them take only 2.4 s by themselves.

**What it did.** Built with `stet build`, the first call took 2.8 s and the second **97 s**, for the same 986,567 moves. It's as slow with the loners listed first, or if they've all left and are in no new group. With a million members in all, half in teams of 50 and half alone, 1.6 s became 47 s. Unlike the bug above, this needs only one part of the input to change.

### Bug: a program whose labels are 0 to 7 can't be released if it renames and regroups
**Input.** This is the whole of a new project, after `stet add`. It has no claim or `must` line of its own.

```stet
import local/regroup { Group, Labeling, Renaming }

type Shard = Int where 0 <= it <= 7

fn main() {
  before = Labeling<Shard, Text>.new([Group { label: 1, members: ["a"] }])
  named = before.rename([Renaming { from: 1, to: 2 }])
  Console.print("{named.regroup([["a"]], _ => 1, _ => none).labeling.labels}")
}
```

**Right answer.** It's released. README.md allows labels of any type that can be a Map's key, can be copied and borrows nothing. It says that the proofs don't cover other types, but not that one can stop a release.

**What it did.** `stet run` and `stet build` work, and it prints `[2]`. But `stet prove` fails, and `stet release` builds nothing: "the proof obligation on renaming.stet:66 isn't proved. The search reached its limit". It failed on every try, and also with labels 0 to 9 and 0 to 15. It's released with 0 to 3, 0 to 31, 1 to 8 or plain Ints, or without the call of `rename`.

### Gap for the owner to decide
- **A misspelled pin retires the label that was meant.** From Ann [1, 2] and Bo [3], regroup with the same groups and `:reassign`, and pin "ann" to group 0. That creates ann and retires Ann, so a later pin of Ann is refused. The history does report it. A pin may name a new label on purpose, but the same slip in `away`, `leaving` or a renaming's `from` is refused.

### What else I tried
- **Answers at sizes that the model tests don't reach:** 1,500 random regroupings of up to 900 groups, mostly from teams to tiers, against a solver of my own in Python. They mixed pins, `away`, `leaving`, resting labels, empty groups, each choice of `leftovers`, and weights from 0 and 1 up to the largest total. All agreed on the best labeling, on how many members resting labels get back, and on who gets each leftover and fresh label. The order of the new groups never changed who moves, and no order changed how many labels retire or are fresh.
- **Other types:** variants, lists, tuples, Chars, Decimals and Moments, through pins, resting, leaving and JSON, and none as a pinned label and as a member. I also released small callers with some 30 pairs of types, and only the three ranges above failed.
- **Other targets:** the package's 97 tests pass as JavaScript and as Wasm.
- **Speed, at a million members:** 100,000 pins, 67,000 labels away or leaving, one group to a million and back, a million empty groups, a full grid of 1,000 by 1,000, and 24 mixes of huge and tiny groups. The slowest took 6 s.
