# Reviews

## 2027-01-08, after renaming was added
I found one bug, in speed. I saw no wrong answer, lost data or panic.

### Bug: a regrouping takes minutes, or seconds if the old groups are listed the other way round
**Input.** 400,000 members in 70,000 groups. Half are rated, and go from teams of four to tiers of four by rating. The other half all weigh the same, and go from 20,000 shards to 20,001.

```stet
import random
import local/regroup { Labeling }

fn shards(count: Size) -> List<List<Int>> {
  var groups = List.filled(count, List<Int>())
  for key in 0..200_000 { groups[key % count].push(200_000 + key) }
  groups
}

fn main() {
  var rng = random.new(7)
  weights = List.filled_by(400_000, m => if m < 200_000 { rng.below(1_000_000) } else { 1000 })
  rated = List.filled_by(200_000, m => m)
  olds = rated.chunks(4).map(g => copy g) + shards(20_000)
  news = rated.sorted_by(m => weights[m]).chunks(4).map(g => copy g) + shards(20_001)
  for groups in [olds, olds.reversed()] {
    before = Labeling<Int, Int>.new([]).regroup(groups, _ => 1, n => n).labeling
    start = Clock.monotonic()
    kept = before.regroup(news, m => weights[m], n => n).kept_weight
    Console.print("{kept} in {Clock.monotonic() - start}")
  }
}
```

**Right answer.** About 3 s in either order. The halves share no member or group, and alone they take 2.4 s and 0.1 s. README.md's slowest case is a minute for a million members.

**What it did.** Built with `stet build`, the first call took 2.6 s and the second **276 s**. Both kept 25016452085. With both halves and the shard counts halved, it's the first order that's slow, at 65 s, so a caller can't avoid this by choosing an order. With teams and tiers of ten, at full size and reversed, it took 116 s.

README.md does warn that some input can take quadratic time. I count this as a bug since each half is an ordinary regrouping. I only saw it with both kinds in one call.

### Gaps for the owner to decide
- **A mistaken renaming can't be undone, and can cost a spare owner for good.** This is NOTES.md's open question. Rename new0 to Dev by mistake, and then Dev to Bo. Dev is now retired, and no history says so. A later regrouping whose pool is just Dev fails with `:out_of_labels`. Renaming new0 to Bo and back is refused too, and so is a swap in several calls through a temporary name. The ticket doesn't ask for old names to retire.
- **A misspelled key in saved JSON is ignored without a word.** `{"groups":[],"retierd":["new0"]}` restores with nobody retired, and the next regrouping hands out new0 again. It takes a file that's written by hand, which is today the only way to undo a renaming once the earlier labeling is gone.

### What else I tried
All of it was from a separate project that imports the package.
- **Renaming:** a chain in one list, a repeated call, a name that the fresh labels offer later, empty groups, and optional labels, including none. Renaming 50,000 labels always took half the time of regrouping or less, also with long labels, long members, one huge group and two million retired labels.
- **Saving as JSON:** empty and odd text, the largest Int, u64 and i128, bytes, tuples, optionals and three million members all came back equal. Text that's cut short, a repeated key and a missing `groups` were refused.
- **Speed of regrouping:** some 2,700 shapes of 200,000 members, with drifting tiers, shifted ranges and grids, catch-all groups, uneven sizes and many kinds of weights. Apart from the bug, the slowest took 13 s. At a million members, the slowest that I tried took 83 s, in groups of three with nearly equal weights, with four runs at once.
- **Speed of coming back:** 45 shapes of resting labels, many of which remember the same members. The slowest took 11 s, for 333,333 labels that remember three members each.
