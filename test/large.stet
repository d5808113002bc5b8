// Regroups a million members in several shapes, checks the answers and prints the times.
import random
import regroup { Labeling, Regrouping }
import ./helpers/shapes { labeled, million, million_in }
import ./helpers/timing { timed }

const member_count = million

// Prints the time, and checks that all the weight is accounted for.
fn checked(
  name: Str,
  before: Labeling<Int, Int>,
  weights: [Int],
  groups: List<List<Int>>,
) -> Regrouping<Int, Int> {
  (result, time) = timed(() => before.regroup(groups, member => weights[member], n => n))
  Console.print("  {name}: {result.moves.size} moves in {time.ms()} ms")
  if result.kept_weight + result.moves.sum(move => move.weight) != weights.sum() {
    panic("some weight neither stays nor moves")
  }

  result
}

// When the groups shift by half, each half shares an old group with one neighbor and a new group
// with the other. So any halves can stay, as long as no two are neighbors. This returns the most
// weight that can, and the most members that have that weight.
fn most_kept_by_halves(weights: [Int], size: Size) -> (Int, Int) {
  var most = (0, 0), without_last = (0, 0)
  for half in weights.chunks(size / 2) {
    with_half = (without_last.0 + half.sum(), without_last.1 + half.size)
    without_last = most
    if with_half > most { most = with_half }
  }

  most
}

fn try_shapes(edit rng: random.Rng, group_count: Size, weights: [Int]) {
  size = member_count / group_count
  groups = million_in(group_count, member => member / size)
  before = labeled(groups)

  reversed = checked("reversed", before, weights, groups.reversed())
  if reversed.labeling.labels != before.labels.reversed() { panic("a label didn't stay") }

  shifted = checked(
    "shifted by half",
    before,
    weights,
    million_in(group_count + 1, member => (member + size / 2) / size),
  )
  if (shifted.kept_weight, member_count - shifted.moves.size)
      != most_kept_by_halves(weights, size) {
    panic("the best halves should stay")
  }

  drifted = checked("a tenth drifted", before, weights, million_in(group_count, member => {
    if member % 10 == 0 { rng.below(group_count) } else { member / size }
  }))

  if drifted.labeling.labels != before.labels { panic("a label followed a stray member") }
  _ = checked("unrelated", before, weights, million_in(group_count, _ => rng.below(group_count)))
}

// In a ring, each old group sends one member on to the next place. The first keeps two where they
// are, the last none, and the others one. So as many members stay if the last label retires as if
// all the labels move along.
fn try_tied_rings(length: Size, weight: Int) {
  group_count = member_count / 2
  next = List.filled_by(group_count, at => at - at % length + (at + 1) % length)
  groups = million_in(group_count, member => {
    if member % (2 * length) == 2 * length - 1 { next[member / 2] } else { member / 2 }
  })

  before = labeled(groups)
  result = checked(
    "rings of {length}, with weights of {weight}",
    before,
    List.filled(member_count, weight),
    million_in(group_count, member => {
      is_last = member / 2 % length == length - 1
      if is_last or member % 2 == 1 { next[member / 2] } else { member / 2 }
    }),
  )

  for label, place in next {
    if result.labeling.labels[place] != label { panic("a label retired over a tie") }
  }
}

fn main() {
  var rng = random.new(1)
  heaviest = Int.max_value() / member_count

  // Any nine members outweigh one, so a group that loses a tenth of them has to keep its label.
  for (least, most) in [(1, 1), (200, 1_000), (heaviest / 2, heaviest)] {
    weights = List.filled_by(member_count, _ => least + rng.below(most - least + 1))
    for group_count in [1_000, 100_000] {
      Console.print("{group_count} groups, with weights from {least} to {most}")
      try_shapes(edit rng, group_count, weights)
    }
  }

  Console.print("{member_count / 2} groups that tie")
  for length in [2, 1_000, member_count / 2] {
    for weight in [0, heaviest] { try_tied_rings(length, weight) }
  }
}
