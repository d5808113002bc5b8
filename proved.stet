// Laws about whole regroupings. This file is only here for its proofs, and users can't import it.
import ./regroup { Labeling, Leftovers, Pin, Regrouping }

// The arguments of one call. Tables stand for its two functions, since a function that takes a
// closure is only proved for those that it's given.
pub data Request {
  groups: List<List<Int>>,
  weights: Map<Int, Int>,
  fresh_labels: List<Text>,
  pins: List<Pin<Text>>,
  leftovers: Leftovers,
}

pub spec fn Request.is_valid_for(self, before: Labeling<Text, Int>) -> Bool {
  weights = before.members_among(@groups).map(member => @weights.get(member) else 0)
  (every member: Int { not regroup.is_listed_twice(member, @groups) })
    and (every weight in weights { weight >= 0 })
    and weights.sum() <= Int.max_value()
    and (every pin in @pins {
      0 <= pin.group < @groups.size
        and not before.retired.has(pin.label)
        and every other in @pins { (other.label == pin.label) == (other.group == pin.group) }
    })
    and @fresh_labels.all_distinct(label => label)
    // This is enough even if every group needs one, and every old or retired label is among them.
    and @fresh_labels.size >= @groups.size + before.labels.size + before.retired.size
}

pub fn regrouped(before: Labeling<Text, Int>, request: Request) -> Regrouping<Text, Int> {
  claim never panics
  claim terminates
  claim if request.is_valid_for(before) { succeeds }

  before.regroup(
    request.groups,
    member => request.weights.get(member) else 0,
    n => request.fresh_labels.get(n),
    request.pins,
    request.leftovers,
  )
}

// Once a label has gone out of use, no run of regroupings brings it back.
pub fn drop_then_regroup(
  start: Labeling<Text, Int>,
  label: Text,
  first: Request,
  later: [Request],
) -> Bool {
  claim if succeeds { result }

  var current = regrouped(start, first).labeling
  if not start.labels.has(label) or current.labels.has(label) { return true }
  for request in later {
    invariant current.retired.has(label)

    current = regrouped(current, request).labeling
  }

  not current.labels.has(label)
}
