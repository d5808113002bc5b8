// The columns that a search has yet to visit, nearest first.

pub data Visit { distance: i128, column: Size }

pub type Frontier { heap: Heap<Visit> }
  claim is_heap(@heap.items(), is_nearer)
  claim @heap.items().all_distinct(visit => visit)

fn is_nearer(a: Visit, b: Visit) -> Bool { a.distance < b.distance }

pub spec fn Frontier.visits(self) -> [Visit] { @heap.items() }

pub fn Frontier.new() -> Frontier { Frontier { heap: Heap() } }

pub fn Frontier.clear(edit self) {
  claim @visits().is_empty()

  @heap.clear()
}

pub fn Frontier.push(edit self, visit: Visit) {
  proved require not @visits().has(visit)
  claim never panics
  claim terminates
  claim @visits().has(visit) and every other in (old self).visits() { @visits().has(other) }
  claim every other in @visits() { other == visit or (old self).visits().has(other) }

  @heap.push(visit, is_nearer)
}

pub fn Frontier.pop(edit self) -> Visit? {
  claim never panics
  claim terminates
  claim if result is some(visit) {
    (old self).visits().has(visit) and @visits().size < (old self).visits().size
  }

  claim every other in (old self).visits() {
    result is some(visit)
      and visit.distance <= other.distance
      and (other == visit or @visits().has(other))
  }

  claim every other in @visits() { other != result and (old self).visits().has(other) }

  @heap.pop(is_nearer)
}
