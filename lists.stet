// Helpers for any list, and terms for claims about one.

pub fn items_in<T: Key + Copy + Owned>(items: [T], others: [T]) -> List<T> {
  claim result == items.filter(item => others.has(item))

  included = Set.of(others)
  items.filter(item => included.has(item))
}

pub fn items_not_in<T: Key + Copy + Owned>(items: [T], others: [T]) -> List<T> {
  claim result == items.filter(item => not others.has(item))

  excluded = Set.of(others)
  items.filter(item => not excluded.has(item))
}

pub spec fn are_distinct<T: Exact>(items: [T]) -> Bool {
  every i in 0..items.size {
    every j in 0..i { items[i] != items[j] }
  }
}

// No item has a smaller key than one before it.
pub spec fn rises<T: Exact>(items: [T], key: fn(T) -> Int) -> Bool {
  every i in 0..items.size {
    every j in 0..i { key(items[j]) <= key(items[i]) }
  }
}
