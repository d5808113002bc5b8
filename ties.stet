// Of the matchings that gain the most, finds one with the most pairs.
//
// The final prices show which those are: they only use edges that have no slack, and leave out no
// row or column that has a price. So a chain of swaps along such edges, from a free row to a free
// column, adds a pair and gains just as much. When no chain is left, there's no pair to add.
//
// Adding a little to each gain would break these ties too, but can make the search several times
// slower. It's proved that this finds the most pairs, in the terms of proofs/chains.stet.
part of matching

// A row that a chain has reached. `start` is the free row that the chain began at, and `previous`
// is the position of the link whose row would take this one's column.
type Link { row: Size, start: Size, previous: Size }

// Whether a chain goes on to every column that it could, or just the first. Only a wide sweep shows
// that no chain is left. But if many rows tie for the same columns, its first chain takes them all.
type Breadth = narrow | wide

type Pairing {
  // The columns that each row has an edge to with no slack.
  choices: List<List<Size>>,
  // The column of each row, and the row of each column.
  columns: List<Size?>,
  holders: List<Size?>,
  // The rows and the columns that the current sweep has reached.
  links: List<Link> = [],
  is_reached: List<Bool>,
}

fn with_most_pairs(found: Certificate, edges: [Edge]) -> List<Size?> {
  proved require are_distinct_pairs(edges), found.adds_up(edges), are_edges(found.columns, edges)
  claim never panics
  claim terminates
  claim result.size == found.columns.size and is_best(edges, result) and are_edges(result, edges)

  proof best_matching_is_tight(found, edges)
  var pairing = Pairing.new(found, edges)
  spec first = pairing
  loop {
    decreases pairing.free_row_count()

    _ = pairing.sweep(:narrow)
    if not pairing.sweep(:wide) { break }
  }

  proof no_chain_means_best(found, edges, first, pairing)
  pairing.columns
}

fn Pairing.new(found: Certificate, edges: [Edge]) -> Pairing {
  proved require found.adds_up(edges), are_edges(found.columns, edges)
  proved require is_tight(edges, found.columns, found.row_prices, found.column_prices, 0)
  claim never panics
  claim terminates
  claim result.columns == found.columns and result.holders.size == found.column_prices.size
  claim found.has_choices(result.choices, edges) and result.is_paired_but_for(none)

  var choices = List.filled(found.row_prices.size, List<Size>())
  for at, edge in edges {
    invariant found.has_choices(choices, edges[..at])

    if edge.gain == found.row_prices[edge.row] + found.column_prices[edge.column] {
      choices[edge.row].push(edge.column)
    }
  }

  holders = holders_of(found.columns, found.column_prices.size)
  Pairing { choices, columns: found.columns, holders, is_reached: List.filled(holders.size, false) }
}

// Grows chains from all the free rows at once, breadth first, and swaps along each that gets to a
// free column. Returns whether any did. Chains from different rows never cross, so one can be in
// another's way until the next sweep.
fn Pairing.sweep(edit self, breadth: Breadth) -> Bool {
  proved require @is_paired_but_for(none)
  claim never panics
  claim terminates
  claim @is_paired_but_for(none) and @extends(old self)
  claim @free_row_count() + Int(result) <= (old self).free_row_count()
  claim result or breadth is :narrow or @has_no_chain()

  @start_chains()
  var has_swapped = false, at = 0
  while at < @links.size {
    // A swap leaves the chains from other starts as they were.
    invariant @is_paired_but_for(none) and @extends(old self) and @has_links() and @has_chains()
    invariant @free_row_count() + Int(has_swapped) <= (old self).free_row_count()
    invariant has_swapped or breadth is :narrow or (@has_linked_all() and @has_followed(at))
    decreases @columns.size - at

    if @columns[@links[at].start] is none and @follow(at, breadth) is some(free) {
      @swap_along(at, free)
      has_swapped = true
    }

    proof pigeonhole_in_range(@links, link => link.row, 0, @columns.size)
    at += 1
  }

  has_swapped
}

fn Pairing.start_chains(edit self) {
  proved require @is_paired_but_for(none)
  claim never panics
  claim @has_only_reached(old self) and @has_links() and @has_chains() and @has_linked_all()
  claim @links.size <= @columns.size

  @is_reached = List.filled(@holders.size, false)
  @links.clear()
  for row, column in @columns {
    invariant every link in @links {
      link.row < row and link.start == link.row and @columns[link.row] is none
    }

    if column is none { @links.push(Link { row, start: row, previous: 0 }) }
  }
}

// Adds a link for the holder of each new column that this link's row could take, or of the first,
// unless it finds one that's free, which it returns.
fn Pairing.follow(edit self, at: Size, breadth: Breadth) -> Size? {
  proved require @is_paired_but_for(none), @has_links(), @has_chains(), at < @links.size
  claim never panics
  claim @has_only_reached(old self)
    and @has_only_linked(old self)
    and @has_links()
    and @has_chains()
  claim if result is some(free) {
    @can_take(at, free) and @holders[free] is none
  } else if breadth is :wide {
    @has_reached_choices(@links[at].row) and if (old self).has_linked_all() { @has_linked_all() }
  }

  link = @links[at]
  for index, column in @choices[link.row] {
    invariant @has_links() and @has_chains()
    invariant every done in @choices[link.row][..index] { @is_reached[done] }

    if @is_reached[column] { continue }
    @is_reached[column] = true
    row = @holders[column] else return column
    @links.push(Link { row, start: link.start, previous: at })
    if breadth is :narrow { break }
  }

  none
}

// Gives the free column to the last link's row, and each row's old column to the row before it.
fn Pairing.swap_along(edit self, last: Size, free: Size) {
  proved require @is_paired_but_for(none), @has_links(), @has_chains(), @can_take(last, free)
  proved require @holders[free] is none, @columns[@links[last].start] is none
  claim never panics
  claim terminates
  claim @is_paired_but_for(none) and @extends(old self) and @has_links() and @has_chains()
  claim @links == old @links and @free_row_count() < (old self).free_row_count()

  var at = last, column = free
  loop {
    invariant @links == old @links and @is_reached == old @is_reached and @extends(old self)
    invariant @is_paired_but_for(column) and @has_links() and @can_take(at, column)
    invariant @links[at].start == @links[last].start
    invariant every other, link in @links {
      (other > at and link.start == @links[last].start)
        or @columns[link.row] == (old @columns)[link.row]
    }

    decreases at

    link = @links[at]
    @holders[column] = link.row
    column = replace(edit @columns[link.row], column) else return
    at = link.previous
  }
}
