// What holds while chains of swaps add pairs, and why the matching is the best once none is left.
part of matching

// A row's choices are the columns of its edges that have no slack.
spec fn Certificate.has_choices(self, choices: [List<Size>], edges: [Edge]) -> Bool {
  choices.size == @row_prices.size
    and (every edge in edges {
      if has_no_slack(@row_prices, @column_prices, edge, 0) { choices[edge.row].has(edge.column) }
    })
    and every row, columns in choices {
      every column in columns {
        any edge in edges {
          edge.row == row
            and edge.column == column
            and has_no_slack(@row_prices, @column_prices, edge, 0)
        }
      }
    }
}

// Rows and columns agree on who has what, except for a column that's being handed on.
spec fn Pairing.is_paired_but_for(self, loose: Size?) -> Bool {
  @choices.size == @columns.size
    and @is_reached.size == @holders.size
    and (every columns in @choices {
      every column in columns { column < @holders.size }
    })
    and (every row, found in @columns {
      if found is some(column) {
        column != loose
          and column < @holders.size
          and @holders[column] == row
          and @choices[row].has(column)
      }
    })
    and every column, holder in @holders {
      if column != loose and holder is some(row) { row < @columns.size and @columns[row] == column }
    }
}

// Each row and column that had a partner still has one.
spec fn Pairing.extends(self, earlier: Pairing) -> Bool {
  identical(@choices, earlier.choices)
    and @columns.size == earlier.columns.size
    and @holders.size == earlier.holders.size
    and (every row, found in @columns { found is not none or earlier.columns[row] is none })
    and every column, holder in @holders { holder is not none or earlier.holders[column] is none }
}

spec fn Pairing.free_row_count(self) -> Int { @columns.count(found => found is none) }

// Nothing has changed but the notes that a sweep keeps.
spec fn Pairing.has_only_reached(self, earlier: Pairing) -> Bool {
  identical(@choices, earlier.choices)
    and identical(@columns, earlier.columns)
    and identical(@holders, earlier.holders)
    and @is_reached.size == earlier.is_reached.size
}

// Those notes have only been added to.
spec fn Pairing.has_only_linked(self, earlier: Pairing) -> Bool {
  @links.size >= earlier.links.size
    and (every at, link in earlier.links { @links[at] == link })
    and @is_reached.size == earlier.is_reached.size
    and every column, was_reached in earlier.is_reached { @is_reached[column] or not was_reached }
}

// A sweep starts at the free rows, and gets to another by reaching its column.
spec fn Pairing.has_reached(self, row: Int) -> Bool {
  0 <= row < @columns.size
    and if @columns[row] is some(column) { column < @is_reached.size and @is_reached[column] }
}

spec fn Pairing.has_reached_choices(self, row: Int) -> Bool {
  0 <= row < @choices.size
    and every column in @choices[row] { column < @is_reached.size and @is_reached[column] }
}

// Each link is for a different row, which the sweep has reached.
spec fn Pairing.has_links(self) -> Bool {
  @links.all_distinct(link => link.row)
    and every link in @links { link.start < @columns.size and @has_reached(link.row) }
}

// Until its start gets a column, each link leads back there through rows that can swap.
spec fn Pairing.has_chains(self) -> Bool {
  every at, link in @links {
    if link.start < @columns.size and link.row < @columns.size and @columns[link.start] is none {
      if @columns[link.row] is some(column) {
        link.previous < at
          and @links[link.previous].start == link.start
          and @can_take(link.previous, column)
      } else {
        link.row == link.start
      }
    }
  }
}

spec fn Pairing.can_take(self, at: Int, column: Size) -> Bool {
  0 <= at < @links.size
    and @links[at].row < @choices.size
    and @choices[@links[at].row].has(column)
    and column < @is_reached.size
    and @is_reached[column]
}

// No free column has been reached, and each row that has been is in a chain that's still open.
spec fn Pairing.has_linked_all(self) -> Bool {
  @has_only_reached_taken()
    and (every link in @links { link.start < @columns.size and @columns[link.start] is none })
    and every row in 0..@columns.size {
      if @has_reached(row) {
        any link in @links { link.row == row }
      }
    }
}

spec fn Pairing.has_only_reached_taken(self) -> Bool {
  @is_reached.size == @holders.size
    and every column, holder in @holders { holder is not none or not @is_reached[column] }
}

spec fn Pairing.has_followed(self, count: Int) -> Bool {
  count <= @links.size and every at in 0..count { @has_reached_choices(@links[at].row) }
}

// The sweep went everywhere that it could, and found no free column.
spec fn Pairing.has_no_chain(self) -> Bool {
  @has_only_reached_taken() and every row in 0..@columns.size {
    if @has_reached(row) { @has_reached_choices(row) }
  }
}

// If any price were higher than the matching needs, a lower total would still bound its gain.
proof fn best_matching_is_tight(found: Certificate, edges: [Edge]) {
  require are_distinct_pairs(edges), found.adds_up(edges)
  claim is_tight(edges, found.columns, found.row_prices, found.column_prices, 0)

  prove every row, price in found.row_prices {
    price == 0 or any edge in edges {
      is_used(edge, found.columns)
        and edge.row == row
        and has_no_slack(found.row_prices, found.column_prices, edge, 0)
    }
  } by {
    if price > 0 and not any edge in edges {
      is_used(edge, found.columns)
        and edge.row == row
        and has_no_slack(found.row_prices, found.column_prices, edge, 0)
    } {
      prices_bound_gain(
        edges,
        found.columns,
        found.row_prices.with_item_at(row, price - 1),
        found.column_prices,
        0,
      )
    }
  }

  prove every column, price in found.column_prices {
    price == 0 or any edge in edges {
      is_used(edge, found.columns)
        and edge.column == column
        and has_no_slack(found.row_prices, found.column_prices, edge, 0)
    }
  } by {
    if price > 0 and not any edge in edges {
      is_used(edge, found.columns)
        and edge.column == column
        and has_no_slack(found.row_prices, found.column_prices, edge, 0)
    } {
      prices_bound_gain(
        edges,
        found.columns,
        found.row_prices,
        found.column_prices.with_item_at(column, price - 1),
        0,
      )
    }
  }
}

// The prices still show that no matching gains more. Raise by 1 those of the columns that the last
// sweep reached and the rows that it didn't, and they show the same with a bonus of 1 for each
// pair.
proof fn no_chain_means_best(found: Certificate, edges: [Edge], first: Pairing, last: Pairing) {
  require are_distinct_pairs(edges), found.adds_up(edges)
  require is_tight(edges, found.columns, found.row_prices, found.column_prices, 0)
  require first.columns == found.columns, first.holders.size == found.column_prices.size
  require found.has_choices(first.choices, edges), first.is_paired_but_for(none)
  require last.extends(first), last.is_paired_but_for(none), last.has_no_chain()
  claim is_best(edges, last.columns) and are_edges(last.columns, edges)

  prove is_matching(last.columns) and are_edges(last.columns, edges)
  prove is_tight(edges, last.columns, found.row_prices, found.column_prices, 0)

  row_prices = range_list(0, last.columns.size)
    .map(row => found.row_prices[row] + Int(not last.has_reached(row)))
  column_prices = range_list(0, last.holders.size)
    .map(column => found.column_prices[column] + Int(last.is_reached[column]))

  // An edge with slack already covers its bonus, and one with none has an end that was raised.
  prove every edge in edges { covers(row_prices, column_prices, edge, 1) }

  // A pair's row is reached just when its column is, so only one of them was raised.
  prove is_tight(edges, last.columns, row_prices, column_prices, 1)
  tight_prices_equal_gain(edges, last.columns, found.row_prices, found.column_prices, 0)
  tight_prices_equal_gain(edges, last.columns, row_prices, column_prices, 1)
  prove every other: List<Size?> {
    if is_matching(other) { is_no_better(edges, other, last.columns) }
  } by {
    prices_bound_gain(edges, other, found.row_prices, found.column_prices, 0)
    prices_bound_gain(edges, other, row_prices, column_prices, 1)
  }
}
