// Once every row has joined, the prices pass the check.
part of matching

spec fn Certificate.adds_up(self, edges: [Edge]) -> Bool {
  @columns.size == @row_prices.size
    and is_matching(@columns)
    and (every price in @row_prices { 0 <= price <= max_gain })
    and (every price in @column_prices { 0 <= price <= max_gain })
    and (every edge in edges { covers(@row_prices, @column_prices, edge, 0) })
    and total_gain(edges, @columns) == @row_prices.sum() + @column_prices.sum()
    and total_gain(edges, @columns) <= edges.size * max_gain
}

proof fn final_prices_add_up(solver: Solver, found: Certificate, edges: [Edge]) {
  require are_distinct_pairs(edges), are_rows_of(solver.rows, edges)
  require solver.is_sound(), solver.is_settled_but_for(none)
  require every row in 0..solver.rows.size { solver.covers(row) }
  require found.columns == solver.rows.map(row => row.column)
  require found.row_prices == solver.rows.map(row => row.price)
  require found.column_prices == solver.columns.map(column => column.price)
  claim found.adds_up(edges) and are_edges(found.columns, edges)

  tight_prices_equal_gain(edges, found.columns, found.row_prices, found.column_prices, 0)
}

spec fn has_no_slack(row_prices: [Int], column_prices: [Int], edge: Edge, bonus: Int) -> Bool {
  edge.row < row_prices.size
    and edge.column < column_prices.size
    and edge.gain + bonus == row_prices[edge.row] + column_prices[edge.column]
}

// Each edge that's used gains just the prices of its ends, and nothing else has a price.
spec fn is_tight(
  edges: [Edge],
  columns: [Size?],
  row_prices: [Int],
  column_prices: [Int],
  bonus: Int,
) -> Bool {
  (every edge in edges {
    if is_used(edge, columns) { has_no_slack(row_prices, column_prices, edge, bonus) }
  })
    and (every row, price in row_prices {
      price == 0 or any edge in edges { is_used(edge, columns) and edge.row == row }
    })
    and every column, price in column_prices {
      price == 0 or any edge in edges { is_used(edge, columns) and edge.column == column }
    }
}

proof fn tight_prices_equal_gain(
  edges: [Edge],
  columns: [Size?],
  row_prices: [Int],
  column_prices: [Int],
  bonus: Int,
) {
  require are_distinct_pairs(edges), is_matching(columns)
  require is_tight(edges, columns, row_prices, column_prices, bonus)
  claim total_gain(edges, columns) + bonus * pair_count(edges, columns)
    == row_prices.sum() + column_prices.sum()
  claim total_gain(edges, columns) <= edges.size * max_gain
  decreases edges.size

  last = edges.last() else return
  rest = edges[..edges.size - 1]
  if is_used(last, columns) {
    tight_prices_equal_gain(
      rest,
      columns,
      row_prices.with_item_at(last.row, 0),
      column_prices.with_item_at(last.column, 0),
      bonus,
    )
  } else {
    tight_prices_equal_gain(rest, columns, row_prices, column_prices, bonus)
  }
}
