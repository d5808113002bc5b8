// Checks a matching that wasn't found by proved code alone: an auction's, or one that was put
// together from parts.
part of matching

// The check adds up the prices of all the rows and all the columns. With at most this many of each,
// that's no more terms than there can be edges, so the sum can't overflow.
const max_checked_count = max_edges / 2

// A matching, and prices that are meant to show that no other gains more.
type Certificate { columns: List<Size?>, row_prices: List<i128>, column_prices: List<i128> }

// If the prices cover every edge, no matching can gain more than their total, since it uses each
// row and column at most once. So one that gains that much is the best.
fn Certificate.is_valid(self, edges: [Edge]) -> Bool {
  proved require are_distinct_pairs(edges), @can_be_checked(edges)
  claim never panics
  claim if result { gains_most(edges, @columns) }
  claim result == @adds_up(edges)

  if @columns.size != @row_prices.size or has_repeats(@columns, @column_prices.size) {
    return false
  }

  if @row_prices.any(price => price < 0) or @column_prices.any(price => price < 0) { return false }
  if not edges.all(edge => is_covered(edge, @row_prices, @column_prices)) { return false }

  prove every other: List<Size?> {
    if is_matching(other) {
      total_gain(edges, other) <= @row_prices.sum() + @column_prices.sum()
    }
  } by {
    prices_bound_gain(edges, other, @row_prices, @column_prices, 0)
  }

  // No sum overflows on the way to its total.
  prove every n in 0..=edges.size {
    0
      <= edges[..n].sum(edge => if @columns[edge.row] == edge.column { i128(edge.gain) } else { 0 })
      <= n * max_gain
  }

  prove every n in 0..=@row_prices.size { 0 <= @row_prices[..n].sum() <= @row_prices.sum() }
  prove every n in 0..=@column_prices.size {
    0 <= @column_prices[..n].sum() <= @column_prices.sum()
  }

  gain = edges.sum(edge => if @columns[edge.row] == edge.column { i128(edge.gain) } else { 0 })
  gain == @row_prices.sum() + @column_prices.sum()
}

// Only prices that are in range go to the check, so that its sums can't overflow.
fn Certificate.can_be_used(self, edges: [Edge]) -> Bool {
  proved require are_distinct_pairs(edges),
    are_in_order(edges, @row_prices.size, @column_prices.size),
    are_edges(@columns, edges)
  proved require edges.size <= max_edges,
    max(@row_prices.size, @column_prices.size) <= max_checked_count
  claim never panics
  claim if result { @adds_up(edges) }

  are_in_range(@row_prices) and are_in_range(@column_prices) and @is_valid(edges)
}

fn are_in_range(prices: [i128]) -> Bool {
  claim if result { prices.sum() <= prices.size * max_gain }

  prices.all(price => 0 <= price <= max_gain)
}

// Leaves out any pair that isn't an edge, as the check requires.
fn along_edges(partners: [Size?], edges: [Edge]) -> List<Size?> {
  proved require every edge in edges { edge.row < partners.size }
  claim never panics
  claim result.size == partners.size and are_edges(result, edges)

  var columns = List<Size?>.filled(partners.size, none)
  for edge in edges {
    if partners[edge.row] == edge.column { columns[edge.row] = edge.column }
  }

  columns
}

// Every row and column that's named has a price, and none is so large that a sum would overflow.
spec fn Certificate.can_be_checked(self, edges: [Edge]) -> Bool {
  edges.size <= max_edges
    and are_in_order(edges, @row_prices.size, @column_prices.size)
    and are_edges(@columns, edges)
    and (every price in @row_prices { price <= max_gain })
    and (every price in @column_prices { price <= max_gain })
    and @row_prices.sum() + @column_prices.sum() <= max_edges * max_gain
}

fn has_repeats(columns: [Size?], column_count: Size) -> Bool {
  claim result == not is_matching(columns)

  var is_taken = List.filled(column_count, false)
  for row, found in columns {
    invariant every column in 0..column_count { is_taken[column] == columns[..row].has(column) }

    column = found else continue
    if is_taken[column] { return true }
    is_taken[column] = true
  }

  false
}

// Returns the row that has each column.
fn holders_of(columns: [Size?], column_count: Size) -> List<Size?> {
  proved require is_matching(columns)
  proved require every found in columns {
    if found is some(column) { column < column_count }
  }

  claim never panics
  claim result.size == column_count
  claim every row, found in columns {
    if found is some(column) { result[column] == row }
  }

  claim every column, holder in result {
    if holder is some(row) { row < columns.size and columns[row] == column }
  }

  var holders = List<Size?>.filled(column_count, none)
  for row, column in columns {
    // `holders` is the inverse of the rows that are done.
    invariant every done in 0..row {
      if columns[done] is some(taken) { holders.get(taken) == some(some(done)) }
    }

    if column is some(taken) { holders[taken] = row }
  }

  holders
}

fn is_covered(edge: Edge, row_prices: [i128], column_prices: [i128]) -> Bool {
  edge.gain <= row_prices[edge.row] + column_prices[edge.column]
}

// The check gives no bonus. The proof that ties are broken gives each pair a bonus of 1.
spec fn covers(row_prices: [Int], column_prices: [Int], edge: Edge, bonus: Int) -> Bool {
  edge.row < row_prices.size
    and edge.column < column_prices.size
    and edge.gain + bonus <= row_prices[edge.row] + column_prices[edge.column]
}

// Each edge that's used spends the prices of its ends, which no other edge that's used needs.
proof fn prices_bound_gain(
  edges: [Edge],
  columns: [Size?],
  row_prices: [Int],
  column_prices: [Int],
  bonus: Int,
) {
  require are_distinct_pairs(edges), is_matching(columns)
  require every price in row_prices { price >= 0 }
  require every price in column_prices { price >= 0 }
  require every edge in edges {
    if is_used(edge, columns) { covers(row_prices, column_prices, edge, bonus) }
  }

  claim total_gain(edges, columns) + bonus * pair_count(edges, columns)
    <= row_prices.sum() + column_prices.sum()
  decreases edges.size

  last = edges.last() else return
  rest = edges[..edges.size - 1]
  if is_used(last, columns) {
    prices_bound_gain(
      rest,
      columns,
      row_prices.with_item_at(last.row, 0),
      column_prices.with_item_at(last.column, 0),
      bonus,
    )
  } else {
    prices_bound_gain(rest, columns, row_prices, column_prices, bonus)
  }
}
