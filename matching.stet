// Finds the most valuable matching of rows to columns, given a gain for some of their pairs.
//
// This is the Hungarian method on a sparse graph. Every row and column has a price, and the prices
// of an edge's two ends always add up to at least its gain. The excess is the edge's slack. Rows
// join one at a time, each by the chain of swaps with the least slack, which Dijkstra's algorithm
// finds. A search only looks at the rows that compete with the one that's joining.
//
// The search isn't proved. Its final prices go to a check that is, in certificate.stet.

import random

part certificate

pub type Gain = i128 where 0 < it <= 1 << 120

pub data Edge { row: Size, column: Size, gain: Gain }

// Returns the column of each row, or none for a row that's best left out. The edges have to be in
// order of their rows. Ties depend on that order, and never on how the columns are numbered.
pub fn best_matching(row_count: Size, column_count: Size, edges: [Edge]) -> List<Size?> {
  proved require are_distinct_pairs(edges)
  claim result.size == row_count and is_best(edges, result)

  found = solve(row_count, column_count, edges)
  if not found.is_valid(edges) {
    panic("the search ends with prices that show its matching is best")
  }

  found.columns
}

pub spec fn is_best(edges: [Edge], columns: [Size?]) -> Bool {
  is_matching(columns) and every other: List<Size?> {
    if is_matching(other) { total_gain(edges, other) <= total_gain(edges, columns) }
  }
}

// No two rows have the same column.
pub spec fn is_matching(columns: [Size?]) -> Bool {
  every i in 0..columns.size {
    every j in 0..i { columns[i] is none or columns[i] != columns[j] }
  }
}

pub spec fn total_gain(edges: [Edge], columns: [Size?]) -> Int {
  edges.sum(edge => if is_used(edge, columns) { edge.gain } else { 0 })
}

pub spec fn is_used(edge: Edge, columns: [Size?]) -> Bool {
  edge.row < columns.size and columns[edge.row] == edge.column
}

pub spec fn are_distinct_pairs(edges: [Edge]) -> Bool {
  edges.all_distinct(edge => (edge.row, edge.column))
}

fn solve(row_count: Size, column_count: Size, edges: [Edge]) -> Certificate {
  claim result.columns.size == row_count

  var solver = Solver.new(row_count, column_count, edges)

  // If rows join in order, each may search back over all the others, as when ranges of keys have
  // shifted. A shuffle makes such a chain take n log n steps. Its seed is fixed, so answers repeat.
  var order = List.filled_by(row_count, row => row), rng = random.new(0)
  rng.shuffle(edit order)
  for row in order { solver.join(row) }

  Certificate {
    columns: solver.rows.map(row => row.column),
    row_prices: solver.rows.map(row => row.price),
    column_prices: solver.columns.map(column => column.price),
  }
}

type Row { edges: [Edge], price: i128 = 0, column: Size? = none }

type Column {
  price: i128 = 0,
  row: Size? = none,
  // The row whose search last reached this column, the least slack that it took to get here, and
  // the row that it came from. Naming the search saves clearing these for the next one.
  searched_for: Size? = none,
  distance: i128 = 0,
  reached_from: Size = 0,
}

// A chain of swaps ends when its last row takes a free column, or goes without one.
type Ending { distance: i128, row: Size, column: Size? }

type Visit { distance: i128, column: Size }

fn is_nearer(a: Visit, b: Visit) -> Bool { a.distance < b.distance }

type Solver {
  rows: List<Row>,
  columns: List<Column>,
  // The columns that the current search has yet to visit, and those that it has visited.
  frontier: Heap<Visit> = Heap(),
  visited: List<Size> = [],
}

fn Solver.new(row_count: Size, column_count: Size, edges: [Edge]) -> Solver {
  var rows = List<Row>(), end = 0
  for row in 0..row_count {
    start = end
    while end < edges.size and edges[end].row == row { end += 1 }
    rows.push(Row { edges: edges[start..end] })
  }

  if end < edges.size { panic("the edges are in order of their rows") }
  Solver { rows, columns: List.filled(column_count, Column {}) }
}

// Turns the best matching of the rows so far into the best one that may use this row too.
fn Solver.join(edit self, newcomer: Size) {
  var price: i128 = 0
  for edge in @rows[newcomer].edges { price = max(price, edge.gain - @columns[edge.column].price) }
  @rows[newcomer].price = price

  ending = @search(newcomer)
  @adjust_prices(newcomer, ending.distance)
  @swap_along(newcomer, ending)
}

// Returns the end of the chain of swaps that has the least slack.
fn Solver.search(edit self, newcomer: Size) -> Ending {
  @frontier.clear()
  @visited.clear()
  var best = Ending { distance: @rows[newcomer].price, row: newcomer, column: none }
  @explore(newcomer, newcomer, 0, edit best)
  while @frontier.pop(is_nearer) is some(visit) and visit.distance < best.distance {
    // A column is queued again when a shorter way to it turns up.
    if visit.distance > @columns[visit.column].distance { continue }
    @visited.push(visit.column)
    @explore(newcomer, @holder(visit.column), visit.distance, edit best)
  }

  best
}

// Tries each thing that a row could do if it lost its column.
fn Solver.explore(edit self, newcomer: Size, row: Size, row_distance: i128, edit best: Ending) {
  without_column = row_distance + @rows[row].price
  if without_column < best.distance {
    best = Ending { distance: without_column, row, column: none }
  }

  for edge in @rows[row].edges {
    edit column = @columns[edge.column]
    distance = without_column + column.price - edge.gain
    if distance >= best.distance { continue }
    if column.row is none {
      best = Ending { distance, row, column: edge.column }
    } else if column.searched_for != newcomer or distance < column.distance {
      column.searched_for = newcomer
      column.distance = distance
      column.reached_from = row
      @frontier.push(Visit { distance, column: edge.column }, is_nearer)
    }
  }
}

// Takes all the slack out of the chain that was found, and leaves no edge with less than none.
fn Solver.adjust_prices(edit self, newcomer: Size, chain_distance: i128) {
  @rows[newcomer].price -= chain_distance
  for column in @visited {
    change = chain_distance - @columns[column].distance
    @columns[column].price += change
    @rows[@holder(column)].price -= change
  }
}

// Goes back along the chain, handing each row's old column to the row before it.
fn Solver.swap_along(edit self, newcomer: Size, ending: Ending) {
  var row = ending.row, column = ending.column
  loop {
    if column is some(taken) { @columns[taken].row = row }
    column = replace(edit @rows[row].column, column)
    if row == newcomer { return }
    row = @columns[column else panic("a row is reached through its column")].reached_from
  }
}

fn Solver.holder(self, column: Size) -> Size {
  @columns[column].row else panic("only a column that's taken is queued")
}
