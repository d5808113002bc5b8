// Finds the most valuable matching of rows to columns, given a gain for some of their pairs.
//
// This is the Hungarian method on a sparse graph. Every row and column has a price, and the prices
// of an edge's two ends always add up to at least its gain. The excess is the edge's slack. Rows
// join one at a time, each by the chain of swaps with the least slack, which Dijkstra's algorithm
// finds. A search only looks at the rows that compete with the one that's joining.
//
// If gains follow the row or the column, nearly all rows compete with each other, and that takes
// quadratic time. auction.stet is quick there, though slow on long chains, so it's only the second
// choice. tries.stet decides when to hold an auction, and crowds.stet for which rows. parts.stet
// lets that be decided for each part of the input by itself.
//
// The search's final prices show that no matching gains more. That's proved, in the terms of
// proofs/search.stet, so `solve` doesn't check them. Only an auction's answer and the parts' joint
// one go to the check in certificate.stet. Last, ties.stet adds all the pairs that it can without
// losing any gain.

import graph { UnionFind }
import random
import ./frontier { Frontier, Visit }
import ./lists { rises }

part auction, certificate, crowds, parts, ties, tries
part proofs/chains, proofs/prices, proofs/search

// Within these limits no total overflows. They allow for all the members that a Map can hold, with
// any weights whose total fits in an Int.
pub const max_edges = (1 << 32) - 1
const max_gain: i128 = 1 << 95

pub type Gain = i128 where 0 < it <= max_gain

pub data Edge { row: Size, column: Size, gain: Gain }

// Returns the column of each row, or none for a row that's best left out. The edges have to be in
// order of their rows. A tie on both gain and pairs depends on that order, and never on how the
// columns are numbered.
pub fn best_matching(row_count: Size, column_count: Size, edges: [Edge]) -> List<Size?> {
  proved require are_distinct_pairs(edges),
    are_in_order(edges, row_count, column_count),
    edges.size <= max_edges
  claim never panics
  claim terminates
  claim result.size == row_count and is_best(edges, result)
  claim are_edges(result, edges)

  found = solve_in_parts(row_count, column_count, edges) else solve(row_count, column_count, edges)
  with_most_pairs(found, edges)
}

pub spec fn is_best(edges: [Edge], columns: [Size?]) -> Bool {
  is_matching(columns) and every other: List<Size?> {
    if is_matching(other) { is_no_better(edges, other, columns) }
  }
}

// The other matching gains less, or as much with no more pairs.
pub spec fn is_no_better(edges: [Edge], other: [Size?], columns: [Size?]) -> Bool {
  total_gain(edges, other) < total_gain(edges, columns)
    or (total_gain(edges, other) == total_gain(edges, columns)
      and pair_count(edges, other) <= pair_count(edges, columns))
}

spec fn gains_most(edges: [Edge], columns: [Size?]) -> Bool {
  is_matching(columns) and every other: List<Size?> {
    if is_matching(other) { total_gain(edges, other) <= total_gain(edges, columns) }
  }
}

// No two rows have the same column.
pub spec fn is_matching(columns: [Size?]) -> Bool {
  every i in 0..columns.size {
    every j in 0..i { columns[i] is none or columns[i] != columns[j] }
  }
}

pub spec fn are_edges(columns: [Size?], edges: [Edge]) -> Bool {
  every row, found in columns {
    found is none or any edge in edges { edge.row == row and edge.column == found }
  }
}

pub spec fn total_gain(edges: [Edge], columns: [Size?]) -> Int {
  edges.sum(edge => if is_used(edge, columns) { edge.gain } else { 0 })
}

pub spec fn pair_count(edges: [Edge], columns: [Size?]) -> Int {
  edges.sum(edge => if is_used(edge, columns) { 1 } else { 0 })
}

pub spec fn is_used(edge: Edge, columns: [Size?]) -> Bool {
  edge.row < columns.size and columns[edge.row] == edge.column
}

pub spec fn are_distinct_pairs(edges: [Edge]) -> Bool {
  edges.all_distinct(edge => (edge.row, edge.column))
}

pub spec fn are_in_order(edges: [Edge], row_count: Int, column_count: Int) -> Bool {
  rises(edges, edge => edge.row)
    and every edge in edges { edge.row < row_count and edge.column < column_count }
}

// Returns a matching that gains the most, with the prices that show it.
fn solve(
  row_count: Size,
  column_count: Size,
  edges: [Edge],
  thresholds: Thresholds = Thresholds {},
) -> Certificate {
  proved require are_distinct_pairs(edges),
    are_in_order(edges, row_count, column_count),
    edges.size <= max_edges
  claim never panics
  claim terminates
  claim result.columns.size == row_count
    and result.column_prices.size == column_count
    and result.adds_up(edges)
    and are_edges(result.columns, edges)

  var solver = Solver.new(row_count, column_count, edges)
  stuck = solver.join_in_tries(edges, thresholds)
  solver.join_all(stuck)
  found = Certificate {
    columns: solver.rows.map(row => row.column),
    row_prices: solver.rows.map(row => row.price),
    column_prices: solver.columns.map(column => column.price),
  }

  proof final_prices_add_up(solver, found, edges)
  found
}

type Row { edges: [Edge], price: i128 = 0, column: Size? = none }

type Column {
  price: i128 = 0,
  row: Size? = none,
  // The row whose search last reached this column, the least slack that it took to get here, and
  // the row that it came from. Naming the search saves clearing these for the next one.
  searched_for: Size? = none,
  distance: i128 = 0,
  reached_from: Size = 0,
  // How many searches have visited it, of those that had a limit.
  visits: Size = 0,
}

// A chain of swaps ends when its last row takes a free column, or goes without one.
type Ending { distance: i128, row: Size, column: Size? }

type Solver {
  rows: List<Row>,
  columns: List<Column>,
  // The columns that the current search has yet to visit, and those that it has visited.
  frontier: Frontier = Frontier.new(),
  visited: List<Size> = [],
}

fn Solver.new(row_count: Size, column_count: Size, edges: [Edge]) -> Solver {
  proved require are_in_order(edges, row_count, column_count)
  claim never panics
  claim terminates
  claim result.rows.size == row_count and result.columns.size == column_count
  claim are_rows_of(result.rows, edges)
  claim result.is_sound() and result.is_settled_but_for(none)

  var rows = List<Row>(), end = 0
  for row in 0..row_count {
    invariant rows.size == row and 0 <= end <= edges.size and are_rows_of(rows, edges[..end])
    invariant end == edges.size or edges[end].row >= row

    start = end
    while end < edges.size and edges[end].row == row { end += 1 }
    rows.push(Row { edges: edges[start..end] })
  }

  if end < edges.size { panic("the edges are in order of their rows") }
  Solver { rows, columns: List.filled(column_count, Column {}) }
}

// Returns the rows that have no column, in the order that they should join.
//
// If rows join in order, each may search back over all the others, as when ranges of keys have
// shifted. A shuffle makes such a chain take n log n steps. Its seed is fixed, so answers repeat.
fn Solver.free_rows(self) -> List<Size> {
  proved require @is_sound(), @is_settled_but_for(none)
  claim never panics
  claim terminates
  claim @only_lacks(result)

  var order = List<Size>.filled_by(@rows.size, row => row), rng = random.new(0)
  rng.shuffle(edit order)
  prove order.all_distinct(row => row) and every row in 0..@rows.size { order.has(row) }
  order.filter(row => @rows[row].column is none)
}

// Joins each of these rows, however long that takes.
fn Solver.join_all(edit self, waiting: [Size]) {
  proved require @only_lacks(waiting)
  claim never panics
  claim terminates
  claim @only_lacks([]) and @has_the_edges_of(old self)

  @forget_searches()
  for at, row in waiting {
    // These prices show that the matching is the best one of the rows that have joined.
    invariant @is_sound() and @is_settled_but_for(none) and @has_the_edges_of(old self)
    invariant every other in 0..@rows.size { @covers(other) or waiting[at..].has(other) }
    invariant every later in at..waiting.size { @has_yet_to_join(waiting[later]) }

    _ = @join(row, max_visits: none)
  }
}

// Joins those of these rows that it can within the allowance. Returns the others, which are stuck,
// and how many visits it made.
fn Solver.join_within(edit self, waiting: [Size], allowance: Allowance) -> (List<Size>, i128) {
  proved require @only_lacks(waiting)
  claim never panics
  claim terminates
  claim @only_lacks(result.0) and @has_the_edges_of(old self)

  @forget_searches()
  var stuck = List<Size>(), visits: i128 = 0
  for at, row in waiting {
    invariant every other in 0..@rows.size {
      @covers(other) or stuck.has(other) or waiting[at..].has(other)
    }

    invariant every later in at..waiting.size { @has_yet_to_join(waiting[later]) }
    invariant every other in stuck { waiting[..at].has(other) and @rows[other].column is none }

    if allowance.is_spent_by(visits) {
      stuck.push(row)
    } else {
      if not @join(row, allowance.per_column) { stuck.push(row) }
      visits += @visited.size
    }
  }

  (stuck, visits)
}

// A row that was stuck mustn't take the notes of its last search for new ones.
fn Solver.forget_searches(edit self) {
  for edit column in @columns { column.searched_for = none }
}

// Turns the best matching of the rows so far into the best one that may use this row too. Returns
// false, and leaves the matching as it was, if the search gives up.
fn Solver.join(edit self, newcomer: Size, max_visits: Size?) -> Bool {
  proved require @is_sound(), @is_settled_but_for(none), @has_yet_to_join(newcomer)
  claim never panics
  claim terminates
  claim @is_sound() and @is_settled_but_for(none)
  claim if result {
    @covers(newcomer)
  } else {
    max_visits is not none and @rows[newcomer].column is none
  }

  claim @carries_on(old self, newcomer)

  var price: i128 = 0
  for at, edge in @rows[newcomer].edges {
    invariant 0 <= price <= max_gain
    invariant every done in @rows[newcomer].edges[..at] {
      done.gain <= price + @columns[done.column].price
    }

    price = max(price, edge.gain - @columns[edge.column].price)
  }

  @rows[newcomer].price = price

  ending = @search(newcomer, max_visits) else {
    @rows[newcomer].price = 0
    return false
  }

  spec searched = self
  @adjust_prices(newcomer, ending.distance)
  proof repricing_tightens_chains(self, searched, newcomer, ending)
  @swap_along(newcomer, ending)
  true
}

// Returns the end of the chain of swaps that has the least slack, or gives up at a column that has
// had `max_visits`.
fn Solver.search(edit self, newcomer: Size, max_visits: Size?) -> Ending? {
  proved require @can_search(newcomer), @has_yet_to_join(newcomer)
  claim never panics
  claim terminates
  claim @has_only_searched(old self, newcomer) and @can_search(newcomer)
  claim if result is some(ending) { @has_found(newcomer, ending) } else { max_visits is not none }

  @frontier.clear()
  @visited.clear()
  var best = Ending { distance: @rows[newcomer].price, row: newcomer, column: none }
  @explore(newcomer, newcomer, 0, edit best)
  spec var distance = 0
  while @frontier.pop() is some(visit) and visit.distance < best.distance {
    invariant @has_only_searched(old self, newcomer) and @can_search(newcomer)
    invariant @is_searching(newcomer, distance, best)
    invariant @has_explored_all(newcomer, best.distance)
    invariant @visited.size <= @columns.size
    decreases (@columns.size - @visited.size, @frontier.visits().size)

    // A column is queued again when a shorter way to it turns up.
    if visit.distance > @columns[visit.column].distance { continue }
    if max_visits is some(limit) {
      if @columns[visit.column].visits >= limit { return none }
      @columns[visit.column].visits += 1
    }

    @visited.push(visit.column)
    spec distance = visit.distance
    proof pigeonhole_in_range(@visited, column => column, 0, @columns.size)
    @explore(newcomer, @holder(visit.column), visit.distance, edit best)
  }

  best
}

// Tries each thing that a row could do if it lost its column.
fn Solver.explore(edit self, newcomer: Size, row: Size, row_distance: i128, edit best: Ending) {
  proved require @can_search(newcomer), @is_searching(newcomer, row_distance, best)
  proved require @is_reached(newcomer, row, @visited.size), row_distance == @distance_of(row)
  claim never panics
  claim terminates
  claim @has_only_searched(old self, newcomer) and @can_search(newcomer)
  claim @has_only_shortened(old self, newcomer) and best.distance <= old best.distance
  claim @is_searching(newcomer, row_distance, best) and @has_explored(newcomer, row, best.distance)

  without_column = row_distance + @rows[row].price
  if without_column < best.distance {
    best = Ending { distance: without_column, row, column: none }
  }

  for edge in @rows[row].edges {
    invariant @has_only_searched(old self, newcomer) and @has_only_shortened(old self, newcomer)
    invariant @is_searching(newcomer, row_distance, best)

    edit column = @columns[edge.column]
    distance = without_column + column.price - edge.gain
    if distance >= best.distance { continue }
    if column.row is none {
      best = Ending { distance, row, column: edge.column }
    } else if column.searched_for != newcomer or distance < column.distance {
      column.searched_for = newcomer
      column.distance = distance
      column.reached_from = row
      @frontier.push(Visit { distance, column: edge.column })
    }
  }
}

// Takes all the slack out of the chain that was found, and leaves no edge with less than none.
fn Solver.adjust_prices(edit self, newcomer: Size, chain_distance: i128) {
  proved require @can_search(newcomer), @has_chains(newcomer)
  proved require 0 <= chain_distance <= max_gain, @has_only_visited_within(chain_distance)
  claim never panics
  claim @is_repriced(old self, newcomer, chain_distance, @visited.size)

  @rows[newcomer].price -= chain_distance
  for at, column in @visited {
    invariant @is_repriced(old self, newcomer, chain_distance, at)

    change = chain_distance - @columns[column].distance
    @columns[column].price += change
    @rows[@holder(column)].price -= change
  }
}

// Goes back along the chain, handing each row's old column to the row before it.
fn Solver.swap_along(edit self, newcomer: Size, ending: Ending) {
  proved require @can_swap(newcomer, ending)
  claim never panics
  claim terminates
  claim @is_sound() and @is_settled_but_for(none) and @carries_on(old self, newcomer)

  var row = ending.row, column = ending.column
  spec var count = @visited.size
  loop {
    invariant @has_only_swapped(old self)
    invariant @is_paired_but_for(column)
      and @is_settled_but_for(newcomer)
      and @can_take(row, column, 0)
    invariant @has_tight_chains(newcomer, count) and @is_reached(newcomer, row, count)
    decreases count

    if column is some(taken) { @columns[taken].row = row }
    column = replace(edit @rows[row].column, column)
    if row == newcomer { return }
    row = @columns[column else panic("a row is reached through its column")].reached_from
    spec count = @visited.find_where(each => each == column) else 0
  }
}

fn Solver.holder(self, column: Size) -> Size {
  @columns[column].row else panic("only a column that's taken is queued")
}
