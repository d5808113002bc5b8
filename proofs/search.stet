// What holds at each stage of the search for the best matching.
part of matching

// Rows and columns agree on who has what. A row's and its column's prices add up to their gain, and
// a column that's free costs nothing.
spec fn Solver.is_sound(self) -> Bool {
  @is_in_range()
    and @is_paired_but_for(none)
    and every at, row in @rows { row.column is none or @covers(at) }
}

spec fn Solver.is_in_range(self) -> Bool {
  (every column in @columns { 0 <= column.price <= max_gain }) and every row in @rows {
    0 <= row.price <= max_gain and every edge in row.edges { edge.column < @columns.size }
  }
}

// A column that's being handed from one row to another belongs to neither.
spec fn Solver.is_paired_but_for(self, loose: Size?) -> Bool {
  (every at, row in @rows {
    if row.column is some(column) {
      column != loose and @has_slack(at, column, 0) and @columns[column].row == at
    }
  })
    and every at, column in @columns {
      at == loose
        or if column.row is some(row) {
          row < @rows.size and @rows[row].column == at
        } else {
          column.price == 0
        }
    }
}

// Whether a row can take this column, or go without one, with just this much slack.
spec fn Solver.can_take(self, row: Int, column: Size?, slack: Int) -> Bool {
  if column is some(taken) {
    @has_slack(row, taken, slack)
  } else {
    0 <= row < @rows.size and @rows[row].price == slack
  }
}

spec fn Solver.has_slack(self, row: Int, column: Int, slack: Int) -> Bool {
  0 <= row < @rows.size
    and 0 <= column < @columns.size
    and has_edge(@rows[row].edges, column, @rows[row].price + @columns[column].price - slack)
}

spec fn has_edge(edges: [Edge], column: Int, gain: Int) -> Bool {
  opaque

  any edge in edges { edge.column == column and edge.gain == gain }
}

// None of the row's edges has less slack than 0.
spec fn Solver.covers(self, row: Int) -> Bool {
  0 <= row < @rows.size and every edge in @rows[row].edges {
    edge.column < @columns.size and edge.gain <= @rows[row].price + @columns[edge.column].price
  }
}

// A row that has no column has no price, unless it's the one that's joining.
spec fn Solver.is_settled_but_for(self, newcomer: Size?) -> Bool {
  every at, row in @rows { at == newcomer or row.column is not none or row.price == 0 }
}

spec fn Solver.has_yet_to_join(self, row: Int) -> Bool {
  0 <= row < @rows.size
    and @rows[row].column is none
    and every column in @columns { column.searched_for != row }
}

// Every row has joined but these, which have no column.
spec fn Solver.only_lacks(self, waiting: [Size]) -> Bool {
  @is_sound()
    and @is_settled_but_for(none)
    and waiting.all_distinct(row => row)
    and (every row in waiting { row < @rows.size and @rows[row].column is none })
    and every row in 0..@rows.size { @covers(row) or waiting.has(row) }
}

spec fn Solver.has_the_edges_of(self, earlier: Solver) -> Bool {
  @rows.size == earlier.rows.size
    and @columns.size == earlier.columns.size
    and every at, row in @rows { identical(row.edges, earlier.rows[at].edges) }
}

// Nothing has changed but the notes that this row's search keeps.
spec fn Solver.has_only_searched(self, earlier: Solver, newcomer: Size) -> Bool {
  identical(@rows, earlier.rows)
    and @columns.size == earlier.columns.size
    and every at, column in @columns {
      column.price == earlier.columns[at].price
        and column.row == earlier.columns[at].row
        and (column.searched_for == newcomer
          or column.searched_for == earlier.columns[at].searched_for)
    }
}

// A search gets to a row by visiting its column. This asks about the first `count` visits.
spec fn Solver.is_reached(self, newcomer: Size, row: Int, count: Int) -> Bool {
  0 <= row < @rows.size
    and count <= @visited.size
    and (row == newcomer or any at in 0..count { @rows[row].column == @visited[at] })
}

spec fn Solver.distance_of(self, row: Int) -> Int {
  if 0 <= row < @rows.size and @rows[row].column is some(column) and column < @columns.size {
    @columns[column].distance
  } else {
    0
  }
}

// Each distance that's noted is the slack of a real chain, which leads back to the newcomer.
spec fn Solver.has_chains(self, newcomer: Size) -> Bool {
  @visited.all_distinct(column => column)
    and (every at, column in @visited {
      column < @columns.size
        and @columns[column].searched_for == newcomer
        and @is_reached(newcomer, @columns[column].reached_from, at)
    })
    and every at, column in @columns {
      if column.searched_for == newcomer {
        column.row is not none
          and column.distance >= 0
          and @is_reached(newcomer, column.reached_from, @visited.size)
          and @has_slack(
            column.reached_from,
            at,
            column.distance - @distance_of(column.reached_from),
          )
      }
    }
}

spec fn Solver.can_end(self, newcomer: Size, ending: Ending) -> Bool {
  0 <= ending.distance <= max_gain
    and @is_reached(newcomer, ending.row, @visited.size)
    and @can_take(ending.row, ending.column, ending.distance - @distance_of(ending.row))
    and if ending.column is some(column) { @columns[column].row is none }
}

spec fn Solver.has_only_visited_within(self, distance: Int) -> Bool {
  every column in @visited {
    column < @columns.size and @columns[column].distance <= distance
  }
}

// A column that has been found is queued with its latest distance, until it's visited.
spec fn Solver.is_queued(self, newcomer: Size) -> Bool {
  (every visit in @frontier.visits() {
    visit.column < @columns.size
      and @columns[visit.column].searched_for == newcomer
      and visit.distance >= @columns[visit.column].distance
      and (visit.distance > @columns[visit.column].distance or not @visited.has(visit.column))
  })
    and every at, column in @columns {
      if column.searched_for == newcomer {
        @visited.has(at) or any visit in @frontier.visits() {
          visit.column == at and visit.distance == column.distance
        }
      }
    }
}

spec fn Solver.can_search(self, newcomer: Size) -> Bool {
  @is_sound() and @covers(newcomer) and @rows[newcomer].column is none
}

// Dijkstra's invariant, when the visits have got as far as this distance.
spec fn Solver.is_searching(self, newcomer: Size, distance: Int, best: Ending) -> Bool {
  0 <= distance <= best.distance
    and @has_chains(newcomer)
    and @can_end(newcomer, best)
    and @is_queued(newcomer)
    and @has_only_visited_within(distance)
    and every visit in @frontier.visits() { visit.distance >= distance }
}

// Each way on from this row is no shorter than the limit, or than a way that has been noted.
spec fn Solver.has_explored(self, newcomer: Size, row: Int, limit: Int) -> Bool {
  0 <= row < @rows.size
    and limit <= @distance_of(row) + @rows[row].price
    and every edge in @rows[row].edges {
      @has_tried(newcomer, edge, @distance_of(row) + @rows[row].price, limit)
    }
}

spec fn Solver.has_tried(
  self,
  newcomer: Size,
  edge: Edge,
  without_column: Int,
  limit: Int,
) -> Bool {
  if edge.column >= @columns.size { return false }
  column = @columns[edge.column]
  distance = without_column + column.price - edge.gain
  distance >= limit or (column.searched_for == newcomer and column.distance <= distance)
}

// Distances only shrink, and those of the columns that were visited are final.
spec fn Solver.has_only_shortened(self, earlier: Solver, newcomer: Size) -> Bool {
  @visited == earlier.visited
    and @columns.size == earlier.columns.size
    and (every column in @visited {
      column < @columns.size and @columns[column].distance == earlier.columns[column].distance
    })
    and every at, column in earlier.columns {
      if column.searched_for == newcomer {
        @columns[at].searched_for == newcomer and @columns[at].distance <= column.distance
      }
    }
}

spec fn Solver.has_explored_all(self, newcomer: Size, limit: Int) -> Bool {
  every row in 0..@rows.size {
    if @is_reached(newcomer, row, @visited.size) { @has_explored(newcomer, row, limit) }
  }
}

// No chain has less slack than the one with this ending.
spec fn Solver.has_found(self, newcomer: Size, ending: Ending) -> Bool {
  @has_chains(newcomer)
    and @can_end(newcomer, ending)
    and @has_only_visited_within(ending.distance)
    and @has_explored_all(newcomer, ending.distance)
    and every at, column in @columns {
      if column.searched_for == newcomer and column.distance < ending.distance { @visited.has(at) }
    }
}

// Each link of the chain has no slack left, and comes from a row that was reached before it.
spec fn Solver.has_tight_chains(self, newcomer: Size, count: Int) -> Bool {
  0 <= count <= @visited.size and every at in 0..count {
    column = @visited[at]
    column < @columns.size
      and @is_reached(newcomer, @columns[column].reached_from, at)
      and @has_slack(@columns[column].reached_from, column, 0)
  }
}

spec fn Solver.can_swap(self, newcomer: Size, ending: Ending) -> Bool {
  @can_search(newcomer)
    and @is_settled_but_for(newcomer)
    and @visited.all_distinct(column => column)
    and @has_tight_chains(newcomer, @visited.size)
    and @is_reached(newcomer, ending.row, @visited.size)
    and @can_take(ending.row, ending.column, 0)
    and if ending.column is some(column) { @columns[column].row is none }
}

// Only prices have changed, and just those of the first `count` visits and their rows.
spec fn Solver.is_repriced(
  self,
  earlier: Solver,
  newcomer: Size,
  distance: Int,
  count: Int,
) -> Bool {
  @visited == earlier.visited
    and 0 <= count <= @visited.size
    and @rows.size == earlier.rows.size
    and @columns.size == earlier.columns.size
    and (every at, row in @rows {
      was = earlier.rows[at]
      change = if earlier.is_reached(newcomer, at, count) {
        distance - earlier.distance_of(at)
      } else {
        0
      }

      row.price == was.price - change
        and row.column == was.column
        and identical(row.edges, was.edges)
    })
    and every at, column in @columns {
      was = earlier.columns[at]
      change = if any done in 0..count { @visited[done] == at } {
        distance - was.distance
      } else {
        0
      }

      column.price == was.price + change and column == Column { ..was, price: column.price }
    }
}

// What one row's joining leaves as it was for the others.
spec fn Solver.carries_on(self, earlier: Solver, newcomer: Size) -> Bool {
  @rows.size == earlier.rows.size
    and @columns.size == earlier.columns.size
    and (every at, row in @rows {
      identical(row.edges, earlier.rows[at].edges)
        and (@covers(at) or not earlier.covers(at))
        and (at == newcomer or row.column is none or earlier.rows[at].column is not none)
    })
    and every at, column in @columns {
      column.searched_for == newcomer or column.searched_for == earlier.columns[at].searched_for
    }
}

// Only who has which column has changed.
spec fn Solver.has_only_swapped(self, earlier: Solver) -> Bool {
  @visited == earlier.visited
    and @rows.size == earlier.rows.size
    and @columns.size == earlier.columns.size
    and (every at, row in @rows {
      was = earlier.rows[at]
      identical(row.edges, was.edges)
        and row.price == was.price
        and (row.column is none or was.column is not none)
    })
    and every at, column in @columns { column == Column { ..earlier.columns[at], row: column.row } }
}

// Each row has its own edges, and all of them.
spec fn are_rows_of(rows: [Row], edges: [Edge]) -> Bool {
  (every at, row in rows {
    every edge in row.edges { edge.row == at and edges.has(edge) }
  }) and every edge in edges { edge.row < rows.size and rows[edge.row].edges.has(edge) }
}

proof fn repricing_tightens_chains(
  solver: Solver,
  earlier: Solver,
  newcomer: Size,
  ending: Ending,
) {
  require earlier.can_search(newcomer),
    earlier.is_settled_but_for(newcomer),
    earlier.has_found(newcomer, ending)
  require solver.is_repriced(earlier, newcomer, ending.distance, earlier.visited.size)
  claim solver.carries_on(earlier, newcomer)
  claim solver.can_swap(newcomer, ending)

  prove every row in 0..solver.rows.size {
    if earlier.covers(row) { solver.covers(row) }
  }

  prove solver.is_paired_but_for(none)
  prove every column in solver.columns { 0 <= column.price <= max_gain }
}
