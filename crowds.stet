// Finds the rows that are worth an auction.
//
// A few members can join a part that only the auction is quick on to one that only the search is.
// So an auction is only held for the crowd of rows around those that the search is stuck on, and
// the others then join by search.
//
// Nothing here decides whether the matching is the best, only how soon it's found.
part of matching

// The walks stop once only one is still going for this many stuck rows, and aren't begun again once
// that has only gained one row for this many.
const stuck_rows_per_walk = 16
const rows_per_gain = 32

// The rows that a walk has claimed, the columns that it has come to, and how many of those it's
// done with.
type Walk { rows: List<Size> = [], columns: List<Size>, done: Size = 0 }

// Says which rows are in the crowd. A walk spreads out from each stuck row, and they take turns to
// claim rows. They soon fill the part that they began in and block each other, while only a few
// can get out through a few edges, and haven't gone far by then.
//
// But a few may also just have got ahead in a part that's long. So the walks begin again from all
// that the others filled, which only gets further if the way on is wide.
fn Solver.crowd_around(self, stuck: [Size], edges: [Edge]) -> List<Bool> {
  proved require @is_in_range(), @are_rows(stuck), are_in_order(edges, @rows.size, @columns.size)
  claim never panics
  claim terminates
  claim result.size == @rows.size

  var starts = copy stuck
  loop {
    decreases @rows.size - starts.size

    (crowd, walks) = @walk_from(starts, stuck.size / stuck_rows_per_walk, edges)
    if crowd.all(is_in => is_in) { return crowd }
    var is_filled = copy crowd
    for walk in walks {
      for row in walk.rows { is_filled[row] = false }
    }

    filled = List<Size>.filled_by(@rows.size, row => row).filter(row => is_filled[row])
    if filled.size - starts.size <= starts.size / rows_per_gain { return crowd }
    starts = filled
  }
}

// Returns which rows are taken once only this few walks are still going, and those walks.
fn Solver.walk_from(self, starts: [Size], few: Size, edges: [Edge]) -> (List<Bool>, List<Walk>) {
  proved require @is_in_range(), @are_rows(starts), are_in_order(edges, @rows.size, @columns.size)
  claim never panics
  claim terminates
  claim result.0.size == @rows.size and every walk in result.1 { walk.is_within(self) }

  var untried = List.filled(@columns.size, List<Size>())
  for edge in edges { untried[edge.column].push(edge.row) }

  var crowd = List.filled(@rows.size, false)
  for row in starts { crowd[row] = true }
  var walks = starts.map(row => Walk { columns: @rows[row].edges.map(edge => edge.column) })

  // No walk can take more steps than this, which is two for each edge.
  for _ in 0..2 * edges.size {
    invariant every walk in walks { walk.is_within(self) }

    if walks.size <= few { break }
    for edit walk in walks { walk.step(self, edit untried, edit crowd) }
    walks.retain(walk => walk.done < walk.columns.size)
  }

  (crowd, walks)
}

// Claims one more row that competes for this walk's next column. `untried` has the rows of each
// column that no walk has tried yet.
fn Walk.step(edit self, solver: Solver, edit untried: List<List<Size>>, edit crowd: List<Bool>) {
  proved require solver.is_in_range(), @is_within(solver), solver.are_rows_by_column(untried)
  proved require crowd.size == solver.rows.size
  claim never panics
  claim @is_within(solver) and solver.are_rows_by_column(untried) and crowd.size == old crowd.size

  column = @columns.get(@done) else return
  row = untried[column].pop() else {
    @done += 1
    return
  }

  if crowd[row] { return }
  crowd[row] = true
  @rows.push(row)
  for edge in solver.rows[row].edges { @columns.push(edge.column) }
}

spec fn Solver.are_rows(self, rows: [Size]) -> Bool {
  every row in rows { row < @rows.size }
}

spec fn Solver.are_rows_by_column(self, lists: [List<Size>]) -> Bool {
  lists.size == @columns.size and every rows in lists { @are_rows(rows) }
}

spec fn Walk.is_within(self, solver: Solver) -> Bool {
  solver.are_rows(@rows) and every column in @columns { column < solver.columns.size }
}
