// Finds the rows that are worth an auction.
//
// A few members can join a part that only the auction is quick on to one that only the search is.
// So a search gives up at a column that has been visited too often, which leaves its row stuck. The
// auction is only held for the crowd of rows around those, and the others then join by search.
//
// Nothing here decides whether the matching is the best, only how soon it's found.
part of matching

// The walks stop once no more than one in this many has anywhere left to go.
const walks_per_survivor = 16

// The columns that a walk has come to, and how many of them it's done with.
type Walk { columns: List<Size>, done: Size = 0 }

// Says which rows are in the crowd. A walk spreads out from each stuck row, and they take turns to
// claim rows. They soon fill the part that they began in and block each other, while only a few
// can get out through a few edges, and haven't gone far by then.
fn Solver.crowd_around(self, stuck: [Size], edges: [Edge]) -> List<Bool> {
  proved require @is_in_range(), every row in stuck { row < @rows.size }
  proved require are_in_order(edges, @rows.size, @columns.size)
  claim never panics
  claim terminates
  claim result.size == @rows.size

  var rivals = List.filled(@columns.size, List<Size>())
  for edge in edges {
    invariant rivals.size == @columns.size and @are_rows(rivals)

    rivals[edge.column].push(edge.row)
  }

  var crowd = List.filled(@rows.size, false)
  for row in stuck { crowd[row] = true }
  var walks = stuck.map(row => Walk { columns: @rows[row].edges.map(edge => edge.column) })

  // No walk can take more steps than this, which is two for each edge.
  for _ in 0..2 * edges.size {
    invariant crowd.size == @rows.size and rivals.size == @columns.size and @are_rows(rivals)
    invariant every walk in walks { @are_columns(walk.columns) }

    if walks.size <= stuck.size / walks_per_survivor { break }
    for edit walk in walks { walk.step(self, edit rivals, edit crowd) }
    walks.retain(walk => walk.done < walk.columns.size)
  }

  crowd
}

// Claims one more row that competes for this walk's next column. `rivals` has the rows of each
// column that no walk has tried yet.
fn Walk.step(edit self, solver: Solver, edit rivals: List<List<Size>>, edit crowd: List<Bool>) {
  proved require solver.is_in_range(), solver.are_columns(@columns), solver.are_rows(rivals)
  proved require rivals.size == solver.columns.size, crowd.size == solver.rows.size
  claim never panics
  claim solver.are_columns(@columns) and solver.are_rows(rivals)
  claim rivals.size == old rivals.size and crowd.size == old crowd.size

  column = @columns.get(@done) else return
  row = rivals[column].pop() else {
    @done += 1
    return
  }

  if crowd[row] { return }
  crowd[row] = true
  for edge in solver.rows[row].edges { @columns.push(edge.column) }
}

// How often the searches have visited the columns that these rows have.
fn Solver.visits_to(self, crowd: [Bool]) -> i128 {
  proved require @is_sound(), crowd.size == @rows.size
  claim never panics
  claim result >= 0

  var total: i128 = 0
  for at, column in @columns {
    invariant 0 <= total <= at * (1 << 56)

    if column.row is some(row) and crowd[row] { total += column.visits }
  }

  total
}

spec fn Solver.are_rows(self, lists: [List<Size>]) -> Bool {
  every rows in lists {
    every row in rows { row < @rows.size }
  }
}

spec fn Solver.are_columns(self, columns: [Size]) -> Bool {
  every column in columns { column < @columns.size }
}
