// Rows that don't compete for any column, even through other rows, are solved apart. So one part
// never decides how another is solved, or how long that takes.
//
// Nothing is proved of the splitting but that it ends without a panic. The certificate's check
// decides whether its answer is used.
part of matching

// Solving each tiny part by itself would mostly be spent allocating, so they're put together until
// they have this many edges.
const least_part_size = 256

// The edges name rows and columns by their positions in these lists.
type Part { rows: List<Size> = [], columns: List<Size> = [], edges: List<Edge> = [] }

// Returns none if the parts' joint answer is too large for the check, or fails it.
fn solve_in_parts(row_count: Size, column_count: Size, edges: [Edge]) -> Certificate? {
  proved require are_distinct_pairs(edges),
    are_in_order(edges, row_count, column_count),
    edges.size <= max_edges
  claim never panics
  claim terminates
  claim if result is some(found) {
    found.columns.size == row_count and found.adds_up(edges) and are_edges(found.columns, edges)
  }

  if max(row_count, column_count) > max_checked_count { return none }
  var partners = List<Size?>.filled(row_count, none)
  var row_prices = List<i128>.filled(row_count, 0)
  var column_prices = List<i128>.filled(column_count, 0)
  for piece in parts_of(row_count, column_count, edges) {
    solved = solve(piece.rows.size, piece.columns.size, piece.edges)

    // This leaves no ties for `best_matching` to break, whose sweeps go over all the parts.
    columns = with_most_pairs(solved, piece.edges)
    for at, row in piece.rows {
      if columns[at] is some(column) { partners[row] = piece.columns[column] }
      row_prices[row] = solved.row_prices[at]
    }

    for at, column in piece.columns { column_prices[column] = solved.column_prices[at] }
  }

  found = Certificate { columns: along_edges(partners, edges), row_prices, column_prices }
  if found.can_be_used(edges) { found } else { none }
}

// Each part numbers its columns as it meets them, so their old numbers decide nothing.
fn parts_of(row_count: Size, column_count: Size, edges: [Edge]) -> List<Part> {
  proved require are_distinct_pairs(edges), are_in_order(edges, row_count, column_count)
  proved require edges.size <= max_edges, row_count <= max_checked_count
  claim never panics
  claim terminates
  claim every piece in result { piece.is_within(row_count, column_count, edges) }

  part_of_row = part_numbers(row_count, column_count, edges)
  var parts = List.filled((part_of_row.max() else 0) + 1, Part {})
  var places = List<Size>.filled(column_count, 0)
  for at, edge in edges {
    invariant every piece in parts { piece.is_within(row_count, column_count, edges[..at]) }

    parts[part_of_row[edge.row]].add(edge, edit places[edge.column])
  }

  parts
}

// `place` is the position of the edge's column in this part, if it's there already.
fn Part.add(edit self, edge: Edge, edit place: Size) {
  if @rows.last() != edge.row { @rows.push(edge.row) }
  if @columns.get(place) != edge.column {
    place = @columns.size
    @columns.push(edge.column)
  }

  @edges.push(Edge { row: @rows.size - 1, column: place, gain: edge.gain })
}

// Returns the number of each row's part.
fn part_numbers(row_count: Size, column_count: Size, edges: [Edge]) -> List<Size> {
  proved require are_in_order(edges, row_count, column_count)
  proved require edges.size <= max_edges, row_count <= max_checked_count
  claim never panics
  claim terminates
  claim result.size == row_count and every number in result { number <= row_count }

  var connected = UnionFind.new(), last_rows = List<Size?>.filled(column_count, none)
  for edge in edges {
    if replace(edit last_rows[edge.column], edge.row) is some(earlier_row) {
      _ = connected.union(earlier_row, edge.row)
    }
  }

  first_rows = connected.labels(row_count)
  var sizes = List<Size>.filled(row_count, 0)
  for edge in edges { sizes[first_rows[edge.row]] += 1 }

  var numbers = List<Size>(), number = 0, room = least_part_size
  for size in sizes {
    numbers.push(number)
    room -= size
    if room <= 0 {
      number += 1
      room = least_part_size
    }
  }

  first_rows.map(first => numbers[first])
}

// It can be solved, and each of its edges stands for one of these.
spec fn Part.is_within(self, row_count: Int, column_count: Int, edges: [Edge]) -> Bool {
  are_distinct_pairs(@edges)
    and are_in_order(@edges, @rows.size, @columns.size)
    and @edges.size <= edges.size
    and (every row in @rows { row < row_count })
    and (every column in @columns { column < column_count })
    and every inner in @edges {
      any edge in edges {
        edge.row == @rows[inner.row] and edge.column == @columns[inner.column]
      }
    }
}
