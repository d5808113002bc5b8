import random

// Makes an edge of each cell that isn't 0.
fn edges_of(grid: [List<Int>]) -> List<Edge> {
  var edges = List<Edge>()
  for row, gains in grid {
    for column, gain in gains {
      if gain > 0 { edges.push(Edge { row, column, gain }) }
    }
  }

  edges
}

fn solved(grid: [List<Int>]) -> List<Size?> {
  best_matching(grid.size, grid.first()?.size else 0, edges_of(grid))
}

test solved {
  []                                => []
  [[0, 0]]                          => [none]
  [[3, 4]]                          => [1]
  [[3], [4]]                        => [none, 0]
  [[5, 4], [4, 0]]                  => [1, 0]     // Taking the largest gain first would be wrong.
  [[9, 4], [4, 0]]                  => [0, none]  // So would matching as many rows as possible.
  [[8, 4], [4, 0]]                  => [1, 0]     // But that breaks a tie.
  [[3, 2, 0], [0, 3, 2], [3, 0, 0]] => [1, 2, 0]
}

// Tries every way to give out the columns that aren't taken. Returns the most gain, and the most
// pairs that have it.
fn most_gain(grid: [List<Int>], taken: [Int]) -> (Int, Int) {
  gains = grid.first() else return (0, 0)
  var most = most_gain(grid[1..], taken)
  for column, gain in gains {
    if gain > 0 and not taken.has(column) {
      (rest, pairs) = most_gain(grid[1..], taken + [column])
      if (gain + rest, 1 + pairs) > most { most = (gain + rest, 1 + pairs) }
    }
  }

  most
}

test "no matching gains more, or as much with more pairs" (seed: u64) {
  var rng = random.new(seed)
  for limit in [2, 4, 1000] {
    column_count = rng.below(6)
    grid = List.filled_by(rng.below(6), _ => List.filled_by(column_count, _ => rng.below(limit)))
    var taken = Set<Int>(), total = 0
    for row, found in solved(grid) {
      column = found else continue
      expect taken.add(column) and grid[row][column] > 0
      total += grid[row][column]
    }

    expect (total, taken.size) == most_gain(grid, [])
  }
}

// With the rows joining in order, this would take 200 million visits.
test "a long chain of rows that each prefer their neighbor's column is quick" {
  count = 20_000
  var edges: List<Edge> = [Edge { row: 0, column: 0, gain: 2_000_000 }]
  for row in 1..count {
    edges.push(Edge { row, column: row - 1, gain: 1_000_000 })
    edges.push(Edge { row, column: row, gain: 999_999 })
  }

  for row, column in best_matching(count, count, edges) { expect column == row }
}

fn accepts(
  take columns: List<Size?>,
  take row_prices: List<i128>,
  take column_prices: List<i128>,
) -> Bool {
  Certificate { columns, row_prices, column_prices }.is_valid(edges_of([[5, 4], [4, 0]]))
}

test accepts {
  [1, 0], [4, 3], [1, 0]    => true
  [0, none], [4, 3], [1, 0] => false  // It gains less than the prices add up to.
  [0, none], [5, 0], [0, 0] => false  // An edge isn't covered.
  [0, 0], [5, 4], [0, 0]    => false  // Two rows share a column.
  [1, 0], [5, 4], [0, -1]   => false  // A price is negative.
}

// Each row but the last could have its own column or the next one, and the last only has column 0.
test "no length of chain gives up a unit of gain for one more pair" {
  count = each(2, 3, 1000)
  for extra in [0, 1] {
    var edges = List<Edge>()
    for row in 0..count - 1 {
      edges.push(Edge { row, column: row, gain: if row == 0 { 2 + extra } else { 1 } })
      edges.push(Edge { row, column: row + 1, gain: 1 })
    }

    edges.push(Edge { row: count - 1, column: 0, gain: 1 })
    expect best_matching(count, count, edges).count(found => found is none) == extra
  }
}

// Gains that tie, that differ only slightly, that follow the column, and that are the largest.
fn random_edges(edit rng: random.Rng, row_count: Size, column_count: Size) -> List<Edge> {
  kind = rng.below(5)
  density = rng.float()
  var edges = List<Edge>()
  for row in 0..row_count {
    for column in 0..column_count {
      gain: i128 = match kind {
        0 => 1 + rng.below(2)
        1 => 1 + rng.below(1000)
        2 => 1_000_000 + rng.below(10)
        3 => 1 + column
        else => max_gain - rng.below(3)
      }

      if rng.chance(density) { edges.push(Edge { row, column, gain }) }
    }
  }

  edges
}

fn gain_and_pairs(edges: [Edge], columns: [Size?]) -> (i128, Int) {
  used = edges.filter(edge => columns[edge.row] == edge.column)
  (used.sum(edge => i128(edge.gain)), used.size)
}

test "an auction gains as much as the search, however the columns are numbered" (seed: u64) {
  var rng = random.new(seed)
  for limit in [3, 6, 30] {
    row_count = rng.below(limit)
    column_count = rng.below(limit)
    edges = random_edges(edit rng, row_count, column_count)
    found = by_auction(row_count, column_count, edges, 1000) else panic("it gave up")
    best = gain_and_pairs(edges, best_matching(row_count, column_count, edges))
    expect gain_and_pairs(edges, found.columns).0 == best.0
    expect gain_and_pairs(edges, with_most_pairs(found, edges)) == best

    var numbers = List.filled_by(column_count, column => Size(column))
    rng.shuffle(edit numbers)
    renumbered = edges.map(edge => Edge { ..edge, column: numbers[edge.column] })
    again = by_auction(row_count, column_count, renumbered, 1000) else panic("it gave up")
    expect again.columns == found.columns.map(column => column.map(at => numbers[at]))
    expect with_most_pairs(again, renumbered)
      == with_most_pairs(found, edges).map(column => column.map(at => numbers[at]))
  }
}

test "an auction gives up when the bidding goes on too long" {
  edges = edges_of([[9, 9], [9, 9], [9, 9]])
  expect by_auction(3, 2, edges, 1) is none
  expect by_auction(3, 2, edges, 100) is not none
}

// Blocks that share no row or column, with the rows and the columns of all of them shuffled.
fn random_blocks(edit rng: random.Rng, block_count: Size, size: Size) -> List<Edge> {
  var rows = List.filled_by(block_count * size, row => Size(row)), columns = copy rows
  rng.shuffle(edit rows)
  rng.shuffle(edit columns)
  var edges = List<Edge>()
  for block in 0..block_count {
    for edge in random_edges(edit rng, rng.below(size + 1), rng.below(size + 1)) {
      row = rows[block * size + edge.row]
      edges.push(Edge { row, column: columns[block * size + edge.column], gain: edge.gain })
    }
  }

  edges.sorted_by(edge => edge.row)
}

// If the check turned the parts' answer down, the whole would be solved at once, and only be slow.
test "the parts' answers pass the check, however the columns are numbered" (seed: u64) {
  var rng = random.new(seed)
  block_count = rng.below(12)
  count = block_count * 24
  edges = random_blocks(edit rng, block_count, 24)
  found = solve_in_parts(count, count, edges) else panic("it was turned down")
  expect gain_and_pairs(edges, found.columns).0
    == gain_and_pairs(edges, solve(count, count, edges).columns).0

  mirrored = edges.map(edge => Edge { ..edge, column: count - 1 - edge.column })
  again = solve_in_parts(count, count, mirrored) else panic("it was turned down")
  expect again.columns == found.columns.map(column => column.map(at => Size(count - 1 - at)))
}

test "rows that compete are in one part, and tiny parts are put together" {
  var edges = List<Edge>()
  for row in 0..2000 {
    edges.push(Edge { row, column: if row % 2 == 0 { 0 } else { row }, gain: 1 })
  }

  expect parts_of(2000, 2000, edges).map(piece => piece.rows.size) == [1000, 256, 256, 256, 232]
}

fn all_thresholds_at(level: u8) -> Thresholds {
  Thresholds {
    first_visits_per_column: level,
    visits_per_crowded_row: level,
    few_stuck_rows: level,
  }
}

// With such low thresholds, even a few rows get stuck, and are auctioned beside others that aren't.
test "auctioning a crowd gains as much, however the columns are numbered" (seed: u64) {
  var rng = random.new(seed)
  count = 3 * 24
  var edges = random_blocks(edit rng, 3, 24)
  for _ in 0..rng.below(4) {
    edge = Edge { row: rng.below(count), column: rng.below(count), gain: 1 + rng.below(1000) }
    if not edges.any(other => (other.row, other.column) == (edge.row, edge.column)) {
      edges.push(edge)
    }
  }

  edges.sort_by(edge => edge.row)
  mirrored = edges.map(edge => Edge { ..edge, column: count - 1 - edge.column })
  most = gain_and_pairs(edges, solve(count, count, edges, all_thresholds_at(255)).columns).0
  for thresholds in [u8(0), 1, 2].map(all_thresholds_at) {
    columns = solve(count, count, edges, thresholds).columns
    expect gain_and_pairs(edges, columns).0 == most
    expect solve(count, count, mirrored, thresholds).columns
      == columns.map(column => column.map(at => Size(count - 1 - at)))
  }
}

test "a crowd takes in the rows that compete with it, and little of a chain that hangs on it" {
  var rng = random.new(1)
  var edges = List<Edge>()
  for row in 0..1000 {
    for quarter in 0..4 {
      edges.push(Edge { row, column: quarter * 250 + rng.below(250), gain: 1 })
    }
  }

  for row in 1000..2000 {
    for column in [row - 1, row] { edges.push(Edge { row, column, gain: 1 }) }
  }

  stuck = List<Size>.filled_by(100, row => row)
  crowd = Solver.new(2000, 2000, edges).crowd_around(stuck, edges)
  expect crowd[..1000].all(is_in => is_in) and not crowd[1100..].any(is_in => is_in)
}

test "a crowd takes in all of a long part whose stuck rows are at one end" {
  var rng = random.new(1)
  var edges = List<Edge>()
  for row in 0..40_000 {
    for quarter in 0..4 {
      edges.push(Edge { row, column: row + quarter * 250 + rng.below(250), gain: 1 })
    }
  }

  stuck = List<Size>.filled_by(500, row => row)
  crowd = Solver.new(40_000, 41_000, edges).crowd_around(stuck, edges)
  expect crowd.count(is_in => not is_in) < 100
}
