// Decides when to stop searching and hold an auction.
//
// Rows join in a series of tries. In each, the waiting rows search within an allowance of visits,
// and those whose searches give up are stuck. If only a few are, the tries are over. Otherwise the
// crowd around them is auctioned, provided that it has been searched for long enough. If it hasn't,
// or the auction gives up, the next try allows twice the visits to each column, which frees the
// rows that were only a little slow.
//
// Nothing here decides whether the matching is the best, only how soon it's found.
part of matching

// After this many tries, the rows that are still stuck join however long that takes.
const max_tries = 24

// An auction's rounds seldom take a hundred passes over the edges, unless it's the slower way.
const auction_passes: u16 = 256

// Tests lower these, so that small inputs get an auction too.
type Thresholds {
  // How often each column may be visited in the first try, and in the one after an auction.
  first_visits_per_column: u8 = 64,
  // A crowd's auction is due once the searches have made this many visits for each of its rows.
  // They seldom make more than ten.
  visits_per_crowded_row: u8 = 64,
  // A search visits each column at most once, so this few rows can't take too many visits.
  few_stuck_rows: u8 = 64,
}

// The visits that one try's searches may make.
type Allowance {
  // A search gives up at a column that has had this many, counting those of earlier tries since the
  // last auction.
  per_column: Size,
  // If an auction was put off, no search begins after this many in all, and it's then due. They all
  // count, even those that stray outside the crowd.
  until_auction: i128? = none,
}

fn Allowance.is_spent_by(self, visits: i128) -> Bool {
  @until_auction is some(limit) and visits >= limit
}

// What one try leaves for the next.
type Progress {
  waiting: List<Size>,
  allowance: Allowance,
  // Whether each row was in the last auction.
  was_auctioned: List<Bool>,
}

// Returns the rows that have yet to join when the tries are over.
fn Solver.join_in_tries(edit self, edges: [Edge], thresholds: Thresholds) -> List<Size> {
  proved require @is_solving(edges), @is_sound(), @is_settled_but_for(none)
  claim never panics
  claim terminates
  claim @rows.size == old @rows.size and @columns.size == old @columns.size
  claim are_rows_of(@rows, edges) and @only_lacks(result)

  var progress = @fresh_start(List.filled(@rows.size, false), thresholds)
  for tries in 0..max_tries {
    invariant progress.allowance.per_column <= 255 << tries

    if not @try_once(edit progress, edges, thresholds) { break }
  }

  progress.waiting
}

// Searches, and then perhaps holds an auction. Returns whether another try is needed.
fn Solver.try_once(
  edit self,
  edit progress: Progress,
  edges: [Edge],
  thresholds: Thresholds,
) -> Bool {
  proved require @is_solving(edges), @has_made(progress)
  proved require progress.allowance.per_column <= 255 << max_tries
  claim never panics
  claim terminates
  claim @rows.size == old @rows.size and @columns.size == old @columns.size
  claim are_rows_of(@rows, edges) and @has_made(progress)
  claim progress.allowance.per_column <= max(2 * old progress.allowance.per_column, 255)

  (stuck, visits) = @join_within(progress.waiting, progress.allowance)
  progress.waiting = stuck
  if progress.waiting.size <= thresholds.few_stuck_rows { return false }

  // An auction starts the solver over, so it has to cover the crowds of earlier ones too.
  around = @crowd_around(progress.waiting, edges)
  crowd = List.filled_by(@rows.size, row => around[row] or progress.was_auctioned[row])

  until_auction = @visits_until_auction(crowd, thresholds)
  is_due = until_auction <= 0 or progress.allowance.is_spent_by(visits)
  if is_due and @auction_off(crowd, edges) {
    progress = @fresh_start(crowd, thresholds)
  } else {
    progress.allowance = Allowance {
      per_column: 2 * progress.allowance.per_column,
      until_auction: if is_due { none } else { until_auction },
    }
  }

  true
}

// At first, and after an auction, every row that has no column is waiting.
fn Solver.fresh_start(self, take was_auctioned: List<Bool>, thresholds: Thresholds) -> Progress {
  proved require @is_sound(), @is_settled_but_for(none), was_auctioned.size == @rows.size
  claim never panics
  claim terminates
  claim @has_made(result) and result.allowance.per_column <= 255

  Progress {
    waiting: @free_rows(),
    allowance: Allowance { per_column: thresholds.first_visits_per_column },
    was_auctioned,
  }
}

// How many more visits the columns that this crowd has need before its auction is due.
fn Solver.visits_until_auction(self, crowd: [Bool], thresholds: Thresholds) -> i128 {
  proved require @is_sound(), crowd.size == @rows.size
  claim never panics

  var visits: i128 = 0
  for column in @columns {
    if column.row is some(row) and crowd[row] { visits += column.visits }
  }

  i128(thresholds.visits_per_crowded_row) * crowd.count(is_in => is_in) - visits
}

// Starts over from the best matching of just the crowd's rows, unless the auction gives up.
fn Solver.auction_off(edit self, crowd: [Bool], edges: [Edge]) -> Bool {
  proved require @is_solving(edges), crowd.size == @rows.size
  claim never panics
  claim terminates
  claim @rows.size == old @rows.size and @columns.size == old @columns.size
  claim are_rows_of(@rows, edges)
  claim if result { @is_sound() and @is_settled_but_for(none) } else { identical(self, old self) }

  crowded = edges.filter(edge => crowd[edge.row])
  sold = by_auction(@rows.size, @columns.size, crowded, auction_passes) else return false
  holders = holders_of(sold.columns, @columns.size)
  @rows = List.filled_by(@rows.size, at => Row {
    edges: @rows[at].edges,
    price: sold.row_prices[at],
    column: sold.columns[at],
  })

  @columns =
    List.filled_by(holders.size, at => Column { price: sold.column_prices[at], row: holders[at] })

  proof best_matching_is_tight(sold, crowded)
  true
}

// These are the solver's edges, and they're fit to be solved.
spec fn Solver.is_solving(self, edges: [Edge]) -> Bool {
  are_distinct_pairs(edges)
    and are_in_order(edges, @rows.size, @columns.size)
    and edges.size <= max_edges
    and are_rows_of(@rows, edges)
}

spec fn Solver.has_made(self, progress: Progress) -> Bool {
  @only_lacks(progress.waiting) and progress.was_auctioned.size == @rows.size
}
