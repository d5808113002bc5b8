// A second way to the best matching, for input on which the search is slow. It's Bertsekas's
// auction.
//
// A row bids for the column that leaves it the most, and raises that column's price until its
// second choice is better by one step. Columns that were given up then bid for rows in the same
// way. Each round has a smaller step, and leaves no edge's prices more than that step short of its
// gain.
//
// Nothing is proved of the bidding but that it ends without a panic. The certificate's check
// decides whether its answer is used.
part of matching

// Gains are multiplied by more than the number of rows, so that a step of 1 for every row still
// comes to less than one unit of gain. For as many rows as can be checked, they fit in an i128.
const max_scale = max_checked_count + 1
const max_price: i128 = max_gain * max_scale

type Price = i128 where 0 <= it <= max_price

// A row or a column. Its choices and its partner are on the other side.
type Bidder { choices: List<Choice> = [], price: Price = 0, partner: Size? = none }

type Choice { partner: Size, gain: Price }

type Auction { rows: List<Bidder>, columns: List<Bidder> }

// Gives up if the bidding in a round takes more work than this many passes over the edges.
fn by_auction(row_count: Size, column_count: Size, edges: [Edge], max_passes: u16) -> Certificate? {
  proved require are_distinct_pairs(edges),
    are_in_order(edges, row_count, column_count),
    edges.size <= max_edges
  claim never panics
  claim terminates
  claim if result is some(found) {
    found.columns.size == row_count
      and found.column_prices.size == column_count
      and found.adds_up(edges)
      and are_edges(found.columns, edges)
  }

  if max(row_count, column_count) > max_checked_count { return none }
  scale = row_count + 1
  var auction = Auction.new(row_count, column_count, edges, scale)
  var step: Price = (edges.max_by(edge => edge.gain)?.gain else 1) * scale
  while step > 1 {
    decreases step

    step = max(step / 8, 1)
    if not auction.hold_round(step, Int(max_passes) * edges.size) { return none }
  }

  found = auction.certificate(edges, scale)
  if found.can_be_used(edges) { found } else { none }
}

fn Auction.new(row_count: Size, column_count: Size, edges: [Edge], scale: Size) -> Auction {
  proved require are_in_order(edges, row_count, column_count), scale <= max_scale
  claim never panics
  claim result.is_between(row_count, column_count)

  var rows = List.filled(row_count, Bidder {}), columns = List.filled(column_count, Bidder {})
  for edge in edges {
    gain = edge.gain * scale
    rows[edge.row].choices.push(Choice { partner: edge.column, gain })
    columns[edge.column].choices.push(Choice { partner: edge.row, gain })
  }

  Auction { rows, columns }
}

// Returns false if either side's bidding needs more looks than this.
fn Auction.hold_round(edit self, step: Price, max_looks: Size) -> Bool {
  proved require @is_between(@rows.size, @columns.size)
  claim never panics
  claim terminates
  claim @is_between(old @rows.size, old @columns.size)

  // A row that could do better by more than a step gives up its column.
  var free_rows = List<Size>(), free_columns = List<Size>()
  for at, edit row in @rows {
    if row.choices.any(choice => choice.profit(@columns) - row.price > step) {
      free_rows.push(at)
      column = row.partner.take() else continue
      @columns[column].partner = none
      free_columns.push(column)
    }
  }

  bid_until_settled(edit @rows, edit @columns, free_rows, step, max_looks)
    and bid_until_settled(edit @columns, edit @rows, free_columns, step, max_looks)
}

fn Choice.profit(self, others: [Bidder]) -> Price { max(@gain - others[@partner].price, 0) }

// Each of these that still has no partner bids, and then so does each that's outbid. Returns false
// if that takes too many looks at their choices.
fn bid_until_settled(
  edit bidders: List<Bidder>,
  edit others: List<Bidder>,
  take waiting: List<Size>,
  step: Price,
  max_looks: Size,
) -> Bool {
  proved require only_name(bidders, others.size), only_name(others, bidders.size)
  proved require every at in waiting { at < bidders.size }
  claim never panics
  claim terminates
  claim bidders.size == old bidders.size and others.size == old others.size
  claim only_name(bidders, others.size) and only_name(others, bidders.size)

  var looks_left: Int = max_looks
  while waiting.pop() is some(at) {
    decreases (looks_left, waiting.size)

    if bidders[at].partner is not none { continue }
    looks_left -= bidders[at].choices.size
    if looks_left < 0 { return false }
    if bid(edit bidders, edit others, at, step) is some(outbid) { waiting.push(outbid) }
  }

  true
}

// Takes this bidder's best choice, if any would profit it, and returns the bidder that had it.
fn bid(edit bidders: List<Bidder>, edit others: List<Bidder>, at: Size, step: Price) -> Size? {
  proved require only_name(bidders, others.size), only_name(others, bidders.size), at < bidders.size
  claim never panics
  claim bidders.size == old bidders.size and others.size == old others.size
  claim only_name(bidders, others.size) and only_name(others, bidders.size)
  claim if result is some(outbid) { outbid < bidders.size and (old bidders)[at].choices.size > 0 }

  var best: Choice? = none, most: Price = 0, second_most: Price = 0
  for choice in bidders[at].choices {
    profit = choice.profit(others)
    second_most = max(second_most, min(profit, most))
    if profit > most {
      best = choice
      most = profit
    }
  }

  price = max(second_most - step, 0)
  bidders[at].price = price
  chosen = try best
  bidders[at].partner = chosen.partner
  others[chosen.partner].price = chosen.gain - price
  outbid = try replace(edit others[chosen.partner].partner, at)
  bidders[outbid].partner = none
  outbid
}

// Divides the prices by the scale. A row's rounds up if its remainder is above a cut, and a
// column's makes up for that. An edge that was short by 1 only stays short if its row's remainder
// is the cut itself, and there are too few rows to have every remainder.
fn Auction.certificate(self, edges: [Edge], scale: Size) -> Certificate {
  proved require are_in_order(edges, @rows.size, @columns.size), 0 < scale <= max_scale
  claim never panics
  claim terminates
  claim result.columns.size == @rows.size and are_edges(result.columns, edges)
  claim result.row_prices.size == @rows.size and result.column_prices.size == @columns.size

  remainders = Set.of(@rows.map(row => row.price % scale))
  var cut: i128 = 0
  while cut < scale - 1 and remainders.has(cut) { cut += 1 }

  Certificate {
    columns: along_edges(@rows.map(row => row.partner), edges),
    row_prices: @rows.map(row => (row.price + (scale - 1 - cut)) / scale),
    column_prices: @columns.map(column => (column.price + cut) / scale),
  }
}

spec fn Auction.is_between(self, row_count: Int, column_count: Int) -> Bool {
  @rows.size == row_count
    and @columns.size == column_count
    and only_name(@rows, column_count)
    and only_name(@columns, row_count)
}

// Each of their choices and partners is one of this many on the other side.
spec fn only_name(bidders: [Bidder], count: Int) -> Bool {
  every bidder in bidders {
    (every choice in bidder.choices { choice.partner < count })
      and if bidder.partner is some(partner) { partner < count }
  }
}
