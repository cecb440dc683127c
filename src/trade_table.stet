// The table that says how much mixed color may be traded for black.
//
// A color's gray is the least of its cyan, magenta and yellow. To trade one unit of gray is to
// print one less of each of those, and one more of black.
import ./inks { Amount, is_on_line, solid }

// It has an entry for every amount of gray, and the rows that those were worked out from.
pub type TradeTable { tradable: List<Amount>, pub readonly rows: List<Row> }
  claim @tradable.size == solid + 1
  claim every gray, traded in @tradable { traded <= gray }
  claim follows_rows(@tradable, @rows)

pub fn TradeTable.most_traded(self, gray: Amount) -> Amount {
  claim result == @tradable[gray] and result <= gray

  @tradable[gray]
}

pub table Problem | message: LogLine {
  no_start        | "the trade table has to start at gray 0"
  not_rising      | "each trade has to be for more gray than the one before it"
  more_than_gray  | "a trade can't take more gray than there is"
  no_end          | "the trade table has to end at gray 255"
}

// A profile's `trade GRAY BLACK`.
pub data Row { gray: Amount, traded: Amount }

// Whether the entries from one row to the next lie on the straight line that joins them.
spec fn joins(tradable: [Amount], from: Row, to: Row) -> Bool {
  from.gray < to.gray < tradable.size and every gray in from.gray..to.gray + 1 {
    is_on_line(tradable[gray], from.traded, to.traded, gray - from.gray, to.gray - from.gray)
  }
}

// Whether the rows run from the first entry to the last, and straight lines join them.
spec fn follows_rows(tradable: [Amount], rows: [Row]) -> Bool {
  last = rows.last() else return tradable.size == 0
  rows[0].gray == 0
    and last.gray == tradable.size - 1
    and last.traded == tradable[last.gray]
    and every i in 1..rows.size { joins(tradable, rows[i - 1], rows[i]) }
}

pub spec fn TradeTable.follows(self, rows: [Row]) -> Bool { follows_rows(@tradable, rows) }

// Whether the trade moves by at most `slope` for each unit of gray, from each row to the next.
pub spec fn rows_have_slope(rows: [Row], slope: Int) -> Bool {
  every i in 1..rows.size {
    (rows[i].traded - rows[i - 1].traded).abs() <= slope * (rows[i].gray - rows[i - 1].gray)
  }
}

// Whether the trade moves by at most `slope` from each gray to the next.
pub spec fn TradeTable.has_slope(self, slope: Int) -> Bool {
  every gray in 0..solid { (@most_traded(gray + 1) - @most_traded(gray)).abs() <= slope }
}

pub proof fn gentle_rows_give_a_gentle_table(trades: TradeTable, rows: [Row], slope: Int) {
  require trades.follows(rows), rows_have_slope(rows, slope)
  claim trades.has_slope(slope)

  prove every gray in 0..solid {
    (trades.tradable[gray + 1] - trades.tradable[gray]).abs() <= slope
  } by {
    spec at = rows.find_where(row => row.gray > gray) else 0
    spec from = rows[at - 1]
    spec to = rows[at]
    inks.line_keeps_its_slope(
      trades.tradable[gray],
      trades.tradable[gray + 1],
      from.traded,
      to.traded,
      gray - from.gray,
      to.gray - from.gray,
      slope,
    )
  }
}

// Returns each pair of neighboring rows between which the trade moves by more than the gray does.
pub fn TradeTable.steep_pairs(self) -> List<(Row, Row)> {
  claim result.is_empty() == rows_have_slope(@rows, 1)

  var pairs = List<(Row, Row)>()
  for i in 1..@rows.size {
    (from, to) = (@rows[i - 1], @rows[i])
    if (to.traded - from.traded).abs() > to.gray - from.gray { pairs.push((from, to)) }
  }

  pairs
}

// A table whose rows are still being read.
pub type Draft { tradable: List<Amount>, pub readonly rows: List<Row> }
  claim every gray, traded in @tradable { traded <= gray }
  claim follows_rows(@tradable, @rows)

pub fn Draft.new() -> Draft {
  claim result.rows.size == 0

  Draft { tradable: [], rows: [] }
}

// Adds a row, and fills the gap since the last one with a straight line, rounded to the nearest.
pub fn Draft.add_row(edit self, gray: Amount, traded: Amount) {
  spec is_in_order = if (old @rows).last() is some(last) { gray > last.gray } else { gray == 0 }
  claim succeeds == (traded <= gray and is_in_order)
  claim @rows == if succeeds { old @rows + [Row { gray, traded }] } else { old @rows }

  if traded > gray { fail Problem.more_than_gray }
  if gray < @tradable.size { fail Problem.not_rising }

  if @tradable.last() is some(last_traded) {
    gap = gray - (@tradable.size - 1)
    spec before = @tradable
    for step in 1..gap {
      invariant @tradable.size == before.size + step - 1 and before.is_prefix_of(@tradable)
      invariant every at in before.size..@tradable.size {
        is_on_line(@tradable[at], last_traded, traded, at - (before.size - 1), gap)
      }

      @tradable.push(inks.between(last_traded, traded, step, gap))
    }
  } else if gray != 0 {
    fail Problem.no_start
  }

  @tradable.push(traded)
  @rows.push(Row { gray, traded })
}

pub fn Draft.finish(take self) -> TradeTable {
  claim succeeds == ((old @rows).last()?.gray == solid)
  claim if succeeds { result.rows == old @rows and result.follows(old @rows) }

  if @tradable.size != solid + 1 { fail Problem.no_end }
  TradeTable { tradable: take @tradable, rows: take @rows }
}
