// The table that says how much mixed color may be traded for black.
//
// A color's gray is the least of its cyan, magenta and yellow. To trade one unit of gray is to
// print one less of each of those, and one more of black.
import ./inks { Amount, solid }

// It has an entry for every amount of gray.
pub type TradeTable { tradable: List<Amount> }
  claim @tradable.size == solid + 1
  claim every gray, traded in @tradable { traded <= gray }

pub fn TradeTable.most_traded(self, gray: Amount) -> Amount {
  claim result <= gray

  @tradable[gray]
}

pub table Problem | message: LogLine {
  no_start        | "the trade table has to start at gray 0"
  not_rising      | "each trade has to be for more gray than the one before it"
  more_than_gray  | "a trade can't take more gray than there is"
  no_end          | "the trade table has to end at gray 255"
}

// A table whose rows are still being read.
pub type Draft { tradable: List<Amount> }
  claim every gray, traded in @tradable { traded <= gray }

pub fn Draft.new() -> Draft { Draft { tradable: [] } }

// Adds a row, and fills the gap since the last one with a straight line, rounded to the nearest.
pub fn Draft.add_row(edit self, gray: Amount, traded: Amount) {
  if traded > gray { fail Problem.more_than_gray }
  if gray < @tradable.size { fail Problem.not_rising }

  if @tradable.last() is some(last_traded) {
    gap = gray - (@tradable.size - 1)
    for step in 1..gap { @tradable.push(inks.between(last_traded, traded, step, gap)) }
  } else if gray != 0 {
    fail Problem.no_start
  }

  @tradable.push(traded)
}

pub fn Draft.finish(take self) -> TradeTable {
  if @tradable.size != solid + 1 { fail Problem.no_end }
  TradeTable { tradable: take @tradable }
}
