import ./inks { Amount }
import ./trade_table { Draft, TradeTable }

// Each row is an amount of gray, and how much of it may be traded.
pub fn table_of(rows: [(Amount, Amount)]) -> TradeTable {
  var draft = Draft.new()
  for (gray, traded) in rows { draft.add_row(gray, traded) }
  draft.finish()
}
