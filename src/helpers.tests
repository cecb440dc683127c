import ./inks { Amount, Color, Limit, cmyk }
import ./trade_table { Draft, TradeTable }

// Each row is an amount of gray, and how much of it may be traded.
pub fn table_of(rows: [(Amount, Amount)]) -> TradeTable {
  var draft = Draft.new()
  for (gray, traded) in rows { draft.add_row(gray, traded) }
  draft.finish()
}

// What the old limiter makes of one color, worked out with no call to C.
pub fn old_model(color: Color, limit: Limit) -> Color {
  total = color.cyan + color.magenta + color.yellow + color.black
  if total <= limit { return color }

  scale = limit * 256 / (total / 32 * 32 + 31)
  cmyk(
    color.cyan * scale / 256,
    color.magenta * scale / 256,
    color.yellow * scale / 256,
    color.black * scale / 256,
  )
}
