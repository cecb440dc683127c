// The proof that the limiter draws no bands in a gradient.
part of limiter

// What one colored ink wants, what the other two want, and the room that black leaves them.
spec data Demand { ink: Int, others: Int, room: Int }

spec fn demand_of(ink: Int, color: Color, limit: Limit) -> Demand {
  others = color.cyan + color.magenta + color.yellow - ink
  Demand { ink, others, room: limit - color.black }
}

// Whether `got` is less than one unit away from an ink's exact share of the room.
spec fn is_fair_share(got: Int, demand: Demand) -> Bool {
  wanted = demand.ink + demand.others
  if demand.room >= wanted { return got == demand.ink }
  if demand.room <= 0 { return got == 0 }
  (got - 1) * wanted < demand.ink * demand.room < (got + 1) * wanted
}

spec fn are_within(a: Color, b: Color, most: Int) -> Bool {
  (a.cyan - b.cyan).abs() <= most
    and (a.magenta - b.magenta).abs() <= most
    and (a.yellow - b.yellow).abs() <= most
    and (a.black - b.black).abs() <= most
}

// Neighbors in a gradient come out at most 5 apart in any ink, where the table moves by at most 1
// between them. Each further unit that the table moves adds at most 2.
pub proof fn neighbors_stay_close(a: Color, b: Color, paper: Paper, trades: TradeTable) {
  require are_within(a, b, 1)

  spec table_step = max((allowed_trade(a, trades) - allowed_trade(b, trades)).abs(), 1)
  claim are_within(limit_color(a, paper, trades), limit_color(b, paper, trades), 3 + 2 * table_step)

  colored_inks_rise_little(a, b, paper, trades, table_step)
  colored_inks_rise_little(b, a, paper, trades, table_step)
}

// The same, for a table that moves by at most `slope` from each gray to the next.
pub proof fn gentle_table_draws_no_band(
  a: Color,
  b: Color,
  paper: Paper,
  trades: TradeTable,
  slope: Int,
) {
  require inks.distance(a, b) <= 1, slope >= 1, trades.has_slope(slope)
  claim inks.distance(limit_color(a, paper, trades), limit_color(b, paper, trades)) <= 3 + 2 * slope

  neighbors_stay_close(a, b, paper, trades)
}

proof fn colored_inks_rise_little(
  a: Color,
  b: Color,
  paper: Paper,
  trades: TradeTable,
  table_step: Int,
) {
  require are_within(a, b, 1)
  require table_step >= max((allowed_trade(a, trades) - allowed_trade(b, trades)).abs(), 1)

  spec from = trade(a, paper, trades)
  spec to = trade(b, paper, trades)
  spec before = reduce(from, paper.limit)
  spec after = reduce(to, paper.limit)
  spec rise = 2 + 2 * table_step
  claim after.cyan <= before.cyan + rise + 1
  claim after.magenta <= before.magenta + rise + 1
  claim after.yellow <= before.yellow + rise + 1

  // If the trade is enough for `a`, its inks aren't reduced, so those of `b` can't get far ahead.
  if from.total() > paper.limit {
    share_rises_little(
      before.cyan,
      after.cyan,
      demand_of(from.cyan, from, paper.limit),
      demand_of(to.cyan, to, paper.limit),
      rise,
    )
    share_rises_little(
      before.magenta,
      after.magenta,
      demand_of(from.magenta, from, paper.limit),
      demand_of(to.magenta, to, paper.limit),
      rise,
    )
    share_rises_little(
      before.yellow,
      after.yellow,
      demand_of(from.yellow, from, paper.limit),
      demand_of(to.yellow, to, paper.limit),
      rise,
    )
  }
}

// An exact share rises no faster than the ink, the room, or the room that the other inks leave.
// Rounding adds one.
proof fn share_rises_little(before: Int, after: Int, from: Demand, to: Demand, rise: Int) {
  require from.ink >= 0, from.others >= 0, to.ink >= 0, to.others >= 0, rise >= 0
  require is_fair_share(before, from), is_fair_share(after, to)
  require to.ink <= from.ink + rise, to.room <= from.room + rise
  require to.room - to.others <= from.room - from.others + rise
  claim after <= before + rise + 1
}
