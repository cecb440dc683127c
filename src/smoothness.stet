// The proof that the limiter draws no bands in a gradient.
part of limiter

// What one colored ink wants, what the other two want, and the room that black leaves them.
spec data Demand { ink: Int, others: Int, room: Int }

spec fn demand_of(ink: Int, color: Color, limit: Limit) -> Demand {
  others = color.cyan + color.magenta + color.yellow - ink
  Demand { ink, others, room: limit - color.black }
}

// Whether `got` is less than one unit away from an ink's exact share of the room.
spec fn is_fair_share(got: Int, demand: Demand) -> Bool {
  wanted = demand.ink + demand.others
  if demand.room >= wanted { return got == demand.ink }
  if demand.room <= 0 { return got == 0 }
  (got - 1) * wanted < demand.ink * demand.room < (got + 1) * wanted
}

// How far rounding left cyan ahead of magenta, in parts of 1/wanted.
spec fn rounding_lead(got: Color, color: Color, room: Int) -> Int {
  wanted = color.cyan + color.magenta + color.yellow
  (got.cyan - got.magenta) * wanted - (color.cyan - color.magenta) * room
}

// Whether the spare units went to the largest remainders, as far as cyan can tell. It's less than a
// unit from each other ink, and too few units are left for it and those that are owed as much.
spec fn is_rounded_in_turn(got: Color, color: Color, room: Int) -> Bool {
  wanted = color.cyan + color.magenta + color.yellow
  if not (0 < room < wanted) { return true }

  over_magenta = rounding_lead(got, color, room)
  over_yellow = rounding_lead(swapped(got), swapped(color), room)
  left_over = room - got.cyan - got.magenta - got.yellow
  over_magenta.abs() < wanted
    and over_yellow.abs() < wanted
    and 0 <= left_over <= Int(over_magenta >= 0) + Int(over_yellow >= 0)
}

spec fn has_fair_cyan(got: Color, color: Color, limit: Limit) -> Bool {
  is_fair_share(got.cyan, demand_of(color.cyan, color, limit))
    and is_rounded_in_turn(got, color, limit - color.black)
}

// Moves each colored ink along by one, so that what's said of cyan can be said of the others.
spec fn turned(color: Color) -> Color { cmyk(color.magenta, color.yellow, color.cyan, color.black) }

// Swaps magenta and yellow, so that what's said of the one can be said of the other.
spec fn swapped(color: Color) -> Color {
  cmyk(color.cyan, color.yellow, color.magenta, color.black)
}

spec fn are_within(a: Color, b: Color, most: Int) -> Bool {
  (a.cyan - b.cyan).abs() <= most
    and (a.magenta - b.magenta).abs() <= most
    and (a.yellow - b.yellow).abs() <= most
    and (a.black - b.black).abs() <= most
}

// Neighbors in a gradient come out at most 5 apart in any ink, where the table moves by at most 1
// between them. Each further unit that the table moves adds at most 2.
pub proof fn neighbors_stay_close(a: Color, b: Color, paper: Paper, trades: TradeTable) {
  require are_within(a, b, 1)

  spec table_step = max((allowed_trade(a, trades) - allowed_trade(b, trades)).abs(), 1)
  claim are_within(limit_color(a, paper, trades), limit_color(b, paper, trades), 3 + 2 * table_step)

  colored_inks_rise_little(a, b, paper, trades, table_step)
  colored_inks_rise_little(b, a, paper, trades, table_step)
}

// The same, for a table that moves by at most `slope` from each gray to the next.
pub proof fn gentle_table_draws_no_band(
  a: Color,
  b: Color,
  paper: Paper,
  trades: TradeTable,
  slope: Int,
) {
  require inks.distance(a, b) <= 1, slope >= 1, trades.has_slope(slope)
  claim inks.distance(limit_color(a, paper, trades), limit_color(b, paper, trades)) <= 3 + 2 * slope

  neighbors_stay_close(a, b, paper, trades)
}

proof fn colored_inks_rise_little(
  a: Color,
  b: Color,
  paper: Paper,
  trades: TradeTable,
  table_step: Int,
) {
  require are_within(a, b, 1)
  require table_step >= max((allowed_trade(a, trades) - allowed_trade(b, trades)).abs(), 1)

  spec from = trade(a, paper, trades)
  spec to = trade(b, paper, trades)
  spec before = reduce(from, paper.limit)
  spec after = reduce(to, paper.limit)
  spec rise = 2 + 2 * table_step
  claim after.cyan <= before.cyan + rise + 1
  claim after.magenta <= before.magenta + rise + 1
  claim after.yellow <= before.yellow + rise + 1

  // If the trade is enough for `a`, its inks aren't reduced, so those of `b` can't get far ahead.
  if from.total() > paper.limit {
    cyan_rises_little(before, after, from, to, paper.limit, table_step)
    cyan_rises_little(
      turned(before),
      turned(after),
      turned(from),
      turned(to),
      paper.limit,
      table_step,
    )
    cyan_rises_little(
      turned(turned(before)),
      turned(turned(after)),
      turned(turned(from)),
      turned(turned(to)),
      paper.limit,
      table_step,
    )
  }
}

// Whether magenta and yellow both fall by `drop`, and black by 1. Black can only fall while more is
// traded if it's above the ceiling.
spec fn all_others_fall(from: Color, to: Color, drop: Int) -> Bool {
  to.cyan <= from.cyan
    and to.magenta == from.magenta - drop
    and to.yellow == from.yellow - drop
    and to.black == from.black - 1
}

// `from` and `to` are neighbors after the trade, and `before` and `after` are what they reduce to.
proof fn cyan_rises_little(
  before: Color,
  after: Color,
  from: Color,
  to: Color,
  limit: Limit,
  table_step: Int,
) {
  spec rise = 2 + 2 * table_step
  spec drop = 1 + table_step
  spec freed = from.magenta + from.yellow + from.black - to.magenta - to.yellow - to.black

  require table_step >= 1, has_fair_cyan(before, from, limit), has_fair_cyan(after, to, limit)
  require to.cyan <= from.cyan + rise, to.black >= from.black - rise
  require freed <= rise or all_others_fall(from, to, drop)

  claim after.cyan <= before.cyan + rise + 1

  spec room = limit - from.black
  if freed <= rise {
    share_rises_little(
      before.cyan,
      after.cyan,
      demand_of(from.cyan, from, limit),
      demand_of(to.cyan, to, limit),
      rise,
    )
  } else if 0 < room and room + 1 < to.colored() {
    // The exact share may rise by almost `rise + 1`, so rounding mustn't add to it. If it did,
    // the other two inks would be rounded up too, and there isn't room for that.
    lead_grows_little(before, after, from, to, room, drop)
    lead_grows_little(swapped(before), swapped(after), swapped(from), swapped(to), room, drop)
  }
}

// Cyan's lead over magenta grows by no more than their exact shares' does, apart from rounding.
proof fn lead_grows_little(
  before: Color,
  after: Color,
  from: Color,
  to: Color,
  room: Int,
  drop: Int,
) {
  spec lead = before.cyan - before.magenta + Int(rounding_lead(before, from, room) < 0)

  require drop >= 0, all_others_fall(from, to, drop), 0 < room, room + 1 < to.colored()
  require -rounding_lead(before, from, room) < from.colored()
  require rounding_lead(after, to, room + 1) < to.colored()

  claim after.cyan - after.magenta <= lead + 1 + 3 * drop

  exact_lead_grows_little(from, to, room, drop, lead)
}

// Cyan's exact share gains at most `1 + 2 * drop`, and magenta's loses at most `drop`.
proof fn exact_lead_grows_little(from: Color, to: Color, room: Int, drop: Int, lead: Int) {
  require drop >= 0, all_others_fall(from, to, drop), 0 < room, room + 1 < to.colored()
  require (from.cyan - from.magenta) * room <= lead * from.colored()
  claim (to.cyan - to.magenta) * (room + 1) <= (lead + 1 + 3 * drop) * to.colored()
}

// An exact share rises no faster than the ink, the room, or the room that the other inks leave.
// Rounding adds one.
proof fn share_rises_little(before: Int, after: Int, from: Demand, to: Demand, rise: Int) {
  require from.ink >= 0, from.others >= 0, to.ink >= 0, to.others >= 0, rise >= 0
  require is_fair_share(before, from), is_fair_share(after, to)
  require to.ink <= from.ink + rise, to.room <= from.room + rise
  require to.room - to.others <= from.room - from.others + rise
  claim after <= before + rise + 1
}
