// The new limiter. It first trades mixed color for black, and then reduces what remains.
part smoothness

import ./inks { Amount, Color, Limit, cmyk, solid }
import ./profile { Paper }
import ./trade_table { TradeTable }

// Claims add up the inks for themselves, so that a slip in Color.total can't hide in them.
spec fn ink_on_paper(color: Color) -> Int {
  color.cyan + color.magenta + color.yellow + color.black
}

spec fn allowed_trade(color: Color, trades: TradeTable) -> Int {
  trades.most_traded(min(color.cyan, min(color.magenta, color.yellow)))
}

// Returns the color to print on this paper.
pub fn limit_color(color: Color, paper: Paper, trades: TradeTable) -> Color {
  claim never panics
  claim ink_on_paper(result) <= paper.limit
  claim if ink_on_paper(color) <= paper.limit { result == color }

  // No colored ink is ever added, so pure black stays pure.
  claim result.cyan <= color.cyan
    and result.magenta <= color.magenta
    and result.yellow <= color.yellow

  // Black is only cut when it's over the limit by itself.
  claim result.black >= min(color.black, paper.limit)

  // Black is never raised above the ceiling. A color that has more already isn't cut down to it,
  // since that would draw a band beside its neighbor that's just within the limit.
  spec highest_black = max(paper.ceiling else 255, color.black)
  claim result.black <= highest_black

  // No more ink is taken away than the paper needs, apart from rounding.
  claim ink_on_paper(result) >= min(ink_on_paper(color), paper.limit - 2)

  // A neutral gray gets no tint.
  claim if color.cyan == color.magenta == color.yellow {
    result.cyan == result.magenta == result.yellow
  }

  // Black gains no more than the table allows. The colored inks all lose the same amount, as in a
  // trade, until it has gained all that it can.
  spec most_black = min(color.black + allowed_trade(color, trades), min(highest_black, paper.limit))
  spec lost = color.cyan - result.cyan
  claim result.black <= most_black
  claim if result.black < most_black {
    result == cmyk(color.cyan - lost, color.magenta - lost, color.yellow - lost, color.black + lost)
  }

  reduce(trade(color, paper, trades), paper.limit)
}

pub proof fn limiting_again_changes_nothing(color: Color, paper: Paper, trades: TradeTable) {
  claim limit_color(limit_color(color, paper, trades), paper, trades)
    == limit_color(color, paper, trades)
}

// A color whose black doesn't rise past the ceiling anyway prints just as it does without one.
pub proof fn ceiling_out_of_reach_changes_nothing(color: Color, paper: Paper, trades: TradeTable) {
  spec without = limit_color(color, Paper { ..paper, ceiling: none }, trades)
  claim if without.black <= (paper.ceiling else 255) {
    limit_color(color, paper, trades) == without
  }
}

// Trades only as much as the paper needs. The table's whole amount would make a color that's just
// over the limit jump away from its neighbor that's just within it.
fn trade(color: Color, paper: Paper, trades: TradeTable) -> Color {
  excess = color.total() - paper.limit
  if excess <= 0 { return color }

  // Each unit that's traded saves two of ink, or three once black has reached the ceiling.
  black_room = max((paper.ceiling else solid) - color.black, 0)
  needed = min(excess.ceil_div(2), (excess + black_room).ceil_div(3))
  traded = min(needed, trades.most_traded(color.gray()))
  Color {
    cyan: color.cyan - traded,
    magenta: color.magenta - traded,
    yellow: color.yellow - traded,
    black: color.black + min(traded, black_room),
  }
}

// Black keeps its place, and the colored inks share what room is left, in proportion.
fn reduce(color: Color, limit: Limit) -> Color {
  claim is_fair_share(result.cyan, demand_of(color.cyan, color, limit))
  claim is_fair_share(result.magenta, demand_of(color.magenta, color, limit))
  claim is_fair_share(result.yellow, demand_of(color.yellow, color, limit))
  claim is_rounded_in_turn(result, color, limit - color.black)
  claim is_rounded_in_turn(turned(result), turned(color), limit - color.black)
  claim is_rounded_in_turn(turned(turned(result)), turned(turned(color)), limit - color.black)

  if color.total() <= limit { return color }
  if color.black >= limit { return cmyk(0, 0, 0, limit) }

  room = limit - color.black
  wanted = color.colored()
  cyan = share(color.cyan, room, wanted)
  magenta = share(color.magenta, room, wanted)
  yellow = share(color.yellow, room, wanted)
  spare_units = room - cyan.units - magenta.units - yellow.units
  prove spare_units * wanted == cyan.remainder + magenta.remainder + yellow.remainder
  prove 0 <= spare_units <= 2

  Color {
    cyan: cyan.rounded(magenta, yellow, spare_units),
    magenta: magenta.rounded(yellow, cyan, spare_units),
    yellow: yellow.rounded(cyan, magenta, spare_units),
    black: color.black,
  }
}

// One ink's share of the room, before it's rounded.
data Share { units: Int, remainder: Int }

// Returns what an ink gets when the inks want more than there's room for.
fn share(ink: Amount, room: Limit, wanted: Int) -> Share {
  require room < wanted
  claim result.units * wanted + result.remainder == ink * room
  claim 0 <= result.remainder < wanted
  claim if ink == 0 { result.units == 0 and result.remainder == 0 } else { 0 <= result.units < ink }

  Share { units: ink * room / wanted, remainder: ink * room % wanted }
}

// The units that rounding down would lose go to the inks with the largest remainders. Inks that tie
// all get a unit or all go without, since favoring one would tint a gray.
fn Share.rounded(self, second: Share, third: Share, spare_units: Int) -> Int {
  rank = [self, second, third].count(each => each.remainder >= @remainder)
  if rank <= spare_units { @units + 1 } else { @units }
}
