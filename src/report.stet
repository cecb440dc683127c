// Words the results of a comparison.
import unicode
import ./inks { Color, distance }
import ./jumps { Jump, Jumps }
import ./limiter
import ./page_changes { UsedChange }
import ./pages { Place }
import ./profile { Paper }
import ./samples { Outcome, Tally }
import ./trade_table { TradeTable }

// Jumps are only measured on a few ramps, and those can miss the band that a steep table draws.
pub fn warnings(trades: TradeTable) -> Text {
  claim result.is_empty() == trade_table.rows_have_slope(trades.rows, 1)

  var lines = ""
  for (from, to) in trades.steep_pairs() {
    lines += "Warning: the trade table is steep from gray {from.gray} to {to.gray}, "
    lines += "so gradients may have bands that this report doesn't show.\n"
  }

  if lines.is_empty() { "" } else { lines + "\n" }
}

pub proof fn no_warning_means_no_band(a: Color, b: Color, paper: Paper, trades: TradeTable) {
  require warnings(trades).is_empty(), distance(a, b) <= 1
  claim distance(limiter.limit_color(a, paper, trades), limiter.limit_color(b, paper, trades)) <= 5

  trade_table.gentle_rows_give_a_gentle_table(trades, trades.rows, 1)
  limiter.gentle_table_draws_no_band(a, b, paper, trades, 1)
}

pub fn comparison(
  paper: Paper,
  ramps: [(Text, Jumps<Color>)],
  pages: [Jumps<Place>],
  tally: Tally,
) -> Text {
  ceiling = paper.ceiling.map(amount => ", black {amount}") else ""
  heading = "== {paper.name}, limit {paper.limit}{ceiling} =="
  [heading, jump_table(ramps, pages), sample_summary(paper, tally), ink_table(tally)].join("\n")
}

// A jump is between colors that were up to 1 apart, so only a larger one has a place worth naming.
fn jump_cells<At: Shown>(jump: Jump<At>) -> List<Text> {
  ["{jump.size}", if jump.size > 1 { "{jump.at}" } else { "-" }]
}

fn jump_row<At: Shown>(name: Str, largest: Jumps<At>) -> List<Text> {
  [name] + jump_cells(largest.by_old) + jump_cells(largest.by_new)
}

fn jump_table(ramps: [(Text, Jumps<Color>)], pages: [Jumps<Place>]) -> Text {
  var rows: List<List<Text>> = [["Largest jump in one ink", "old", "at", "new", "at"]]
  for (name, largest) in ramps { rows.push(jump_row(name, largest)) }
  for index, largest in pages { rows.push(jump_row("page {index + 1}", largest)) }
  unicode.format_table(rows, [:left, :right, :left, :right, :left])
}

fn sample_summary(paper: Paper, tally: Tally) -> Text {
  var summary = "Colors sampled: {tally.sampled.with_commas()}\n"
  summary += "Over the limit: {tally.over_limit.with_commas()}\n"
  if paper.ceiling is not none {
    summary += "Of those, left above the black ceiling: {tally.new_above_ceiling.with_commas()}"
    summary += " (old {tally.old_above_ceiling.with_commas()})\n"
  }

  summary += "Printed differently: {tally.changed.with_commas()}\n"
  if tally.most_changed is some(most) {
    summary += "Largest difference in one ink: {most.difference()}, at {most.color}"
    summary += " (old {most.by_old}, new {most.by_new})\n"
  }

  summary
}

// Returns `part` out of `whole` in tenths of a percent. A float can't hold a half such as 0.15%
// exactly, and would round it down.
fn tenths_of_percent(part: Int, whole: Int) -> Int {
  require part >= 0, whole > 0

  // It's the nearest, and an exact half rounds up.
  claim (2 * result - 1) * whole <= 2000 * part < (2 * result + 1) * whole

  part.mul_div(1000, whole, :half_up) else panic("no job has that much ink")
}

// A saving is negative where more ink is used. An exact half rounds away from zero.
fn saving(before: Int, after: Int) -> Text {
  saved = before - after
  if before == 0 { return saved.with_commas() }

  sign = if saved < 0 { "-" } else { "" }
  tenths = tenths_of_percent(saved.abs(), before)
  "{saved.with_commas()} ({sign}{tenths / 10}.{tenths % 10}%)"
}

fn ink_row(name: Str, unlimited: Int, by_old: Int, by_new: Int) -> List<Text> {
  [
    name,
    unlimited.with_commas(),
    by_old.with_commas(),
    by_new.with_commas(),
    saving(unlimited, by_new),
    saving(by_old, by_new),
  ]
}

fn ink_table(tally: Tally) -> Text {
  Tally { unlimited, by_old, by_new, .. } = tally
  rows: List<List<Text>> = [
    ["Ink", "unlimited", "old", "new", "saved vs unlimited", "saved vs old"],
    ink_row("colored", unlimited.colored, by_old.colored, by_new.colored),
    ink_row("black", unlimited.black, by_old.black, by_new.black),
    ink_row("all", unlimited.total(), by_old.total(), by_new.total()),
  ]

  unicode.format_table(rows, [:left, :right, :right, :right, :right, :right])
}

pub const change_heading = "color\told\tnew\tdifference\n"

// The line is built in one piece, since adding to it afterward makes `changes` a sixth slower.
pub fn change_line(change: Outcome, more_columns: Str = "") -> Text {
  "{change.color}\t{change.by_old}\t{change.by_new}\t{change.difference()}{more_columns}\n"
}

pub const used_change_heading = "color\told\tnew\tdifference\tpixels\tfirst\n"

pub fn used_change_line(change: UsedChange) -> Text {
  change_line(change.outcome, "\t{change.pixels}\t{change.first}")
}
