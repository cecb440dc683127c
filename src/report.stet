// Words the results of a comparison.
import unicode
import ./inks { Color, Limit, distance }
import ./limiter
import ./page_changes { UsedChange }
import ./profile { Paper }
import ./ramps { Jump, Jumps }
import ./samples { Outcome, Tally }
import ./trade_table { TradeTable }

// Jumps are only measured on a few ramps, and those can miss the band that a steep table draws.
pub fn warnings(trades: TradeTable) -> Text {
  claim result.is_empty() == trade_table.rows_have_slope(trades.rows, 1)

  var lines = ""
  for (from, to) in trades.steep_pairs() {
    lines += "Warning: the trade table is steep from gray {from.gray} to {to.gray}, "
    lines += "so gradients may have bands that this report doesn't show.\n"
  }

  if lines.is_empty() { "" } else { lines + "\n" }
}

pub proof fn no_warning_means_no_band(a: Color, b: Color, limit: Limit, trades: TradeTable) {
  require warnings(trades).is_empty(), distance(a, b) <= 1
  claim distance(limiter.limit_color(a, limit, trades), limiter.limit_color(b, limit, trades)) <= 5

  trade_table.gentle_rows_give_a_gentle_table(trades, trades.rows, 1)
  limiter.gentle_table_draws_no_band(a, b, limit, trades, 1)
}

pub fn comparison(paper: Paper, ramps: [(Text, Jumps)], tally: Tally) -> Text {
  heading = "== {paper.name}, limit {paper.limit} =="
  [heading, jump_table(ramps), sample_summary(tally), ink_table(tally)].join("\n")
}

// Every ramp moves by 1 at each step, so only a larger jump has a place that's worth naming.
fn place(jump: Jump) -> Text {
  if jump.size > 1 { "{jump.at}" } else { "-" }
}

fn jump_table(ramps: [(Text, Jumps)]) -> Text {
  var rows: List<List<Text>> = [["Largest jump in one ink", "old", "at", "new", "at"]]
  for (name, Jumps { by_old, by_new }) in ramps {
    rows.push([name, "{by_old.size}", place(by_old), "{by_new.size}", place(by_new)])
  }

  unicode.format_table(rows, [:left, :right, :left, :right, :left])
}

fn sample_summary(tally: Tally) -> Text {
  var summary = "Colors sampled: {tally.sampled.with_commas()}\n"
  summary += "Over the limit: {tally.over_limit.with_commas()}\n"
  summary += "Printed differently: {tally.changed.with_commas()}\n"
  if tally.most_changed is some(most) {
    summary += "Largest difference in one ink: {most.difference()}, at {most.color}"
    summary += " (old {most.by_old}, new {most.by_new})\n"
  }

  summary
}

// A saving is negative where more ink is used.
fn saving(before: Int, after: Int) -> Text {
  saved = before - after
  if before == 0 { return saved.with_commas() }

  percent = 100.0 * F64(saved) / F64(before)
  "{saved.with_commas()} ({percent.to_fixed(1)}%)"
}

fn ink_row(name: Str, unlimited: Int, by_old: Int, by_new: Int) -> List<Text> {
  [
    name,
    unlimited.with_commas(),
    by_old.with_commas(),
    by_new.with_commas(),
    saving(unlimited, by_new),
    saving(by_old, by_new),
  ]
}

fn ink_table(tally: Tally) -> Text {
  Tally { unlimited, by_old, by_new, .. } = tally
  rows: List<List<Text>> = [
    ["Ink", "unlimited", "old", "new", "saved vs unlimited", "saved vs old"],
    ink_row("colored", unlimited.colored, by_old.colored, by_new.colored),
    ink_row("black", unlimited.black, by_old.black, by_new.black),
    ink_row("all", unlimited.total(), by_old.total(), by_new.total()),
  ]

  unicode.format_table(rows, [:left, :right, :right, :right, :right, :right])
}

pub const change_heading = "color\told\tnew\tdifference\n"

pub fn change_line(change: Outcome) -> Text {
  "{change.color}\t{change.by_old}\t{change.by_new}\t{change.difference()}\n"
}

pub const used_change_heading = "color\told\tnew\tdifference\tpixels\tfirst\n"

pub fn used_change_line(change: UsedChange) -> Text {
  "{change_line(change.outcome).trim_end()}\t{change.pixels}\t{change.first}\n"
}
