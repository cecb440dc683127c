// Words the results of a comparison.
import printf
import unicode
import ./inks { Amount, Color, Limit, distance }
import ./limiter
import ./page_changes { UsedChange }
import ./page_jumps { PageJumps }
import ./profile { Paper }
import ./ramps { Jumps }
import ./samples { Outcome, Tally }
import ./trade_table { TradeTable }

// Jumps are only measured on a few ramps, and those can miss the band that a steep table draws.
pub fn warnings(trades: TradeTable) -> Text {
  claim result.is_empty() == trade_table.rows_have_slope(trades.rows, 1)

  var lines = ""
  for (from, to) in trades.steep_pairs() {
    lines += "Warning: the trade table is steep from gray {from.gray} to {to.gray}, "
    lines += "so gradients may have bands that this report doesn't show.\n"
  }

  if lines.is_empty() { "" } else { lines + "\n" }
}

pub proof fn no_warning_means_no_band(a: Color, b: Color, limit: Limit, trades: TradeTable) {
  require warnings(trades).is_empty(), distance(a, b) <= 1
  claim distance(limiter.limit_color(a, limit, trades), limiter.limit_color(b, limit, trades)) <= 5

  trade_table.gentle_rows_give_a_gentle_table(trades, trades.rows, 1)
  limiter.gentle_table_draws_no_band(a, b, limit, trades, 1)
}

pub fn comparison(paper: Paper, ramps: [(Text, Jumps)], pages: [PageJumps], tally: Tally) -> Text {
  heading = "== {paper.name}, limit {paper.limit} =="
  ties: Ties = if pages.is_empty() { :away_from_zero } else { :to_even }
  [heading, jump_table(ramps, pages), sample_summary(tally), ink_table(tally, ties)].join("\n")
}

// A jump is between colors that were up to 1 apart, so only a larger one has a place worth naming.
fn jump_cells<At: Shown>(size: Amount, at: At) -> List<Text> {
  ["{size}", if size > 1 { "{at}" } else { "-" }]
}

fn jump_table(ramps: [(Text, Jumps)], pages: [PageJumps]) -> Text {
  var rows: List<List<Text>> = [["Largest jump in one ink", "old", "at", "new", "at"]]
  for (name, Jumps { by_old, by_new }) in ramps {
    rows.push([name] + jump_cells(by_old.size, by_old.at) + jump_cells(by_new.size, by_new.at))
  }

  for index, PageJumps { by_old, by_new } in pages {
    name = "page {index + 1}"
    rows.push([name] + jump_cells(by_old.size, by_old.at) + jump_cells(by_new.size, by_new.at))
  }

  unicode.format_table(rows, [:left, :right, :left, :right, :left])
}

fn sample_summary(tally: Tally) -> Text {
  var summary = "Colors sampled: {tally.sampled.with_commas()}\n"
  summary += "Over the limit: {tally.over_limit.with_commas()}\n"
  summary += "Printed differently: {tally.changed.with_commas()}\n"
  if tally.most_changed is some(most) {
    summary += "Largest difference in one ink: {most.difference()}, at {most.color}"
    summary += " (old {most.by_old}, new {most.by_new})\n"
  }

  summary
}

// Where a percentage such as 76.25 goes. It differs for pages, and NOTES.md asks whether it should.
type Ties = away_from_zero | to_even

// A saving is negative where more ink is used.
fn saving(before: Int, after: Int, ties: Ties) -> Text {
  saved = before - after
  if before == 0 { return saved.with_commas() }

  percent = 100.0 * F64(saved) / F64(before)
  rounded = match ties {
    :away_from_zero => percent.to_fixed(1)
    :to_even => printf.format_double(percent, 'f', 1)
  }

  "{saved.with_commas()} ({rounded}%)"
}

fn ink_row(name: Str, unlimited: Int, by_old: Int, by_new: Int, ties: Ties) -> List<Text> {
  [
    name,
    unlimited.with_commas(),
    by_old.with_commas(),
    by_new.with_commas(),
    saving(unlimited, by_new, ties),
    saving(by_old, by_new, ties),
  ]
}

fn ink_table(tally: Tally, ties: Ties) -> Text {
  Tally { unlimited, by_old, by_new, .. } = tally
  rows: List<List<Text>> = [
    ["Ink", "unlimited", "old", "new", "saved vs unlimited", "saved vs old"],
    ink_row("colored", unlimited.colored, by_old.colored, by_new.colored, ties),
    ink_row("black", unlimited.black, by_old.black, by_new.black, ties),
    ink_row("all", unlimited.total(), by_old.total(), by_new.total(), ties),
  ]

  unicode.format_table(rows, [:left, :right, :right, :right, :right, :right])
}

pub const change_heading = "color\told\tnew\tdifference\n"

pub fn change_line(change: Outcome) -> Text {
  "{change.color}\t{change.by_old}\t{change.by_new}\t{change.difference()}\n"
}

pub const used_change_heading = "color\told\tnew\tdifference\tpixels\tfirst\n"

pub fn used_change_line(change: UsedChange) -> Text {
  "{change_line(change.outcome).trim_end()}\t{change.pixels}\t{change.first}\n"
}
