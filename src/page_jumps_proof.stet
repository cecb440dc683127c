// What it means for a page's jump to be right.
part of page_jumps

type Limiter = old_limiter | new_limiter

spec fn jump_between(pixel: Outcome, neighbor: Outcome, by: Limiter) -> Int {
  if distance(pixel.color, neighbor.color) > 1 { return 0 }
  match by {
    :old_limiter => distance(pixel.by_old, neighbor.by_old)
    :new_limiter => distance(pixel.by_new, neighbor.by_new)
  }
}

// The larger of a pixel's jumps from its neighbors. The top row has an empty row above it.
spec fn jump_at(x: Int, row: [Outcome], above: [Outcome], by: Limiter) -> Int {
  if not (0 <= x < row.size) { return 0 }
  max(
    if x > 0 { jump_between(row[x], row[x - 1], by) } else { 0 },
    if x < above.size { jump_between(row[x], above[x], by) } else { 0 },
  )
}

spec fn jump_in(rows: [List<Outcome>], x: Int, y: Int, by: Limiter) -> Int {
  if not (0 <= y < rows.size) { return 0 }
  jump_at(x, rows[y], if y > 0 { rows[y - 1] } else { [] }, by)
}

// Whether `jump` is the first of the largest jumps in these rows.
spec fn is_largest(jump: Jump<Place>, rows: [List<Outcome>], by: Limiter) -> Bool {
  (jump.size == 0 or jump_in(rows, jump.at.x, jump.at.y, by) == jump.size)
    and every y, row in rows {
      every x in 0..row.size {
        is_earlier = y < jump.at.y or (y == jump.at.y and x < jump.at.x)
        if is_earlier and jump.size > 0 {
          jump_in(rows, x, y, by) < jump.size
        } else {
          jump_in(rows, x, y, by) <= jump.size
        }
      }
    }
}

// The rows that have been through both limiters.
spec fn compared_rows() -> [List<Outcome>] {
  samples.outcomes.calls.map(call => call.result else [])
}

// Whether `jump` is the first of the largest, among `before` and the jumps in row `y` up to `end`.
spec fn follows(
  jump: Jump<Place>,
  before: Jump<Place>,
  y: Int,
  end: Int,
  row: [Outcome],
  above: [Outcome],
  by: Limiter,
) -> Bool {
  (every x in 0..end { jump_at(x, row, above, by) <= jump.size })
    and (jump == before
      or (jump.size > before.size
        and jump.at.y == y
        and jump.at.x < end
        and jump_at(jump.at.x, row, above, by) == jump.size
        and every x in 0..jump.at.x { jump_at(x, row, above, by) < jump.size }))
}

// Whether the new results in these rows are the new limiter's for this paper and table.
spec fn are_limited(rows: [List<Outcome>], paper: Paper, trades: TradeTable) -> Bool {
  every row in rows {
    every pixel in row {
      pixel.by_new == limiter.limit_color(pixel.color, paper, trades)
    }
  }
}

// No page has a band, unless the table has one of its own. `tally_page` claims the first two
// conditions of its result.
pub proof fn jump_stays_small(
  jump: Jump<Place>,
  rows: [List<Outcome>],
  paper: Paper,
  trades: TradeTable,
) {
  require is_largest(jump, rows, :new_limiter),
    are_limited(rows, paper, trades),
    trades.has_slope(1)
  claim jump.size <= 5

  prove every a: Color, b: Color {
    if distance(a, b) <= 1 {
      distance(limiter.limit_color(a, paper, trades), limiter.limit_color(b, paper, trades)) <= 5
    }
  } by {
    if distance(a, b) <= 1 { limiter.gentle_table_draws_no_band(a, b, paper, trades, 1) }
  }
}
