// The jumps that a limiter leaves in a page.
import ./inks { Amount, Limit, distance }
import ./pages { Page, Place }
import ./samples { Outcome, Tally }
import ./trade_table { TradeTable }

// `at` is the first pixel that's this far from its neighbor to the left or above.
pub data PageJump { size: Amount, at: Place }

pub data PageJumps { by_old: PageJump, by_new: PageJump }

fn PageJump.keep_larger(edit self, size: Amount, at: Place) {
  if size > @size { self = PageJump { size, at } }
}

fn PageJumps.add(edit self, pixel: Outcome, neighbor: Outcome, place: Place) {
  // Neighbors that were further apart are an edge in the picture, and not a band.
  if distance(pixel.color, neighbor.color) > 1 { return }

  @by_old.keep_larger(distance(pixel.by_old, neighbor.by_old), place)
  @by_new.keep_larger(distance(pixel.by_new, neighbor.by_new), place)
}

// Returns the page's largest jumps. The tally gets its pixels on the way, so that each goes through
// the limiters only once.
pub fn tally_page(
  edit tally: Tally,
  number: Int,
  page: Page,
  limit: Limit,
  trades: TradeTable,
) -> PageJumps {
  claim tally.colors() == (old tally).colors() + page.colors()
  claim if (old tally).is_right(limit, trades) { tally.is_right(limit, trades) }

  no_jump = PageJump { size: 0, at: Place { page: number, x: 0, y: 0 } }
  var jumps = PageJumps { by_old: no_jump, by_new: no_jump }, above = List<Outcome>()
  for y in 0..page.height {
    invariant tally.colors() == (old tally).colors() + page.colors()[..page.width * y]
    invariant if (old tally).is_right(limit, trades) { tally.is_right(limit, trades) }

    row = samples.outcomes(page.row(y), limit, trades)
    tally.add_outcomes(row, limit)
    for x, pixel in row {
      place = Place { page: number, x: u16(x), y: u16(y) }
      if x > 0 { jumps.add(pixel, row[x - 1], place) }
      if y > 0 { jumps.add(pixel, above[x], place) }
    }

    above = row
  }

  jumps
}
