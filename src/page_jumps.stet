// The jumps that a limiter leaves in a page.
part page_jumps_proof

import ./inks { Amount, Color, distance }
import ./limiter
import ./pages { Page, Place }
import ./profile { Paper }
import ./samples { Outcome, Tally }
import ./trade_table { TradeTable }

// `at` is the first pixel that's this far from its neighbor to the left or above.
pub data PageJump { size: Amount, at: Place }

pub data PageJumps { by_old: PageJump, by_new: PageJump }

fn PageJump.keep_larger(edit self, size: Amount, at: Place) {
  if size > @size { self = PageJump { size, at } }
}

fn PageJumps.add(edit self, pixel: Outcome, neighbor: Outcome, place: Place) {
  // Neighbors that were further apart are an edge in the picture, and not a band.
  if distance(pixel.color, neighbor.color) > 1 { return }

  @by_old.keep_larger(distance(pixel.by_old, neighbor.by_old), place)
  @by_new.keep_larger(distance(pixel.by_new, neighbor.by_new), place)
}

fn PageJumps.add_row(edit self, number: Int, y: Int, row: [Outcome], above: [Outcome]) {
  require above.size == if y > 0 { row.size } else { 0 }
  claim @by_old.follows(old @by_old, y, row.size, row, above, :old_limiter)
  claim @by_new.follows(old @by_new, y, row.size, row, above, :new_limiter)

  for x, pixel in row {
    invariant @by_old.follows(old @by_old, y, x, row, above, :old_limiter)

    // The prover can do without this one, but the two limiters are no different here.
    invariant @by_new.follows(old @by_new, y, x, row, above, :new_limiter)

    place = Place { page: number, x: u16(x), y: u16(y) }
    if x > 0 { @add(pixel, row[x - 1], place) }
    if y > 0 { @add(pixel, above[x], place) }
  }
}

// Returns the page's largest jumps. The tally gets its pixels on the way, so that each goes through
// the limiters only once.
pub fn tally_page(
  edit tally: Tally,
  number: Int,
  page: Page,
  paper: Paper,
  trades: TradeTable,
) -> PageJumps {
  claim tally.colors() == (old tally).colors() + page.colors()
  claim if (old tally).is_right(paper, trades) { tally.is_right(paper, trades) }
  claim compared_rows().size == page.height
  claim every y, row in compared_rows() { row.map(pixel => pixel.color) == page.row(y) }
  claim are_limited(compared_rows(), paper, trades)
  claim result.by_old.is_largest(compared_rows(), :old_limiter)
  claim result.by_new.is_largest(compared_rows(), :new_limiter)
  claim result.by_old.at.page == number and result.by_new.at.page == number

  no_jump = PageJump { size: 0, at: Place { page: number, x: 0, y: 0 } }
  var jumps = PageJumps { by_old: no_jump, by_new: no_jump }, above = List<Outcome>()
  for y in 0..page.height {
    invariant tally.colors() == (old tally).colors() + page.colors()[..page.width * y]
    invariant if (old tally).is_right(paper, trades) { tally.is_right(paper, trades) }
    invariant compared_rows().size == y and above == if y > 0 { compared_rows()[y - 1] } else { [] }
    invariant every done, row in compared_rows() { row.map(pixel => pixel.color) == page.row(done) }
    invariant are_limited(compared_rows(), paper, trades)
    invariant jumps.by_old.is_largest(compared_rows(), :old_limiter)
    invariant jumps.by_new.is_largest(compared_rows(), :new_limiter)

    row = samples.outcomes(page.row(y), paper, trades)
    tally.add_outcomes(row, paper)
    jumps.add_row(number, y, row, above)
    above = row
  }

  jumps
}
