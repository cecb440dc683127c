// The jumps that a limiter leaves in a page, between each pixel and its neighbors to the left and
// above.
part page_jumps_proof

import ./inks { Color, distance }
import ./jumps { Jump, Jumps }
import ./limiter
import ./pages { Page, Place }
import ./profile { Paper }
import ./samples { Outcome, Tally }
import ./trade_table { TradeTable }

fn add_pair(edit largest: Jumps<Place>, pixel: Outcome, neighbor: Outcome, place: Place) {
  // Neighbors that were further apart are an edge in the picture, and not a band.
  if distance(pixel.color, neighbor.color) > 1 { return }

  largest.by_old.keep_larger(distance(pixel.by_old, neighbor.by_old), place)
  largest.by_new.keep_larger(distance(pixel.by_new, neighbor.by_new), place)
}

fn add_row(edit largest: Jumps<Place>, number: Int, y: Int, row: [Outcome], above: [Outcome]) {
  require above.size == if y > 0 { row.size } else { 0 }
  claim follows(largest.by_old, old largest.by_old, y, row.size, row, above, :old_limiter)
  claim follows(largest.by_new, old largest.by_new, y, row.size, row, above, :new_limiter)

  for x, pixel in row {
    invariant follows(largest.by_old, old largest.by_old, y, x, row, above, :old_limiter)

    // The prover can do without this one, but the two limiters are no different here.
    invariant follows(largest.by_new, old largest.by_new, y, x, row, above, :new_limiter)

    place = Place { page: number, x: u16(x), y: u16(y) }
    if x > 0 { add_pair(edit largest, pixel, row[x - 1], place) }
    if y > 0 { add_pair(edit largest, pixel, above[x], place) }
  }
}

// Returns the page's largest jumps. The tally gets its pixels on the way, so that each goes through
// the limiters only once.
pub fn tally_page(
  edit tally: Tally,
  number: Int,
  page: Page,
  paper: Paper,
  trades: TradeTable,
) -> Jumps<Place> {
  claim tally.colors() == (old tally).colors() + page.colors()
  claim if (old tally).is_right(paper, trades) { tally.is_right(paper, trades) }
  claim compared_rows().size == page.height
  claim every y, row in compared_rows() { row.map(pixel => pixel.color) == page.row(y) }
  claim are_limited(compared_rows(), paper, trades)
  claim is_largest(result.by_old, compared_rows(), :old_limiter)
  claim is_largest(result.by_new, compared_rows(), :new_limiter)
  claim result.by_old.at.page == number and result.by_new.at.page == number

  no_jump = Jump { size: 0, at: Place { page: number, x: 0, y: 0 } }
  var largest = Jumps { by_old: no_jump, by_new: no_jump }, above = List<Outcome>()
  for y in 0..page.height {
    invariant tally.colors() == (old tally).colors() + page.colors()[..page.width * y]
    invariant if (old tally).is_right(paper, trades) { tally.is_right(paper, trades) }
    invariant compared_rows().size == y and above == if y > 0 { compared_rows()[y - 1] } else { [] }
    invariant every done, row in compared_rows() { row.map(pixel => pixel.color) == page.row(done) }
    invariant are_limited(compared_rows(), paper, trades)
    invariant is_largest(largest.by_old, compared_rows(), :old_limiter)
    invariant is_largest(largest.by_new, compared_rows(), :new_limiter)

    row = samples.outcomes(page.row(y), paper, trades)
    tally.add_outcomes(row, paper)
    add_row(edit largest, number, y, row, above)
    above = row
  }

  largest
}
