// Gathers the colors in a job's pages that would print differently, with how much each is used.
import ./inks { Color, Packed, pack, unpack }
import ./pages { Page, Place }
import ./profile { Paper }
import ./samples { Outcome }
import ./trade_table { TradeTable }

// A packed color takes an eighth of the room, and a job's photographs can have tens of millions.
data Entry { by_old: Packed, by_new: Packed, pixels: Int, first: Place }

// The entries are in the order of their first places.
pub type PageChanges { entries: Map<Packed, Entry>, compared: ProofOnly<List<Outcome>> }
  claim every _, entry in @entries { entry.pixels > 0 }
  claim every packed: Packed {
    (@entries.get(packed)?.pixels else 0)
      == @compared.count(each => each.by_old != each.by_new and each.color == unpack(packed))
  }

  // The counts add up to what a Tally of the same outcomes calls `changed`.
  claim @entries.values().sum(entry => entry.pixels)
    == @compared.count(each => each.by_old != each.by_new)

pub spec fn PageChanges.colors(self) -> [Color] { @compared.map(outcome => outcome.color) }

pub fn PageChanges.new() -> PageChanges { PageChanges { entries: Map(), compared: proof_only([]) } }

fn PageChanges.add(edit self, outcome: Outcome, place: Place) {
  claim @compared == old @compared + [outcome]

  @compared = proof_only(@compared + [outcome])
  if outcome.difference() == 0 { return }

  unused = Entry {
    by_old: pack(outcome.by_old),
    by_new: pack(outcome.by_new),
    pixels: 0,
    first: place,
  }

  @entries.get_or_insert(pack(outcome.color), unused).pixels += 1
}

pub fn PageChanges.add_page(edit self, number: Int, page: Page, paper: Paper, trades: TradeTable) {
  claim @colors() == (old self).colors() + page.colors()

  for y in 0..page.height {
    invariant @colors() == (old self).colors() + page.colors()[..page.width * y]

    row = samples.outcomes(page.row(y), paper, trades)
    spec before = @compared
    for x, outcome in row {
      invariant @compared == before + row[..x]

      @add(outcome, Place { page: number, x: u16(x), y: u16(y) })
    }
  }
}

// A color that would print differently, how many pixels have it, and the first of those.
pub data UsedChange { outcome: Outcome, pixels: Int, first: Place }

// Visits the most used color first. The sort is stable, so ties go by first place.
pub fn PageChanges.each_by_use<E>(self, visit: fn(UsedChange) fails E) {
  var order = List.filled_by(@entries.size, at => at)
  order.sort_by_int(at => -@entries.value_at(at).pixels)
  for at in order {
    Entry { by_old, by_new, pixels, first } = @entries.value_at(at)
    color = unpack(@entries.key_at(at))
    outcome = Outcome { color, by_old: unpack(by_old), by_new: unpack(by_new) }
    visit(UsedChange { outcome, pixels, first })
  }
}
