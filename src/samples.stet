// Runs both limiters on sampled colors, and adds up how they differ.
part grid_proof

import ./batches { Batch, handed_over }
import ./inks { Amount, Color, cmyk, distance, solid }
import ./limiter
import ./old_limiter
import ./profile { Paper }
import ./trade_table { TradeTable }

pub type Step = Int where 1 <= it <= solid, "must be from 1 to 255"

// Solid ink is always included, since the limiters have the most to do there.
spec fn is_level(amount: Int, step: Step) -> Bool { amount % step == 0 or amount == 255 }

pub spec fn is_on_grid(color: Color, step: Step) -> Bool {
  is_level(color.cyan, step)
    and is_level(color.magenta, step)
    and is_level(color.yellow, step)
    and is_level(color.black, step)
}

fn levels(step: Step) -> List<Amount> {
  claim every amount: Amount { result.count_of(amount) == Int(is_level(amount, step)) }

  List
    .filled_by(solid + 1, amount => Amount(amount))
    .filter(amount => amount % step == 0 or amount == solid)
}

// Visits every combination of the four inks, at every `step`th amount, a batch at a time.
pub fn each_on_grid<E>(step: Step, visit: fn([Color]) fails E) {
  claim if succeeds { handed_over() == grid(step) }

  amounts = levels(step)
  var batch = Batch.new()
  for c, cyan in amounts {
    invariant handed_over() + batch.waiting == cubes(amounts, amounts[..c])

    spec before_cube = handed_over() + batch.waiting
    for m, magenta in amounts {
      invariant handed_over() + batch.waiting == before_cube + planes(amounts, cyan, amounts[..m])

      spec before_plane = handed_over() + batch.waiting
      for y, yellow in amounts {
        invariant handed_over() + batch.waiting
          == before_plane + lines(amounts, cyan, magenta, amounts[..y])

        spec before_line = handed_over() + batch.waiting
        for k, black in amounts {
          invariant handed_over() + batch.waiting
            == before_line + points(cyan, magenta, yellow, amounts[..k])

          batch.add(cmyk(cyan, magenta, yellow, black), visit)
        }
      }
    }
  }

  batch.finish(visit)
}

// A color, and how each limiter prints it.
pub data Outcome { color: Color, by_old: Color, by_new: Color }

pub fn Outcome.difference(self) -> Amount {
  claim (result == 0) == (@by_old == @by_new)

  distance(@by_old, @by_new)
}

pub fn outcomes(colors: [Color], paper: Paper, trades: TradeTable) -> List<Outcome> {
  claim result.map(outcome => outcome.color) == colors
  claim every outcome in result {
    outcome.by_new == limiter.limit_color(outcome.color, paper, trades)
  }

  claim any old_limiter.limit_all(sent, asked) returned by_old {
    sent == colors and asked == paper.limit and result.map(outcome => outcome.by_old) == by_old
  }

  by_old = old_limiter.limit_all(colors, paper.limit)
  List.filled_by(colors.size, at => Outcome {
    color: colors[at],
    by_old: by_old[at],
    by_new: limiter.limit_color(colors[at], paper, trades),
  })
}

pub fn changes(compared: [Outcome]) -> List<Outcome> {
  claim result == compared.filter(outcome => outcome.by_old != outcome.by_new)

  compared.filter(outcome => outcome.difference() > 0)
}

pub data InkUse { colored: Int = 0, black: Int = 0 }

fn InkUse.add(edit self, color: Color) {
  @colored += color.colored()
  @black += color.black
}

pub fn InkUse.total(self) -> Int { @colored + @black }

pub data Tally {
  sampled: Int = 0,
  over_limit: Int = 0,
  old_above_ceiling: Int = 0,  // of those over the limit
  new_above_ceiling: Int = 0,  // likewise
  changed: Int = 0,
  most_changed: Outcome? = none,  // the first, if several tie
  unlimited: InkUse = InkUse {},
  by_old: InkUse = InkUse {},
  by_new: InkUse = InkUse {},
  compared: ProofOnly<List<Outcome>> = proof_only([]),
}

spec fn colored_ink(color: Color) -> Int { color.cyan + color.magenta + color.yellow }

spec fn is_over_limit(color: Color, paper: Paper) -> Bool {
  colored_ink(color) + color.black > paper.limit
}

spec fn is_left_above_ceiling(color: Color, printed: Color, paper: Paper) -> Bool {
  is_over_limit(color, paper) and paper.ceiling is some(ceiling) and printed.black > ceiling
}

spec fn gap(outcome: Outcome) -> Int { distance(outcome.by_old, outcome.by_new) }

spec fn is_most_changed(most: Outcome?, compared: [Outcome]) -> Bool {
  chosen = most else return every outcome in compared { outcome.by_old == outcome.by_new }
  chosen.by_old != chosen.by_new
    and (every outcome in compared { gap(outcome) <= gap(chosen) })
    and compared.first_where(outcome => gap(outcome) == gap(chosen)) == chosen
}

// Whether every figure is right for the outcomes that the tally has been given.
spec fn Tally.adds_up(self, paper: Paper) -> Bool {
  @sampled == @compared.size
    and @over_limit == @compared.count(each => is_over_limit(each.color, paper))
    and @old_above_ceiling
      == @compared.count(each => is_left_above_ceiling(each.color, each.by_old, paper))
    and @new_above_ceiling
      == @compared.count(each => is_left_above_ceiling(each.color, each.by_new, paper))
    and @changed == @compared.count(each => each.by_old != each.by_new)
    and is_most_changed(@most_changed, @compared)
    and @unlimited.colored == @compared.sum(each => colored_ink(each.color))
    and @unlimited.black == @compared.sum(each => each.color.black)
    and @by_old.colored == @compared.sum(each => colored_ink(each.by_old))
    and @by_old.black == @compared.sum(each => each.by_old.black)
    and @by_new.colored == @compared.sum(each => colored_ink(each.by_new))
    and @by_new.black == @compared.sum(each => each.by_new.black)
}

pub spec fn Tally.colors(self) -> [Color] { @compared.map(outcome => outcome.color) }

// Whether it adds up, and its new results are the new limiter's for this paper and table.
pub spec fn Tally.is_right(self, paper: Paper, trades: TradeTable) -> Bool {
  @adds_up(paper) and every outcome in @compared {
    outcome.by_new == limiter.limit_color(outcome.color, paper, trades)
  }
}

fn Tally.add(edit self, outcome: Outcome, paper: Paper) {
  claim @compared == old @compared + [outcome]
  claim if (old self).adds_up(paper) { @adds_up(paper) }

  @sampled += 1
  if outcome.color.total() > paper.limit {
    @over_limit += 1
    if paper.ceiling is some(ceiling) {
      if outcome.by_old.black > ceiling { @old_above_ceiling += 1 }
      if outcome.by_new.black > ceiling { @new_above_ceiling += 1 }
    }
  }

  difference = outcome.difference()
  if difference > 0 { @changed += 1 }
  if difference > (@most_changed?.difference() else 0) { @most_changed = outcome }

  @unlimited.add(outcome.color)
  @by_old.add(outcome.by_old)
  @by_new.add(outcome.by_new)
  @compared = proof_only(@compared + [outcome])
}

// Adds colors that have been through both limiters already.
pub fn Tally.add_outcomes(edit self, batch: [Outcome], paper: Paper) {
  claim @compared == old @compared + batch
  claim if (old self).adds_up(paper) { @adds_up(paper) }

  for outcome in batch { @add(outcome, paper) }
}

// Runs both limiters on the colors, and adds the outcomes.
pub fn Tally.limit_and_add(edit self, colors: [Color], paper: Paper, trades: TradeTable) {
  claim any outcomes(sent, asked, used) returned batch {
    sent == colors and asked == paper and used == trades and @compared == old @compared + batch
  }

  claim @colors() == (old self).colors() + colors
  claim if (old self).is_right(paper, trades) { @is_right(paper, trades) }

  @add_outcomes(outcomes(colors, paper, trades), paper)
}
