// Gradients, and the jumps that a limiter leaves in them.
import ./inks { Amount, Color, between, cmyk, distance, is_on_line, solid }
import ./jumps { Jump, Jumps }
import ./limiter
import ./old_limiter
import ./profile { Paper }
import ./trade_table { TradeTable }

pub data Ramp { from: Color, to: Color }

// A ramp is written as C,M,Y,K:C,M,Y,K.
pub Ramp is Shown {
  fn text(self) -> Text { "{@from}:{@to}" }
}

pub Ramp is FromText {
  misfit = "must be two colors, as in 0,0,0,0:255,255,255,255"

  fn read(text: Str) -> Ramp? {
    (from, to) = text.cut(':')
    Ramp { from: try inks.parse_color(from), to: try inks.parse_color(try to) }
  }
}

pub data NamedRamp { name: Text, ramp: Ramp }

fn named(name: Str, from: Color, to: Color) -> NamedRamp {
  NamedRamp { name, ramp: Ramp { from, to } }
}

pub const standard: List<NamedRamp> = [
  named("white to pure black", cmyk(0, 0, 0, 0), cmyk(0, 0, 0, 255)),
  named("white to mixed black", cmyk(0, 0, 0, 0), cmyk(255, 255, 255, 0)),
  named("white to all four", cmyk(0, 0, 0, 0), cmyk(255, 255, 255, 255)),
  named("pure black to all four", cmyk(0, 0, 0, 255), cmyk(255, 255, 255, 255)),
  named("red to all four", cmyk(0, 255, 255, 0), cmyk(255, 255, 255, 255)),
  named("green to all four", cmyk(255, 0, 255, 0), cmyk(255, 255, 255, 255)),
  named("blue to all four", cmyk(255, 255, 0, 0), cmyk(255, 255, 255, 255)),
]

// Whether each of the color's inks is `step` out of `steps` along its own straight line.
spec fn Ramp.has_at(self, color: Color, step: Int, steps: Int) -> Bool {
  is_on_line(color.cyan, @from.cyan, @to.cyan, step, steps)
    and is_on_line(color.magenta, @from.magenta, @to.magenta, step, steps)
    and is_on_line(color.yellow, @from.yellow, @to.yellow, step, steps)
    and is_on_line(color.black, @from.black, @to.black, step, steps)
}

// Lists the colors from one end to the other. No ink moves by more than 1 in a step, so any larger
// jump in what's printed is the limiter's doing.
pub fn Ramp.colors(self) -> List<Color> {
  claim result.size == distance(@from, @to) + 1 and result.first() == @from and result.last() == @to
  claim every step in 1..result.size { @has_at(result[step], step, result.size - 1) }
  claim every step in 1..result.size { distance(result[step - 1], result[step]) == 1 } by {
    steps_are_neighbors(self, result[step - 1], result[step], step - 1)
  }

  steps = distance(@from, @to)
  var colors: List<Color> = [@from]
  for step in 1..=steps {
    invariant colors.size == step and colors[0] == @from
    invariant every done in 1..colors.size { @has_at(colors[done], done, steps) }

    colors.push(Color {
      cyan: between(@from.cyan, @to.cyan, step, steps),
      magenta: between(@from.magenta, @to.magenta, step, steps),
      yellow: between(@from.yellow, @to.yellow, step, steps),
      black: between(@from.black, @to.black, step, steps),
    })
  }

  colors
}

// Whether `jump` is the first of the largest. If nothing moves, it's at the first color.
spec fn is_largest_jump(jump: Jump<Color>, colors: [Color], printed: [Color]) -> Bool {
  if colors.size != printed.size or colors.size == 0 { return false }
  if any i in 1..printed.size { distance(printed[i - 1], printed[i]) > jump.size } { return false }
  if jump.size == 0 { return jump.at == colors[0] }
  any at in 1..printed.size {
    distance(printed[at - 1], printed[at]) == jump.size
      and colors[at] == jump.at
      and every i in 1..at { distance(printed[i - 1], printed[i]) < jump.size }
  }
}

// `printed` is what a limiter made of `colors`.
fn largest_jump(colors: [Color], printed: [Color]) -> Jump<Color> {
  require colors.size == printed.size and colors.size > 0
  claim is_largest_jump(result, colors, printed)

  var largest = Jump { size: 0, at: colors[0] }
  for i in 1..printed.size {
    largest.keep_larger(distance(printed[i - 1], printed[i]), colors[i])
  }

  largest
}

pub fn Ramp.jumps(self, paper: Paper, trades: TradeTable) -> Jumps<Color> {
  claim any old_limiter.limit_all(sent, asked) returned by_old {
    sent == @colors() and asked == paper.limit and is_largest_jump(result.by_old, sent, by_old)
  }

  claim is_largest_jump(
    result.by_new,
    @colors(),
    @colors().map(color => limiter.limit_color(color, paper, trades)),
  )

  // No ramp has a band, unless the table has one of its own.
  claim every slope in 1..=solid {
    if trades.has_slope(slope) { result.by_new.size <= 3 + 2 * slope }
  } by {
    if trades.has_slope(slope) {
      jumps_stay_small(result.by_new, @colors(), paper, trades, slope)
    }
  }

  colors = @colors()
  Jumps {
    by_old: largest_jump(colors, old_limiter.limit_all(colors, paper.limit)),
    by_new: largest_jump(colors, colors.map(color => limiter.limit_color(color, paper, trades))),
  }
}

proof fn steps_are_neighbors(ramp: Ramp, a: Color, b: Color, step: Int) {
  spec steps = distance(ramp.from, ramp.to)

  require steps > 0, ramp.has_at(a, step, steps), ramp.has_at(b, step + 1, steps)

  claim distance(a, b) == 1

  // The prover can do without this step, but cyan is no different from the other inks.
  inks.line_keeps_its_slope(a.cyan, b.cyan, ramp.from.cyan, ramp.to.cyan, step, steps, 1)

  // The prover can do without this step, but magenta is no different from the other inks.
  inks.line_keeps_its_slope(
    a.magenta,
    b.magenta,
    ramp.from.magenta,
    ramp.to.magenta,
    step,
    steps,
    1,
  )

  // The prover can do without this step, but yellow is no different from the other inks.
  inks.line_keeps_its_slope(a.yellow, b.yellow, ramp.from.yellow, ramp.to.yellow, step, steps, 1)

  // The prover can do without this step, but black is no different from the other inks.
  inks.line_keeps_its_slope(a.black, b.black, ramp.from.black, ramp.to.black, step, steps, 1)
}

proof fn jumps_stay_small(
  jump: Jump<Color>,
  colors: [Color],
  paper: Paper,
  trades: TradeTable,
  slope: Int,
) {
  spec printed = colors.map(color => limiter.limit_color(color, paper, trades))

  require slope >= 1, trades.has_slope(slope), is_largest_jump(jump, colors, printed)
  require every i in 1..colors.size { distance(colors[i - 1], colors[i]) <= 1 }

  claim jump.size <= 3 + 2 * slope

  prove every i in 1..colors.size { distance(printed[i - 1], printed[i]) <= 3 + 2 * slope } by {
    limiter.gentle_table_draws_no_band(colors[i - 1], colors[i], paper, trades, slope)
  }
}
