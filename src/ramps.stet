// Gradients, and the jumps that a limiter leaves in them.
import ./inks { Amount, Color, Limit, between, cmyk, distance }
import ./limiter
import ./old_limiter
import ./trade_table { TradeTable }

pub data Ramp { from: Color, to: Color }

// A ramp is written as C,M,Y,K:C,M,Y,K.
pub Ramp is Shown {
  fn text(self) -> Text { "{@from}:{@to}" }
}

pub Ramp is FromText {
  misfit = "must be two colors, as in 0,0,0,0:255,255,255,255"

  fn read(text: Str) -> Ramp? {
    (from, to) = text.cut(':')
    Ramp { from: try inks.parse_color(from), to: try inks.parse_color(try to) }
  }
}

pub data NamedRamp { name: Text, ramp: Ramp }

fn named(name: Str, from: Color, to: Color) -> NamedRamp {
  NamedRamp { name, ramp: Ramp { from, to } }
}

pub const standard: List<NamedRamp> = [
  named("white to pure black", cmyk(0, 0, 0, 0), cmyk(0, 0, 0, 255)),
  named("white to mixed black", cmyk(0, 0, 0, 0), cmyk(255, 255, 255, 0)),
  named("white to all four", cmyk(0, 0, 0, 0), cmyk(255, 255, 255, 255)),
  named("pure black to all four", cmyk(0, 0, 0, 255), cmyk(255, 255, 255, 255)),
  named("red to all four", cmyk(0, 255, 255, 0), cmyk(255, 255, 255, 255)),
  named("green to all four", cmyk(255, 0, 255, 0), cmyk(255, 255, 255, 255)),
  named("blue to all four", cmyk(255, 255, 0, 0), cmyk(255, 255, 255, 255)),
]

// Lists the colors from one end to the other. No ink moves by more than 1 in a step, so any larger
// jump in what's printed is the limiter's doing.
pub fn Ramp.colors(self) -> List<Color> {
  steps = distance(@from, @to)
  var colors: List<Color> = [@from]
  for step in 1..=steps {
    colors.push(Color {
      cyan: between(@from.cyan, @to.cyan, step, steps),
      magenta: between(@from.magenta, @to.magenta, step, steps),
      yellow: between(@from.yellow, @to.yellow, step, steps),
      black: between(@from.black, @to.black, step, steps),
    })
  }

  colors
}

// `at` is the color, before limiting, that the jump lands on.
pub data Jump { size: Amount, at: Color }

// Whether `jump` is the first of the largest. If nothing moves, it's at the first color.
spec fn is_largest_jump(jump: Jump, colors: [Color], printed: [Color]) -> Bool {
  if colors.size != printed.size or colors.size == 0 { return false }
  if any i in 1..printed.size { distance(printed[i - 1], printed[i]) > jump.size } { return false }
  if jump.size == 0 { return jump.at == colors[0] }
  any at in 1..printed.size {
    distance(printed[at - 1], printed[at]) == jump.size
      and colors[at] == jump.at
      and every i in 1..at { distance(printed[i - 1], printed[i]) < jump.size }
  }
}

// `printed` is what a limiter made of `colors`.
fn largest_jump(colors: [Color], printed: [Color]) -> Jump {
  require colors.size == printed.size and colors.size > 0
  claim is_largest_jump(result, colors, printed)

  var largest = Jump { size: 0, at: colors[0] }
  for i in 1..printed.size {
    size = distance(printed[i - 1], printed[i])
    if size > largest.size { largest = Jump { size, at: colors[i] } }
  }

  largest
}

pub data Jumps { by_old: Jump, by_new: Jump }

pub fn Ramp.jumps(self, limit: Limit, trades: TradeTable) -> Jumps {
  colors = @colors()
  Jumps {
    by_old: largest_jump(colors, old_limiter.limit_all(colors, limit)),
    by_new: largest_jump(colors, colors.map(color => limiter.limit_color(color, limit, trades))),
  }
}
