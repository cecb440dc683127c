// The colors of a grid in order, and the proof that it has each of them once.
part of samples

// Black changes fastest, and cyan slowest.
pub spec fn grid(step: Step) -> [Color] {
  claim result.size > 0 by { count_in_cubes(cmyk(0, 0, 0, 0), levels(step), levels(step)) }

  cubes(levels(step), levels(step))
}

spec fn cubes(amounts: [Amount], cyans: [Amount]) -> [Color] {
  cyans.flat_map(cyan => planes(amounts, cyan, amounts))
}

spec fn planes(amounts: [Amount], cyan: Amount, magentas: [Amount]) -> [Color] {
  magentas.flat_map(magenta => lines(amounts, cyan, magenta, amounts))
}

spec fn lines(amounts: [Amount], cyan: Amount, magenta: Amount, yellows: [Amount]) -> [Color] {
  yellows.flat_map(yellow => points(cyan, magenta, yellow, amounts))
}

spec fn points(cyan: Amount, magenta: Amount, yellow: Amount, blacks: [Amount]) -> [Color] {
  blacks.map(black => Color { cyan, magenta, yellow, black })
}

pub proof fn grid_has_each_color_once(step: Step, color: Color) {
  claim grid(step).count_of(color) == Int(is_on_grid(color, step))

  count_in_cubes(color, levels(step), levels(step))
}

proof fn count_in_cubes(color: Color, amounts: [Amount], cyans: [Amount]) {
  claim cubes(amounts, cyans).count_of(color)
    == cyans.count_of(color.cyan) * (
      amounts.count_of(color.magenta)
        * (amounts.count_of(color.yellow) * amounts.count_of(color.black))
    )

  if cyans.last() is some(cyan) {
    count_in_cubes(color, amounts, cyans[..cyans.size - 1])
    count_in_planes(color, amounts, cyan, amounts)
  }
}

proof fn count_in_planes(color: Color, amounts: [Amount], cyan: Amount, magentas: [Amount]) {
  spec count = magentas.count_of(color.magenta)
    * (amounts.count_of(color.yellow) * amounts.count_of(color.black))
  claim planes(amounts, cyan, magentas).count_of(color)
    == if color.cyan == cyan { count } else { 0 }

  if magentas.last() is some(magenta) {
    count_in_planes(color, amounts, cyan, magentas[..magentas.size - 1])
    count_in_lines(color, amounts, cyan, magenta, amounts)
  }
}

proof fn count_in_lines(
  color: Color,
  amounts: [Amount],
  cyan: Amount,
  magenta: Amount,
  yellows: [Amount],
) {
  spec count = yellows.count_of(color.yellow) * amounts.count_of(color.black)
  claim lines(amounts, cyan, magenta, yellows).count_of(color)
    == if color.cyan == cyan and color.magenta == magenta { count } else { 0 }

  if yellows.last() is some(yellow) {
    count_in_lines(color, amounts, cyan, magenta, yellows[..yellows.size - 1])
    count_in_points(color, cyan, magenta, yellow, amounts)
  }
}

proof fn count_in_points(
  color: Color,
  cyan: Amount,
  magenta: Amount,
  yellow: Amount,
  blacks: [Amount],
) {
  spec is_in_line = color.cyan == cyan and color.magenta == magenta and color.yellow == yellow
  claim points(cyan, magenta, yellow, blacks).count_of(color)
    == if is_in_line { blacks.count_of(color.black) } else { 0 }
}
