// These tests call the real C code. They record what it does, faults included.
import ./helpers { old_model }
import ./inks { cmyk }

test "all four inks are scaled, and the fractions are dropped" {
  expect limit_all([cmyk(255, 255, 255, 255), cmyk(250, 200, 150, 100)], 612)
    == [cmyk(152, 152, 152, 152), cmyk(216, 173, 130, 86)]
}

test "a dark gradient has a band where its total enters the next bucket" {
  expect limit_all([cmyk(128, 128, 128, 255), cmyk(129, 128, 128, 255)], 612)
    == [cmyk(122, 122, 122, 244), cmyk(117, 116, 116, 232)]
}

test "an empty row is allowed" { expect limit_all([], 612).is_empty() }

test "it keeps to the limit, and leaves lighter colors alone" (colors: List<Color>, limit: Limit) {
  limited = limit_all(colors, limit)
  expect limited.size == colors.size
  for at, color in colors {
    expect limited[at].total() <= limit
    if color.total() <= limit { expect limited[at] == color }
  }
}

test "each color gets its own result, by the C code's arithmetic" (
  colors: List<Color>,
  limit: Limit,
) {
  expect limit_all(colors, limit) == colors.map(color => old_model(color, limit))
}

test "every total is scaled as the model says" {
  limit: Limit = each(0, 1, 255, 510, 612, 1019, 1020)
  colors = List.filled_by(
    1021,
    total => cmyk(total / 4, (total + 1) / 4, (total + 2) / 4, (total + 3) / 4),
  )
  expect limit_all(colors, limit) == colors.map(color => old_model(color, limit))
}
