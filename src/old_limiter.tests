// These tests call the real C code. They record what it does, faults included.

test "all four inks are scaled, and the fractions are dropped" {
  expect limit_all([cmyk(255, 255, 255, 255), cmyk(250, 200, 150, 100)], 612)
    == [cmyk(152, 152, 152, 152), cmyk(216, 173, 130, 86)]
}

test "a dark gradient has a band where its total enters the next bucket" {
  expect limit_all([cmyk(128, 128, 128, 255), cmyk(129, 128, 128, 255)], 612)
    == [cmyk(122, 122, 122, 244), cmyk(117, 116, 116, 232)]
}

test "an empty row is allowed" { expect limit_all([], 612).is_empty() }

test "it keeps to the limit, and leaves lighter colors alone" (colors: List<Color>, limit: Limit) {
  limited = limit_all(colors, limit)
  expect limited.size == colors.size
  for at, color in colors {
    expect limited[at].total() <= limit
    if color.total() <= limit { expect limited[at] == color }
  }
}
