test "a color at the limit passes, and one just over it loses one unit" {
  expect limit_color(cmyk(255, 200, 0, 157), 612) == cmyk(255, 200, 0, 157)
  expect limit_color(cmyk(255, 200, 0, 158), 612) == cmyk(254, 200, 0, 158)
}

test "the colored inks shrink in proportion, and black stays" {
  expect limit_color(cmyk(200, 100, 50, 255), 430) == cmyk(100, 50, 25, 255)
}

test "inks that tie are rounded alike" {
  expect limit_color(cmyk(255, 255, 255, 0), 602) == cmyk(200, 200, 200, 0)
  expect limit_color(cmyk(255, 255, 0, 0), 301) == cmyk(150, 150, 0, 0)
}

test "black is cut only when it's over the limit by itself" {
  expect limit_color(cmyk(0, 0, 0, 255), 255) == cmyk(0, 0, 0, 255)
  expect limit_color(cmyk(0, 0, 0, 255), 200) == cmyk(0, 0, 0, 200)
  expect limit_color(cmyk(90, 0, 10, 255), 200) == cmyk(0, 0, 0, 200)
  expect limit_color(cmyk(255, 255, 255, 255), 0) == cmyk(0, 0, 0, 0)
}
