test "a color reads back as it was written" (color: Color) {
  expect parse_color("{color}") == color
}

expect parse_color(" 1, 20 ,\t003,255") == cmyk(1, 20, 3, 255)

test "anything but four amounts is refused" {
  text = each(
    "",
    "1,2,3",
    "1,2,3,",
    "1,2,3,4,",
    "1,2,3,4,5",
    "1 2 3 4",
    "256,0,0,0",
    "0,-1,0,0",
    "0,0,1.5,0",
    "0,0,0,18446744073709551617",
  )
  expect parse_color(text) is none
}
