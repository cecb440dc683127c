import ./inks { cmyk }

test "every color is visited once and in order, and no batch is too large" {
  count = each(0, 1, full_size - 1, full_size, full_size + 1, 2 * full_size + 1)
  colors = List.filled_by(count, at => cmyk(at / 256, at % 256, 0, 0))
  var batch = Batch.new(), visited = List<List<Color>>()
  for color in colors { batch.add(color, some_colors => visited.push(some_colors)) }
  batch.finish(some_colors => visited.push(some_colors))
  expect visited.flat_map(each => each) == colors
  expect visited.all(each => each.size <= full_size)
}
