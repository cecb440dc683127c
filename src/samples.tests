import ./helpers { paper_of, table_of }

expect levels(255) == [0, 255] and levels(100) == [0, 100, 200, 255]
expect levels(85) == [0, 85, 170, 255] and levels(1).size == 256

test "the grid has each combination once" {
  var seen = Set<Color>(), visits = 0
  each_on_grid(100, colors => {
    seen.extend(colors)
    visits += colors.size
  })

  expect visits == 256 and seen.size == 256 and seen.has(cmyk(0, 100, 200, 255))
}

// A tally has no `==`, since it has a field that only proofs use.
fn figures(tally: Tally) -> (List<Int>, Outcome?, InkUse, InkUse, InkUse) {
  Tally {
    sampled,
    over_limit,
    old_above_ceiling,
    new_above_ceiling,
    changed,
    most_changed,
    unlimited,
    by_old,
    by_new,
    compared: _,
  } = tally

  counts: List<Int> = [sampled, over_limit, old_above_ceiling, new_above_ceiling, changed]
  (counts, most_changed, unlimited, by_old, by_new)
}

test "a tally counts the colors and their ink" {
  colors = [cmyk(255, 255, 102, 0), cmyk(255, 255, 255, 255), cmyk(250, 200, 150, 100)]
  var tally = Tally {}
  tally.limit_and_add(colors, paper_of(612), table_of([(0, 0), (255, 255)]))
  expect figures(tally) == figures(Tally {
    sampled: 3,
    over_limit: 2,
    changed: 2,
    most_changed: Outcome {
      color: cmyk(255, 255, 255, 255),
      by_old: cmyk(152, 152, 152, 152),
      by_new: cmyk(119, 119, 119, 255),
    },
    unlimited: InkUse { colored: 612 + 765 + 600, black: 255 + 100 },
    by_old: InkUse { colored: 612 + 456 + 519, black: 152 + 86 },
    by_new: InkUse { colored: 612 + 357 + 468, black: 255 + 144 },
  })
}

test "a color that both limiters cut alike isn't a change" {
  var tally = Tally {}
  tally.limit_and_add([cmyk(9, 9, 9, 9)], paper_of(0), table_of([(0, 0), (255, 255)]))
  expect tally.over_limit == 1 and tally.changed == 0 and tally.most_changed is none
}

test "of differences that tie, the first is kept, in one batch or across two" {
  // These differ only in which ink is which, so both limiters treat them alike.
  tied = [cmyk(255, 200, 100, 255), cmyk(100, 255, 200, 255), cmyk(200, 100, 255, 255)]
  trades = table_of([(0, 0), (255, 255)])
  split = each(0..=3)
  var tally = Tally {}
  tally.limit_and_add(tied[..split], paper_of(612), trades)
  tally.limit_and_add(tied[split..], paper_of(612), trades)
  expect outcomes(tied, paper_of(612), trades).map(outcome => outcome.difference()) == [68, 68, 68]
  expect tally.most_changed?.color == tied[0]
}

test "batches don't affect a tally" (first: List<Color>, second: List<Color>, paper: Paper) {
  trades = table_of([(0, 0), (255, 200)])
  var whole = Tally {}, in_parts = Tally {}
  whole.limit_and_add(first + second, paper, trades)
  in_parts.limit_and_add(first, paper, trades)
  in_parts.limit_and_add(second, paper, trades)
  expect figures(whole) == figures(in_parts)
}
