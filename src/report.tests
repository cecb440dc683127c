import ./helpers { paper_of }
import ./inks { cmyk }
import ./samples { InkUse }

// Returns the words on each line below a table's heading.
fn cells(printed: Str) -> List<List<Text>> {
  printed.lines()[1..].map(line => line.words().map(word => "{word}"))
}

test "a band is shown with its size and place, whichever limiter drew it" {
  small = Jump { size: 1, at: cmyk(1, 2, 3, 4) }
  least_band = Jump { size: 2, at: cmyk(5, 6, 7, 8) }
  large = Jump { size: 255, at: cmyk(9, 10, 11, 12) }
  printed = jump_table(
    [
      ("a", Jumps { by_old: small, by_new: large }),
      ("b", Jumps { by_old: least_band, by_new: small }),
      ("c", Jumps { by_old: large, by_new: least_band }),
    ],
    [],
  )
  expect cells(printed) == [
    ["a", "1", "-", "255", "9,10,11,12"],
    ["b", "2", "5,6,7,8", "1", "-"],
    ["c", "255", "9,10,11,12", "2", "5,6,7,8"],
  ]
}

test "any jumps can be read back from the report" (found: List<Jumps<Color>>) {
  rows = cells(jump_table(found.map(jumps => ("ramp", jumps)), []))
  expect rows.size == found.size
  for at, Jumps { by_old, by_new } in found {
    for (column, jump) in [(1, by_old), (3, by_new)] {
      expect rows[at][column].to_int() == jump.size
      expect inks.parse_color(rows[at][column + 1]) == if jump.size < 2 { none } else { jump.at }
    }
  }
}

test "each count is shown beside its own name" {
  most = Outcome { color: cmyk(9, 9, 9, 9), by_old: cmyk(1, 2, 3, 4), by_new: cmyk(1, 2, 8, 5) }
  tally = Tally { sampled: 4_294_967_296, over_limit: 2000, changed: 1999, most_changed: most }
  expect sample_summary(paper_of(612), tally).lines() == [
    "Colors sampled: 4,294,967,296",
    "Over the limit: 2,000",
    "Printed differently: 1,999",
    "Largest difference in one ink: 5, at 9,9,9,9 (old 1,2,3,4, new 1,2,8,5)",
  ]

  above = Tally { ..tally, old_above_ceiling: 1001, new_above_ceiling: 1002 }
  expect sample_summary(paper_of(612, 229), above).lines()[2]
    == "Of those, left above the black ceiling: 1,002 (old 1,001)"
}

test "black that's added where there was none is a negative saving, with no percentage" {
  tally = Tally {
    unlimited: InkUse { colored: 800, black: 0 },
    by_old: InkUse { colored: 500, black: 0 },
    by_new: InkUse { colored: 400, black: 200 },
  }

  expect cells(ink_table(tally)) == [
    ["colored", "800", "500", "400", "400", "(50.0%)", "100", "(20.0%)"],
    ["black", "0", "0", "200", "-200", "-200"],
    ["all", "800", "500", "600", "200", "(25.0%)", "-100", "(-20.0%)"],
  ]
}

test "an exact half rounds away from zero, even one that a float can't hold" {
  expect saving(80, 141) == "-61 (-76.3%)" and saving(80, 65) == "15 (18.8%)"
  expect saving(2000, 2003) == "-3 (-0.2%)" and saving(2000, 1971) == "29 (1.5%)"
  expect saving(4_000_000_000_000, 3_994_000_000_000) == "6,000,000,000 (0.2%)"
  expect saving(4_000_000_000_000, 3_994_000_000_001) == "5,999,999,999 (0.1%)"
}

test "a saving is the nearest tenth of a percent" (before: u16, after: u16) {
  if before == 0 { return }

  // This moves an exact half off the tie, and is too little to move anything else across one.
  saved = Int(before) - after
  percent = 100.0 * F64(saved) / F64(before) + 1e-8 * F64(saved.sign())
  expect saving(before, after) == "{saved.with_commas()} ({percent.to_fixed(1)}%)"
}

expect saving(100_000, 100_001) == "-1 (-0.0%)" and saving(100_000, 99_999) == "1 (0.0%)"
