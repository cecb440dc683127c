import ./helpers { table_of }

test "the rows are joined by straight lines" {
  trades = table_of([(0, 0), (55, 0), (155, 50), (255, 25)])
  grays: List<Amount> = [0, 55, 56, 57, 105, 155, 157, 158, 255]
  expect grays.map(gray => trades.most_traded(gray)) == [0, 0, 1, 1, 25, 50, 50, 49, 25]
}

test "a row's own amount is kept exactly" (gray: Amount, traded: Amount) {
  if 0 < gray < 255 and traded <= gray {
    expect table_of([(0, 0), (gray, traded), (255, 9)]).most_traded(gray) == traded
  }
}

test "a table that leaves any doubt is refused" {
  expect table_of([]) fails :no_end
  expect table_of([(0, 0), (254, 100)]) fails :no_end
  expect table_of([(1, 0), (255, 100)]) fails :no_start
  expect table_of([(0, 0), (90, 10), (90, 20)]) fails :not_rising
  expect table_of([(0, 0), (90, 10), (80, 20)]) fails :not_rising
  expect table_of([(0, 0), (90, 91)]) fails :more_than_gray
}

test "the steepest tables are accepted, whether they rise or fall" {
  trades = table_of([(0, 0), (253, 0), (254, 254), (255, 0)])
  grays: List<Amount> = [253, 254, 255]
  expect grays.map(gray => trades.most_traded(gray)) == [0, 254, 0]
}

fn steep_grays(rows: [(Amount, Amount)]) -> List<(Amount, Amount)> {
  table_of(rows).steep_pairs().map(((from, to)) => (from.gray, to.gray))
}

test "rows are steep only if the trade rises or falls by more than the gray rises" {
  expect steep_grays([(0, 0), (100, 100), (150, 50), (255, 155)]) == []
  expect steep_grays([(0, 0), (100, 0), (255, 156)]) == [(100, 255)]
  expect steep_grays([(0, 0), (200, 200), (255, 144)]) == [(200, 255)]
}

test "steep pairs come in order, and those that touch aren't merged" {
  expect steep_grays([(0, 0), (9, 0), (10, 2), (11, 4), (253, 0), (254, 254), (255, 0)])
    == [(9, 10), (10, 11), (253, 254), (254, 255)]
}
