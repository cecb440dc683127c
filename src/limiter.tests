import ./helpers { paper_of, table_of }

fn no_trade() -> TradeTable { table_of([(0, 0), (255, 0)]) }
fn full_trade() -> TradeTable { table_of([(0, 0), (255, 255)]) }

test "a color at the limit passes, and one just over it loses one unit" {
  expect limit_color(cmyk(255, 200, 0, 157), paper_of(612), no_trade()) == cmyk(255, 200, 0, 157)
  expect limit_color(cmyk(255, 200, 0, 158), paper_of(612), no_trade()) == cmyk(254, 200, 0, 158)
}

test "the colored inks shrink in proportion, and black stays" {
  expect limit_color(cmyk(200, 100, 50, 255), paper_of(430), no_trade()) == cmyk(100, 50, 25, 255)
}

test "inks that tie are rounded alike" {
  expect limit_color(cmyk(255, 255, 255, 0), paper_of(602), no_trade()) == cmyk(200, 200, 200, 0)
  expect limit_color(cmyk(255, 255, 0, 0), paper_of(301), no_trade()) == cmyk(150, 150, 0, 0)
}

test "black is cut only when it's over the limit by itself" {
  expect limit_color(cmyk(0, 0, 0, 255), paper_of(255), no_trade()) == cmyk(0, 0, 0, 255)
  expect limit_color(cmyk(0, 0, 0, 255), paper_of(200), no_trade()) == cmyk(0, 0, 0, 200)
  expect limit_color(cmyk(90, 0, 10, 255), paper_of(200), no_trade()) == cmyk(0, 0, 0, 200)
  expect limit_color(cmyk(255, 255, 255, 255), paper_of(0), no_trade()) == cmyk(0, 0, 0, 0)
}

test "only as much is traded as the paper needs" {
  expect limit_color(cmyk(200, 200, 200, 12), paper_of(612), full_trade())
    == cmyk(200, 200, 200, 12)
  expect limit_color(cmyk(200, 200, 200, 13), paper_of(612), full_trade())
    == cmyk(199, 199, 199, 14)
  expect limit_color(cmyk(255, 230, 200, 27), paper_of(612), full_trade())
    == cmyk(205, 180, 150, 77)
}

test "what the table won't trade is reduced" {
  trades = table_of([(0, 0), (100, 20), (255, 20)])
  expect limit_color(cmyk(220, 180, 100, 0), paper_of(240), trades) == cmyk(100, 80, 40, 20)
}

test "gray under solid black is dropped" {
  expect limit_color(cmyk(255, 200, 100, 245), paper_of(600), full_trade())
    == cmyk(185, 130, 30, 255)
}

test "gray is dropped once black has reached the ceiling" {
  expect limit_color(cmyk(255, 200, 100, 190), paper_of(600, 200), full_trade())
    == cmyk(203, 148, 48, 200)
  expect limit_color(cmyk(255, 200, 100, 200), paper_of(600, 200), full_trade())
    == cmyk(203, 148, 48, 200)
  expect limit_color(cmyk(255, 200, 100, 0), paper_of(405, 0), full_trade())
    == cmyk(205, 150, 50, 0)
}

test "a ceiling doesn't thin black text" {
  expect limit_color(cmyk(0, 0, 0, 255), paper_of(612, 100), full_trade()) == cmyk(0, 0, 0, 255)
  expect limit_color(cmyk(0, 0, 0, 255), paper_of(200, 100), full_trade()) == cmyk(0, 0, 0, 200)
}

test "black that came in above the ceiling is kept, so there's no band at the limit" {
  matte = paper_of(612, 229)
  expect limit_color(cmyk(119, 119, 119, 255), matte, full_trade()) == cmyk(119, 119, 119, 255)
  expect limit_color(cmyk(120, 119, 119, 255), matte, full_trade()) == cmyk(119, 118, 118, 255)
  expect limit_color(cmyk(200, 200, 200, 240), matte, full_trade()) == cmyk(124, 124, 124, 240)
}

// This follows README.md's words, a unit at a time.
fn model(color: Color, paper: Paper, trades: TradeTable) -> List<Int> {
  limit = paper.limit
  var amounts: List<Int> = [color.cyan, color.magenta, color.yellow, color.black]
  for _ in 0..trades.most_traded(min(min(color.cyan, color.magenta), color.yellow)) {
    if amounts.sum() <= limit { break }
    for ink in 0..3 { amounts[ink] -= 1 }
    if amounts[3] < (paper.ceiling else 255) { amounts[3] += 1 }
  }

  if amounts.sum() <= limit { return amounts }

  black = min(amounts[3], limit)
  wanted = amounts[..3].sum()
  if wanted == 0 { return [0, 0, 0, black] }

  // Each ink is owed a share, in parts of 1/wanted. Those that are owed the most get the next unit.
  var owed = amounts[..3].map(amount => amount * (limit - black))
  var given: List<Int> = [0, 0, 0, black]
  loop {
    most = owed.max() else panic("there are three inks")
    if given.sum() + owed.count(each => each == most) > limit { return given }
    for ink in 0..3 {
      if owed[ink] == most {
        given[ink] += 1
        owed[ink] -= wanted
      }
    }
  }
}

fn expect_model(color: Color, paper: Paper, trades: TradeTable) {
  limited = limit_color(color, paper, trades)
  expect model(color, paper, trades)
    == [limited.cyan, limited.magenta, limited.yellow, limited.black]
}

test "it matches a slow model on any color" (color: Color, paper: Paper, traded: Amount) {
  expect_model(color, paper, table_of([(0, 0), (255, traded)]))
}

test "it matches a slow model on a grid of colors" {
  trades = table_of([(0, 0), (60, 0), (160, 60), (255, 150)])
  limit: Limit = each(0, 200, 255, 459, 612, 765, 1020)
  ceiling: Amount? = each(none, 0, 128, 229, 255)
  levels: [Amount; 7] = [0, 1, 77, 128, 201, 254, 255]
  for cyan in levels {
    for magenta in levels {
      for yellow in levels {
        for black in levels {
          expect_model(cmyk(cyan, magenta, yellow, black), paper_of(limit, ceiling), trades)
        }
      }
    }
  }
}

test "the gradient that the old limiter bands has no band" {
  expect limit_color(cmyk(128, 128, 128, 255), paper_of(612), full_trade())
    == cmyk(119, 119, 119, 255)
  expect limit_color(cmyk(129, 128, 128, 255), paper_of(612), full_trade())
    == cmyk(119, 118, 118, 255)
}
