const trades = "trade 0 0\ntrade 255 255\n"

const unknown_line =
  "expected `paper NAME LIMIT`, `paper NAME LIMIT black CEILING` or `trade GRAY BLACK`"

fn mistake_in(file: [u8]) -> (Int?, Text) {
  _ = parse(file) catch mistake { return (mistake.line_number, "{mistake.message}") }
  (none, "no mistake")
}

test "papers and trades are read, among comments and blank lines" {
  profile = parse(
    "\u{feff}# An inkjet\r\npaper plain 240%\r\n\r\ntrade 0 0\r\n"
      + "\tpaper  film  500 # thin\ntrade 100 0\ntrade 255 155\n"
  )
  expect profile.papers == [Paper { name: "plain", limit: 612 }, Paper { name: "film", limit: 500 }]
  expect profile.trades.most_traded(100) == 0 and profile.trades.most_traded(130) == 30
}

test "a percentage rounds down" {
  expect ["0%", "101%", "399%", "400%", "1020"].map(word => parse_limit(word))
    == [0, 257, 1017, 1020, 1020]
}

test "a limit that's out of range or isn't a whole number is refused" {
  limit = each("401%", "1021", "-1", "+5", "2.5", "%", "5%%", "99999999999999999999999")
  expect mistake_in("{trades}paper plain {limit}\n")
    == (3, "a limit is a whole number from 0 to 1020, or from 0% to 400%")
}

test "a ceiling is an amount, or a percentage that rounds down" {
  expect ["0", "0%", "90%", "99%", "100%", "229", "255"].map(word => parse_ceiling(word))
    == [0, 0, 229, 252, 255, 229, 255]
}

test "each paper has its own ceiling, or none" (limit: Limit, ceiling: Amount) {
  profile = parse("paper black {limit}\tblack  {ceiling} # wet\npaper b 612 # black 9\n{trades}")
  expect profile.papers
    == [Paper { name: "black", limit, ceiling }, Paper { name: "b", limit: 612 }]
}

test "a ceiling that's missing, out of range or followed by more is refused" {
  ceiling = each(
    "",
    "# 90%",
    "101%",
    "256",
    "-1",
    "+5",
    "2.5",
    "%",
    "90 %",
    "9 black 9",
    "99999999999999999999999",
  )
  expect mistake_in("{trades}paper plain 240% black {ceiling}\n")
    == (3, "`black` takes one ceiling, a whole number from 0 to 255, or from 0% to 100%")
}

test "only a ceiling may follow a limit" {
  ending = each("90%", "Black 90%", "cyan 90%", "black90%", "90% black")
  expect mistake_in("{trades}paper plain 240% {ending}\n") == (3, unknown_line)
}

test "a mistake is reported with its line" {
  expect mistake_in("\npaper plain\n") == (2, unknown_line)
  expect mistake_in("paper a 1\npaper a 2\n") == (2, "there's already a paper with this name")
  expect mistake_in("trade 0 0\ntrade 256 0\n")
    == (2, "a trade's amounts are whole numbers from 0 to 255")
  expect mistake_in("trade 0 0\ntrade 9 10\n") == (2, "a trade can't take more gray than there is")
}

test "a profile needs a paper and a whole table" {
  expect mistake_in(trades) == (none, "there's no paper")
  expect mistake_in("paper a 1\ntrade 0 0\n") == (none, "the trade table has to end at gray 255")
}

test "a last line with no ending comes after earlier mistakes, and before any other" {
  cut_short = "{Problem.cut_short.message}"
  expect mistake_in("paper a 1\npaper a 2\ntrade 0")
    == (2, "there's already a paper with this name")
  expect mistake_in("paper a 1\n" + each("paper a 2", "trade 0", "paper b 80#", "# a\rb"))
    == (2, cut_short)
}

expect mistake_in(each("", "\u{feff}")) == (none, "there's no paper")

test "damage gives a profile or a mistake, and never a panic" (position: u16, new_byte: u8?) {
  var input = concat(["paper a 240% # b\npaper b 612\npaper c 612 black 90%\n", trades])
  index = Int(position) % input.size
  if new_byte is some(byte) { input[index] = byte } else { input.truncate(index) }
  _ = mistake_in(input)
  _ = mistake_in(input.utf8_lossy())
}

test "any limit and row are read as written" (limit: Limit, traded: Amount) {
  profile = parse("paper a {limit}\ntrade 0 0\npaper A 0\ntrade 255 {traded}\n")
  expect profile.papers == [Paper { name: "a", limit }, Paper { name: "A", limit: 0 }]
  expect profile.trades.most_traded(255) == traded
}

// The papers and the rows that are read, or else the line of the mistake.
fn reading_of(lines: [Text]) -> (List<Paper>, List<Row>, Int?) {
  profile = parse(lines.join("\n") + "\n") catch mistake { return ([], [], mistake.line_number) }
  (profile.papers, profile.trades.rows, none)
}

test "a comment takes whole words or is refused, wherever it starts" (before: u8) {
  var lines: List<Text> = ["paper a 240%\tblack 90%", " paper b 612", "trade 0 0", "trade 255 150 "]
  number = each(0..lines.size)
  line = lines[number]
  at = each(0..=line.size)
  kept = line.first_bytes(at) + each("", "{Char(before)}".replace("\n", "").replace("#", ""))

  lines[number] = kept
  without_comment = reading_of(lines)
  lines[number] = "{kept}#{line.last_bytes(line.size - at)}"
  if kept == "" or kept.ends_with(" ") or kept.ends_with("\t") {
    expect reading_of(lines) == without_comment
  } else {
    expect reading_of(lines) == ([], [], number + 1)
  }
}
