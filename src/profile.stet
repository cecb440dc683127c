// A printer's profile: its paper types and its trade table. README.md describes the file.
import ./comments
import ./inks { Amount, Limit, solid }
import ./trade_table { Draft, Row, TradeTable }

// The ceiling is the most black that a trade may bring a color up to.
pub data Paper { name: Text, limit: Limit, ceiling: Amount? = none }

// The papers are in the file's order.
pub data Profile { papers: List<Paper>, trades: TradeTable }

// There's no line number if the mistake is that something is missing.
pub data Mistake { line_number: Int?, message: LogLine }

table Problem    | message: LogLine {
  unknown_line   | "expected `paper NAME LIMIT`, `paper NAME LIMIT black CEILING` or `trade GRAY BLACK`"
  bad_limit      | "a limit is a whole number from 0 to 1020, or from 0% to 400%"
  bad_ceiling    | "`black` takes one ceiling, a whole number from 0 to 255, or from 0% to 100%"
  bad_amount     | "a trade's amounts are whole numbers from 0 to 255"
  repeated_paper | "there's already a paper with this name"
  hidden_line    | comments.hidden_line_message
  joined_comment | "a `#` starts a comment only at the start of a line, or after a space or a tab"
  cut_short      | "the file may be cut short. If it isn't, end this line with LF or CR LF"
}

type Percent = Int where 0 <= it <= 400

fn limit_of(percent: Percent) -> Limit {
  // It's the largest limit that puts no more on the paper than was asked.
  claim result * 100 <= percent * 255 < (result + 1) * 100

  percent * solid / 100
}

// The limit that a word such as 612 or 240% asks for, if four inks can reach it.
spec fn limit_written(word: [u8]) -> Int? {
  if word.ends_with("%") {
    percent = try word[..word.size - 1].parse_digits(10)
    return if percent <= 400 { percent * 255 / 100 } else { none }
  }

  sum = try word.parse_digits(10)
  if sum <= 1020 { sum } else { none }
}

// The ceiling that a word such as 229 or 90% asks for, if one ink can reach it.
spec fn ceiling_written(word: [u8]) -> Int? {
  if word.ends_with("%") {
    percent = try word[..word.size - 1].parse_digits(10)
    return if percent <= 100 { percent * 255 / 100 } else { none }
  }

  amount = try word.parse_digits(10)
  if amount <= 255 { amount } else { none }
}

spec fn words_before_comment(line: [u8]) -> List<List<u8>> { line.cut('#').0.word_list() }

spec fn row_on(line: [u8]) -> Row? {
  words = words_before_comment(line)
  if words.size != 3 or words[0] != "trade" { return none }
  Row {
    gray: try Amount.of(try words[1].parse_digits(10)),
    traded: try Amount.of(try words[2].parse_digits(10)),
  }
}

spec fn is_paper_line(line: [u8]) -> Bool { words_before_comment(line).first() == "paper" }

spec fn is_paper_on(paper: Paper, line: [u8]) -> Bool {
  words = words_before_comment(line)
  ends_right = if paper.ceiling is some(ceiling) {
    words.size == 5 and words[3] == "black" and ceiling_written(words[4]) == ceiling
  } else {
    words.size == 3
  }

  ends_right and paper.name == words[1] and limit_written(words[2]) == paper.limit
}

spec fn rows_on(lines: [Str]) -> [Row] { lines.filter_map(line => row_on(line)) }

spec fn are_papers_on(papers: [Paper], lines: [Str]) -> Bool {
  paper_lines = lines.filter(line => is_paper_line(line))
  papers.size == paper_lines.size
    and every at, paper in papers { is_paper_on(paper, paper_lines[at]) }
}

fn lines_of(text: Str) -> List<Str> { text.trim_prefix("\u{feff}").lines() }

// The lines of a whole file. One that isn't UTF-8 has none.
spec fn lines_in(file: [u8]) -> List<Str> { lines_of(file.utf8() else "") }

fn parse_limit(word: Str) -> Limit? {
  claim result == limit_written(word)

  if word.strip_suffix("%") is some(digits) {
    return limit_of(try Percent.of(try digits.parse_digits(10)))
  }

  Limit.of(try word.parse_digits(10))
}

fn parse_ceiling(word: Str) -> Amount? {
  claim result == ceiling_written(word)

  Amount.of(try parse_limit(word))
}

fn read_line(line: Str, edit papers: List<Paper>, edit draft: Draft) {
  claim if succeeds {
    draft.rows == if row_on(line) is some(row) { old draft.rows + [row] } else { old draft.rows }
  }

  claim if succeeds {
    if is_paper_line(line) {
      papers.last() is some(paper)
        and papers == old papers + [paper]
        and is_paper_on(paper, line)
        and every earlier in old papers { earlier.name != paper.name }
    } else {
      papers == old papers
    }
  }

  if comments.hides_a_line(line) { fail Problem.hidden_line }
  if comments.touches_a_word(line) { fail Problem.joined_comment }

  (content, _) = line.cut('#')
  words = content.words().list()
  match words {
    [] => {}
    ["paper", name, limit] | ["paper", name, limit, "black", ..] => {
      if papers.any(paper => paper.name == name) { fail Problem.repeated_paper }
      papers.push(Paper {
        name,
        limit: parse_limit(limit) else fail Problem.bad_limit,
        ceiling: match words[3..] {
          [] => none
          ["black", ceiling] => some(parse_ceiling(ceiling) else fail Problem.bad_ceiling)
          else => fail Problem.bad_ceiling
        },
      })
    }
    ["trade", gray, traded] => draft.add_row(
      inks.parse_amount(gray) else fail Problem.bad_amount,
      inks.parse_amount(traded) else fail Problem.bad_amount,
    )
    else => fail Problem.unknown_line
  }
}

// Whether the file stops inside a line. One with only a byte-order mark has no line to cut.
fn is_cut_short(file: [u8]) -> Bool {
  is_empty = file.utf8() is some(text) and lines_of(text).is_empty()
  not is_empty and not file.ends_with("\n")
}

// Reads the papers and the table's rows, as far as the first mistake.
fn read_lines(lines: [Str]) -> (List<Paper>, Draft) {
  claim if succeeds {
    are_papers_on(result.0, lines) and result.1.rows == rows_on(lines)
  }

  var papers = List<Paper>(), draft = Draft.new()
  for index, line in lines {
    read_line(line, edit papers, edit draft) catch e {
      message = match e {
        Problem(problem) => problem.message
        trade_table.Problem(problem) => problem.message
      }

      fail Mistake { line_number: index + 1, message }
    }
  }

  (papers, draft)
}

pub fn parse(file: [u8]) -> Profile {
  spec rows = rows_on(lines_in(file))

  // No line that was cut is ever taken for a whole one.
  claim if succeeds { file.ends_with("\n") }
  claim if succeeds { result.trades.rows == rows and result.trades.follows(rows) }
  claim if succeeds {
    every slope in 0..=solid {
      if trade_table.rows_have_slope(rows, slope) { result.trades.has_slope(slope) }
    }
  }

  claim if succeeds { are_papers_on(result.papers, lines_in(file)) }

  // Only the lines that have their endings are decoded, since a cut can split a character.
  ended_size = if file.find_last('\n') is some(at) { at + 1 } else { 0 }
  text = file[..ended_size].utf8()
    else fail Mistake { line_number: none, message: "it isn't UTF-8 text" }
  lines = lines_of(text)
  (papers, draft) = read_lines(lines)
  if is_cut_short(file) {
    fail Mistake { line_number: lines.size + 1, message: Problem.cut_short.message }
  }

  if papers.is_empty() {
    fail Mistake { line_number: none, message: "there's no paper" }
  }

  trades = draft.finish() catch problem {
    fail Mistake { line_number: none, message: problem.message }
  }

  prove every slope in 0..=solid {
    if trade_table.rows_have_slope(rows, slope) { trades.has_slope(slope) }
  } by {
    trade_table.gentle_rows_give_a_gentle_table(trades, rows, slope)
  }

  Profile { papers, trades }
}
