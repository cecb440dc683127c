// A printer's profile: its paper types and its trade table. README.md describes the file.
import ./inks { Amount, Limit, solid }
import ./trade_table { Draft, TradeTable }

pub data Paper { name: Text, limit: Limit }

// The papers are in the file's order.
pub data Profile { papers: List<Paper>, trades: TradeTable }

// There's no line number if the mistake is that something is missing.
pub data Mistake { line_number: Int?, message: LogLine }

table Problem    | message: LogLine {
  unknown_line   | "expected `paper NAME LIMIT` or `trade GRAY BLACK`"
  bad_limit      | "a limit is a whole number from 0 to 1020, or from 0% to 400%"
  bad_amount     | "a trade's amounts are whole numbers from 0 to 255"
  repeated_paper | "there's already a paper with this name"
}

type Percent = Int where 0 <= it <= 400

fn limit_of(percent: Percent) -> Limit {
  // It's the largest limit that puts no more on the paper than was asked.
  claim result * 100 <= percent * 255 < (result + 1) * 100

  percent * solid / 100
}

fn parse_limit(word: Str) -> Limit? {
  if word.strip_suffix("%") is some(digits) {
    return limit_of(try Percent.of(try digits.parse_digits(10)))
  }

  Limit.of(try word.parse_digits(10))
}

fn read_line(line: Str, edit papers: List<Paper>, edit draft: Draft) {
  (content, _) = line.cut('#')
  match content.words().list() {
    [] => {}
    ["paper", name, limit] => {
      if papers.any(paper => paper.name == name) { fail Problem.repeated_paper }
      papers.push(Paper { name, limit: parse_limit(limit) else fail Problem.bad_limit })
    }
    ["trade", gray, traded] => draft.add_row(
      inks.parse_amount(gray) else fail Problem.bad_amount,
      inks.parse_amount(traded) else fail Problem.bad_amount,
    )
    else => fail Problem.unknown_line
  }
}

pub fn parse(text: Str) -> Profile {
  var papers = List<Paper>(), draft = Draft.new()
  for index, line in text.trim_prefix("\u{feff}").lines() {
    read_line(line, edit papers, edit draft) catch e {
      message = match e {
        Problem(problem) => problem.message
        trade_table.Problem(problem) => problem.message
      }

      fail Mistake { line_number: index + 1, message }
    }
  }

  if papers.is_empty() {
    fail Mistake { line_number: none, message: "there's no paper" }
  }

  trades = draft.finish() catch problem {
    fail Mistake { line_number: none, message: problem.message }
  }

  Profile { papers, trades }
}
