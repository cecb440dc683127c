// Reads the profile that the command line names, and finds a paper in it.
import cli
import io
import ./failure { Failure }
import ./profile { Paper, Profile }
import ./trade_table { TradeTable }

pub fn read_profile(file: cli.File) -> Profile {
  profile.parse(io.read(file.path())) catch profile.Mistake(mistake) {
    line_number = mistake.line_number else fail Failure.bad_file("{file}: {mistake.message}")
    fail Failure.bad_file("{file}: line {line_number}: {mistake.message}")
  }
}

pub fn find_paper(papers: [Paper], name: Str) -> Paper {
  claim succeeds == papers.any(paper => paper.name == name)
  claim if succeeds { result.name == name and papers.has(result) }

  papers.first_where(paper => paper.name == name) else {
    names = papers.map(paper => paper.name).join(", ")
    fail Failure.unknown_paper("there's no paper named {name}, only {names}")
  }
}

// Whether these are the profile's own table, and its paper with that name.
pub spec fn is_for_paper(paper: Paper, trades: TradeTable, printer: Profile, name: Str) -> Bool {
  trades == printer.trades and printer.papers.has(paper) and paper.name == name
}
