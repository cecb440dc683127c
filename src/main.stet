// inklimit: reads the command line and the files, and prints the results.
import cli
import io
import ./inks { Color }
import ./limiter
import ./profile { Paper, Profile }
import ./ramps { NamedRamp, Ramp }
import ./report

// Limits the total ink in CMYK colors, and compares the results with the driver's old limiter.
type Command =
  | limit(profile: cli.File, LimitOptions)      // print each color as the new limiter leaves it
  | compare(profile: cli.File, CompareOptions)  // report each limiter's largest jumps

data LimitOptions {
  paper: Text,        // one of the profile's papers
  colors: cli.File?,  // a C,M,Y,K on each line (default: standard input)
}

data CompareOptions {
  paper: Text?,       // one of the profile's papers (default: each of them)
  ramps: List<Ramp>,  // a ramp to use in place of the standard ones, as C,M,Y,K:C,M,Y,K
}

Command is cli.Cli
CompareOptions is cli.Cli { paper as "--paper NAME", ramps as "--ramp FROM:TO" }
LimitOptions is cli.Cli { paper as "--paper NAME", colors as "--colors FILE" }

type Failure = bad_file(LogLine) | unknown_paper(LogLine)

fn read_profile(file: cli.File) -> Profile {
  profile.parse(io.read_text(file.path())) catch profile.Mistake(mistake) {
    line_number = mistake.line_number else fail Failure.bad_file("{file}: {mistake.message}")
    fail Failure.bad_file("{file}: line {line_number}: {mistake.message}")
  }
}

fn find_paper(papers: [Paper], name: Str) -> Paper {
  papers.first_where(paper => paper.name == name) else {
    names = papers.map(paper => paper.name).join(", ")
    fail Failure.unknown_paper("there's no paper named {name}, only {names}")
  }
}

fn chosen_papers(printer: Profile, name: Text?) -> List<Paper> {
  if name is some(only) { [find_paper(printer.papers, only)] } else { printer.papers }
}

// Reads standard input if there's no file.
fn each_color<E>(file: cli.File?, visit: fn(Color) fails E) {
  var line_number = 0
  io.reader_or_stdin(file?.path()).each_line(line => {
    line_number += 1
    (content, _) = line.cut('#')
    if content.trim().is_empty() { return }

    visit(inks.parse_color(content) else {
      source: LogLine = if file is some(named) { "{named}" } else { "standard input" }
      fail Failure.bad_file("{source}: line {line_number}: expected C,M,Y,K, each from 0 to 255")
    })
  })
}

fn limit_colors(printer: Profile, options: LimitOptions) {
  paper = find_paper(printer.papers, options.paper)
  io.with_stdout(add => each_color(options.colors, color => {
    add("{limiter.limit_color(color, paper.limit, printer.trades)}\n")
  }))
}

fn compare(printer: Profile, options: CompareOptions) {
  own_ramps = options.ramps.map(ramp => NamedRamp { name: "{ramp}", ramp })
  chosen_ramps = if own_ramps.is_empty() { ramps.standard } else { own_ramps }
  sections = chosen_papers(printer, options.paper).map(paper => {
    jumps = chosen_ramps.map(each => (each.name, each.ramp.jumps(paper.limit, printer.trades)))
    report.heading(paper) + report.jump_table(jumps)
  })

  io.with_stdout(add => add(sections.join("\n")))
}

fn run(command: Command) {
  match command {
    :limit(file, options) => limit_colors(read_profile(file), options)
    :compare(file, options) => compare(read_profile(file), options)
  }
}

fn main() -> u8 {
  command = cli.read<Command>("inklimit") catch e { return cli.report(e) }
  run(command) catch e {
    return match e {
      Failure(:bad_file(message)) => io.report(1, "inklimit: {message}")
      Failure(:unknown_paper(message)) => io.report(2, "inklimit: {message}")
      io.Error(error) => io.report(2, "inklimit: {error}")
    }
  }

  0
}
