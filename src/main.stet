// inklimit: reads the command line and the files, and prints the results.
import cli
import io
import ./commands/changes
import ./commands/limit
import ./failure { Failure }
import ./inks { Color }
import ./job { Job, has_read_pages, pixels_read }
import ./page_jumps { PageJumps }
import ./profile { Paper, Profile }
import ./profile_file { find_paper, read_profile }
import ./ramps { NamedRamp, Ramp }
import ./report
import ./samples { Step, Tally }
import ./sampling { each_batch, has_sampled }
import ./trade_table { TradeTable }

// Limits the total ink in CMYK colors, and compares the results with the driver's old limiter.
type Command =
  | limit(profile: cli.File, limit.Options)      // print each color as the new limiter leaves it
  | compare(profile: cli.File, CompareOptions)   // report the largest jumps and the ink saved
  | changes(profile: cli.File, changes.Options)  // list the colors that would print differently

data CompareOptions {
  paper: Text?,            // one of the profile's papers (default: each of them)
  ramps: List<Ramp>,       // a ramp to use in place of the standard ones, as C,M,Y,K:C,M,Y,K
  step: Step?,             // sample every Nth amount of each ink (default: 15)
  colors: cli.File?,       // sample this file's colors instead
  pages: cli.FileOrDash?,  // sample these CMYK pages in PAM format instead (- is standard input)
}
  where pages is none or (step is none and colors is none),
    "--pages can't be used with --step or --colors",
    step is none or colors is none, "--step and --colors can't be used together"

Command is cli.Cli

CompareOptions is cli.Cli {
  paper as "--paper NAME",
  ramps as "--ramp FROM:TO",
  step as "--step N",
  colors as "--colors FILE",
  pages as "--pages FILE"
}

fn chosen_papers(printer: Profile, name: Text?) -> List<Paper> {
  if name is some(only) { [find_paper(printer.papers, only)] } else { printer.papers }
}

// All the papers share one pass over the samples, since a pipe can only be read once.
fn tally_samples(papers: [Paper], trades: TradeTable, options: CompareOptions) -> List<Tally> {
  claim if succeeds { has_sampled(options.colors, options.step) }
  claim if succeeds { are_tallies_of(result, papers, trades) }

  var tallies = papers.map(_ => Tally {})
  each_batch(options.colors, options.step, colors => {
    invariant are_tallies_of(tallies, papers, trades)

    tally_batch(edit tallies, colors, papers, trades)
  })

  tallies
}

spec fn are_tallies_of(tallies: [Tally], papers: [Paper], trades: TradeTable) -> Bool {
  tallies.size == papers.size and every at, tally in tallies { tally.is_right(papers[at], trades) }
}

fn tally_batch(edit tallies: List<Tally>, colors: [Color], papers: [Paper], trades: TradeTable) {
  require tallies.size == papers.size
  claim if are_tallies_of(old tallies, papers, trades) { are_tallies_of(tallies, papers, trades) }
  claim tallies.size == papers.size
  claim every at, tally in tallies { tally.colors() == (old tallies)[at].colors() + colors }

  for at, paper in papers { tallies[at].add_all(colors, paper, trades) }
}

// Returns each paper's tally, and each paper's jumps on every page.
fn tally_pages(
  file: cli.FileOrDash,
  papers: [Paper],
  trades: TradeTable,
) -> (List<Tally>, List<List<PageJumps>>) {
  claim if succeeds {
    has_read_pages() and are_tallies_of(result.0, papers, trades)
  }

  claim if succeeds {
    every tally in result.0 { tally.colors() == pixels_read() }
  }

  var job = Job.open(file)
  var tallies = papers.map(_ => Tally {}), jumps = papers.map(_ => List<PageJumps>())
  while job.next_page() is some(page) {
    invariant (job.pages_read > 0) == (pixels_read().size > 0)
    invariant are_tallies_of(tallies, papers, trades)
    invariant every tally in tallies { tally.colors() == pixels_read() }

    for at, paper in papers {
      invariant are_tallies_of(tallies, papers, trades)
      invariant every each, tally in tallies {
        pixels_read() == if each < at { tally.colors() } else { tally.colors() + page.colors() }
      }

      found = page_jumps.tally_page(edit tallies[at], job.pages_read, page, paper, trades)
      jumps[at].push(found)
    }
  }

  job.fail_if_empty()
  (tallies, jumps)
}

fn compare(printer: Profile, options: CompareOptions) {
  claim if succeeds and options.pages is none { has_sampled(options.colors, options.step) }
  claim if succeeds and options.pages is not none { has_read_pages() }

  papers = chosen_papers(printer, options.paper)
  own_ramps = options.ramps.map(ramp => NamedRamp { name: "{ramp}", ramp })
  chosen_ramps = if own_ramps.is_empty() { ramps.standard } else { own_ramps }
  (tallies, jumps_on_pages) = if options.pages is some(file) {
    tally_pages(file, papers, printer.trades)
  } else {
    (tally_samples(papers, printer.trades, options), papers.map(_ => List<PageJumps>()))
  }

  io.with_stdout(add => {
    add(report.warnings(printer.trades))
    for at, paper in papers {
      jumps = chosen_ramps.map(each => (each.name, each.ramp.jumps(paper, printer.trades)))
      if at > 0 { add("\n") }
      add(report.comparison(paper, jumps, jumps_on_pages[at], tallies[at]))
    }
  })
}

fn run(command: Command) {
  match command {
    :limit(file, options) => limit.run(read_profile(file), options)
    :compare(file, options) => compare(read_profile(file), options)
    :changes(file, options) => changes.run(read_profile(file), options)
  }
}

// std/cli adds a note on `-` to every FileOrDash, but here it's never standard output.
fn print_help(lines: [LogLine]) {
  for line in lines {
    Console.print(line.replace(" (- for standard input or output)", ""))
  }
}

pub fn main() -> u8 {
  command = cli.read<Command>("inklimit", reject_repeats: true, prints_help: false) catch e {
    if e.reason is not :help { return cli.report(e) }

    print_help(e.help)
    return 0
  }

  run(command) catch e {
    return match e {
      Failure(:bad_file(message) | :no_colors(message)) => io.report(1, "inklimit: {message}")
      Failure(:unknown_paper(message)) => io.report(2, "inklimit: {message}")
      io.Error(error) => io.report(2, "inklimit: {error}")
    }
  }

  0
}
