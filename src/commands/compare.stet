// `inklimit compare` reports each paper's largest jumps, and the ink that's saved.
import cli
import io
import ../job { has_read_pages }
import ../page_jumps { PageJumps }
import ../profile { Paper, Profile }
import ../profile_file { find_paper }
import ../ramps { NamedRamp, Ramp }
import ../report
import ../samples { Step }
import ../sampling { has_sampled }
import ../tallies { tally_pages, tally_samples }

pub data Options {
  paper: Text?,            // one of the profile's papers (default: each of them)
  ramps: List<Ramp>,       // a ramp to use in place of the standard ones, as C,M,Y,K:C,M,Y,K
  step: Step?,             // sample every Nth amount of each ink (default: 15)
  colors: cli.File?,       // sample this file's colors instead
  pages: cli.FileOrDash?,  // sample these CMYK pages in PAM format instead (- is standard input)
}
  where pages is none or (step is none and colors is none),
    "--pages can't be used with --step or --colors",
    step is none or colors is none, "--step and --colors can't be used together"

pub Options is cli.Cli {
  paper as "--paper NAME",
  ramps as "--ramp FROM:TO",
  step as "--step N",
  colors as "--colors FILE",
  pages as "--pages FILE"
}

pub fn run(printer: Profile, options: Options) {
  claim if succeeds and options.pages is none { has_sampled(options.colors, options.step) }
  claim if succeeds and options.pages is not none { has_read_pages() }

  papers = chosen_papers(printer, options.paper)
  own_ramps = options.ramps.map(ramp => NamedRamp { name: "{ramp}", ramp })
  chosen_ramps = if own_ramps.is_empty() { ramps.standard } else { own_ramps }
  (tallies, jumps_on_pages) = if options.pages is some(file) {
    tally_pages(file, papers, printer.trades)
  } else {
    (
      tally_samples(papers, printer.trades, options.colors, options.step),
      papers.map(_ => List<PageJumps>()),
    )
  }

  io.with_stdout(add => {
    add(report.warnings(printer.trades))
    for at, paper in papers {
      jumps = chosen_ramps.map(each => (each.name, each.ramp.jumps(paper, printer.trades)))
      if at > 0 { add("\n") }
      add(report.comparison(paper, jumps, jumps_on_pages[at], tallies[at]))
    }
  })
}

fn chosen_papers(printer: Profile, name: Text?) -> List<Paper> {
  if name is some(only) { [find_paper(printer.papers, only)] } else { printer.papers }
}
