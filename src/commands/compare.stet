// `inklimit compare` reports each paper's largest jumps, and the ink that's saved.
import cli
import io
import ../profile { Paper, Profile }
import ../profile_file { find_paper }
import ../ramps { NamedRamp, Ramp }
import ../report
import ../sampling { Sampling, has_sampled }
import ../tallies { tally_papers }

pub data Options {
  paper: Text?,       // one of the profile's papers (default: each of them)
  ramps: List<Ramp>,  // a ramp to use in place of the standard ones, as C,M,Y,K:C,M,Y,K
}

pub Options is cli.Cli { paper as "--paper NAME", ramps as "--ramp FROM:TO" }

pub fn run(printer: Profile, options: Options, asked: Sampling) {
  claim if succeeds { has_sampled(asked) }

  papers = chosen_papers(printer, options.paper)
  own_ramps = options.ramps.map(ramp => NamedRamp { name: "{ramp}", ramp })
  chosen_ramps = if own_ramps.is_empty() { ramps.standard } else { own_ramps }
  found = tally_papers(asked, papers, printer.trades)

  io.with_stdout(add => {
    add(report.warnings(printer.trades))
    for at, paper in papers {
      jumps = chosen_ramps.map(each => (each.name, each.ramp.jumps(paper, printer.trades)))
      if at > 0 { add("\n") }
      add(report.comparison(paper, jumps, found[at].pages, found[at].tally))
    }
  })
}

fn chosen_papers(printer: Profile, name: Text?) -> List<Paper> {
  if name is some(only) { [find_paper(printer.papers, only)] } else { printer.papers }
}
