// `inklimit changes` lists the colors that would print differently.
import cli
import io
import ../failure { Failure }
import ../job { Job, has_read_pages, pixels_read }
import ../page_changes { PageChanges }
import ../profile { Paper, Profile }
import ../profile_file { find_paper, is_for_paper }
import ../report
import ../samples { Step }
import ../sampling { each_batch, has_sampled }
import ../trade_table { TradeTable }

pub data Options {
  paper: Text,             // one of the profile's papers
  step: Step?,             // sample every Nth amount of each ink (default: 15)
  colors: cli.File?,       // sample this file's colors instead
  pages: cli.FileOrDash?,  // sample these CMYK pages in PAM format instead (- is standard input)
}
  where pages is none or (step is none and colors is none),
    "--pages can't be used with --step or --colors",
    step is none or colors is none, "--step and --colors can't be used together"

pub Options is cli.Cli {
  paper as "--paper NAME", step as "--step N", colors as "--colors FILE", pages as "--pages FILE"
}

pub fn run(printer: Profile, options: Options) {
  claim if succeeds and options.pages is none { has_sampled(options.colors, options.step) }
  claim if succeeds and options.pages is not none { has_read_pages() }
  claim before samples.outcomes(_, paper, trades) {
    is_for_paper(paper, trades, printer, options.paper)
  }

  paper = find_paper(printer.papers, options.paper)
  if options.pages is some(file) { return list_page_changes(file, paper, printer.trades) }

  io.with_stdout(add => {
    // The heading waits, since a list with no colors is the one case that doesn't get it.
    var unprinted_heading: Str = report.change_heading
    each_batch(options.colors, options.step, colors => {
      add(unprinted_heading)
      unprinted_heading = ""
      outcomes = samples.outcomes(colors, paper, printer.trades)
      for change in samples.changes(outcomes) { add(report.change_line(change)) }
    }) catch e {
      if e is not Failure(:no_colors(_)) { add(unprinted_heading) }
      fail e
    }
  })
}

fn list_page_changes(file: cli.FileOrDash, paper: Paper, trades: TradeTable) {
  claim if succeeds { has_read_pages() }
  claim before PageChanges.each_by_use(listed, _) { listed.colors() == pixels_read() }

  var job = Job.open(file), changes = PageChanges.new()
  while job.next_page() is some(page) {
    invariant (job.pages_read > 0) == (pixels_read().size > 0)
    invariant changes.colors() == pixels_read()

    changes.add_page(job.pages_read, page, paper, trades)
  }

  job.fail_if_empty()
  io.with_stdout(add => {
    add(report.used_change_heading)
    changes.each_by_use(change => add(report.used_change_line(change)))
  })
}
