// `inklimit changes` lists the colors that would print differently.
import cli
import io
import ../color_list { ColorList }
import ../inks { Color }
import ../job { Job, has_read_pages, pixels_read }
import ../page_changes { PageChanges }
import ../profile { Paper, Profile }
import ../profile_file { find_paper, is_for_paper }
import ../report
import ../samples { Step }
import ../sampling { Sampling, has_sampled }
import ../trade_table { TradeTable }

pub data Options {
  paper: Text,  // one of the profile's papers
}

pub Options is cli.Cli { paper as "--paper NAME" }

pub fn run(printer: Profile, options: Options, asked: Sampling) {
  claim if succeeds { has_sampled(asked) }
  claim before samples.outcomes(_, paper, trades) {
    is_for_paper(paper, trades, printer, options.paper)
  }

  paper = find_paper(printer.papers, options.paper)
  match asked.source() {
    :grid(step) => print_for_grid(step, paper, printer.trades)
    :list(file) => print_for_list(file, paper, printer.trades)
    :pages(file) => print_for_pages(file, paper, printer.trades)
  }
}

fn print_for_grid(step: Step, paper: Paper, trades: TradeTable) {
  io.with_stdout(add => {
    add(report.change_heading)
    samples.each_on_grid(step, colors => print_batch(colors, paper, trades, add))
  })
}

fn print_for_list(file: cli.File, paper: Paper, trades: TradeTable) {
  io.with_stdout(add => {
    // A list that's bad or can't be read still gets the heading. Only an empty one doesn't.
    list = ColorList.open(file) catch e {
      add(report.change_heading)
      fail e
    }

    list.fail_if_empty()
    add(report.change_heading)
    list.each_batch(colors => print_batch(colors, paper, trades, add))
  })
}

fn print_batch(colors: [Color], paper: Paper, trades: TradeTable, add: fn([u8]) fails io.Error) {
  outcomes = samples.outcomes(colors, paper, trades)
  for change in samples.changes(outcomes) { add(report.change_line(change)) }
}

fn print_for_pages(file: cli.FileOrDash, paper: Paper, trades: TradeTable) {
  claim if succeeds { has_read_pages() }
  claim before PageChanges.each_by_use(listed, _) { listed.colors() == pixels_read() }

  var job = Job.open(file), changes = PageChanges.new()
  while job.next_page() is some(page) {
    invariant (job.pages_read > 0) == (pixels_read().size > 0)
    invariant changes.colors() == pixels_read()

    changes.add_page(job.pages_read, page, paper, trades)
  }

  job.fail_if_empty()
  io.with_stdout(add => {
    add(report.used_change_heading)
    changes.each_by_use(change => add(report.used_change_line(change)))
  })
}
