// `inklimit limit` prints each color or page as the new limiter leaves it.
import cli
import io
import ../color_list { each_color }
import ../job { Job }
import ../limiter
import ../page_output { print_page }
import ../profile { Paper, Profile }
import ../profile_file { find_paper, is_for_paper }
import ../trade_table { TradeTable }

pub data Options {
  paper: Text,             // one of the profile's papers
  colors: cli.File?,       // a C,M,Y,K on each line (default: standard input)
  pages: cli.FileOrDash?,  // limit these CMYK pages in PAM format instead (- is standard input)
} where pages is none or colors is none, "--pages and --colors can't be used together"

pub Options is cli.Cli {
  paper as "--paper NAME", colors as "--colors FILE", pages as "--pages FILE"
}

pub fn run(printer: Profile, options: Options) {
  claim before limiter.limit_color(_, paper, trades) {
    is_for_paper(paper, trades, printer, options.paper)
  }

  paper = find_paper(printer.papers, options.paper)
  if options.pages is some(file) { return limit_pages(file, paper, printer.trades) }

  io.with_stdout(add => each_color(options.colors, color => {
    add("{limiter.limit_color(color, paper, printer.trades)}\n")
  }))
}

fn limit_pages(file: cli.FileOrDash, paper: Paper, trades: TradeTable) {
  var job = Job.open(file)
  loop {
    var page = job.next_page() else break
    page.limit(paper, trades)
    if print_page(page) is some(signal) { return Signals.exit_with_signal(signal) }
  }
}
