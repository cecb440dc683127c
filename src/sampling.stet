// Where the samples of `compare` and `changes` come from.
import cli
import ./batches { handed_over }
import ./job { has_read_pages }
import ./samples { Step }

const default_step = 15

pub type Source = grid(Step) | list(cli.File) | pages(cli.FileOrDash)

// The options that choose a source. Their fields are private, so the choice is made only here.
pub type Sampling {
  step: Step?,             // sample every Nth amount of each ink (default: 15)
  colors: cli.File?,       // sample this file's colors instead
  pages: cli.FileOrDash?,  // sample these CMYK pages in PAM format instead (- is standard input)
}
  where pages is none or (step is none and colors is none),
    "--pages can't be used with --step or --colors",
    step is none or colors is none, "--step and --colors can't be used together"

pub Sampling is cli.Cli {
  step as "--step N", colors as "--colors FILE", pages as "--pages FILE"
}

pub fn Sampling.source(self) -> Source {
  if @pages is some(file) { return :pages(file) }
  if @colors is some(file) { return :list(file) }
  :grid(@step else default_step)
}

// Whether all the pages were read, or a list had a color, or the grid was the one that was asked
// for. It doesn't use `source` or `default_step`, so that a slip in those can't hide here.
pub spec fn has_sampled(asked: Sampling) -> Bool {
  if asked.pages is not none {
    has_read_pages()
  } else if asked.colors is not none {
    handed_over().size > 0
  } else {
    handed_over().size > 0 and handed_over() == samples.grid(asked.step else 15)
  }
}
