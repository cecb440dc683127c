// Tallies the samples for several papers. They share one pass, since a pipe can only be read once.
import cli
import ./batches { handed_over }
import ./color_list { ColorList }
import ./inks { Color }
import ./job { Job, has_read_pages, pixels_read }
import ./jumps { Jumps }
import ./page_jumps
import ./pages { Place }
import ./profile { Paper }
import ./samples { Step, Tally }
import ./sampling { Sampling, has_sampled }
import ./trade_table { TradeTable }

// What the samples have shown on one paper. Each page that's read adds its jumps.
pub data Findings { tally: Tally = Tally {}, pages: List<Jumps<Place>> = [] }

spec fn are_tallies_of(found: [Findings], papers: [Paper], trades: TradeTable) -> Bool {
  found.size == papers.size and every at, each in found { each.tally.is_right(papers[at], trades) }
}

// Returns the findings for each paper, in order.
pub fn tally_papers(asked: Sampling, papers: [Paper], trades: TradeTable) -> List<Findings> {
  claim if succeeds { has_sampled(asked) }
  claim if succeeds { are_tallies_of(result, papers, trades) }

  match asked.source() {
    :grid(step) => tally_grid(step, papers, trades)
    :list(file) => tally_list(file, papers, trades)
    :pages(file) => tally_pages(file, papers, trades)
  }
}

fn tally_grid(step: Step, papers: [Paper], trades: TradeTable) -> List<Findings> {
  claim if succeeds {
    handed_over() == samples.grid(step) and are_tallies_of(result, papers, trades)
  }

  var found = papers.map(_ => Findings {})
  samples.each_on_grid(step, colors => {
    invariant are_tallies_of(found, papers, trades)

    tally_batch(edit found, colors, papers, trades)
  })

  found
}

fn tally_list(file: cli.File, papers: [Paper], trades: TradeTable) -> List<Findings> {
  claim if succeeds {
    handed_over().size > 0 and are_tallies_of(result, papers, trades)
  }

  list = ColorList.open(file)
  list.fail_if_empty()

  var found = papers.map(_ => Findings {})
  list.each_batch(colors => {
    invariant are_tallies_of(found, papers, trades)

    tally_batch(edit found, colors, papers, trades)
  })

  found
}

fn tally_batch(edit found: List<Findings>, colors: [Color], papers: [Paper], trades: TradeTable) {
  require found.size == papers.size
  claim if are_tallies_of(old found, papers, trades) { are_tallies_of(found, papers, trades) }
  claim found.size == papers.size
  claim every at, each in found {
    each.tally.colors() == (old found)[at].tally.colors() + colors
  }

  for at, paper in papers { found[at].tally.limit_and_add(colors, paper, trades) }
}

fn tally_pages(file: cli.FileOrDash, papers: [Paper], trades: TradeTable) -> List<Findings> {
  claim if succeeds { has_read_pages() and are_tallies_of(result, papers, trades) }
  claim if succeeds {
    every each in result { each.tally.colors() == pixels_read() }
  }

  var job = Job.open(file), found = papers.map(_ => Findings {})
  while job.next_page() is some(page) {
    invariant (job.pages_read > 0) == (pixels_read().size > 0)
    invariant are_tallies_of(found, papers, trades)
    invariant every each in found { each.tally.colors() == pixels_read() }

    for at, paper in papers {
      invariant are_tallies_of(found, papers, trades)
      invariant every index, each in found {
        pixels_read()
          == if index < at { each.tally.colors() } else { each.tally.colors() + page.colors() }
      }

      jumps = page_jumps.tally_page(edit found[at].tally, job.pages_read, page, paper, trades)
      found[at].pages.push(jumps)
    }
  }

  job.fail_if_empty()
  found
}
