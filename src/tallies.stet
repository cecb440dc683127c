// Tallies the samples for several papers. They share one pass, since a pipe can only be read once.
import cli
import ./inks { Color }
import ./job { Job, has_read_pages, pixels_read }
import ./page_jumps { PageJumps }
import ./profile { Paper }
import ./samples { Step, Tally }
import ./sampling { each_batch, has_sampled }
import ./trade_table { TradeTable }

pub spec fn are_tallies_of(tallies: [Tally], papers: [Paper], trades: TradeTable) -> Bool {
  tallies.size == papers.size and every at, tally in tallies { tally.is_right(papers[at], trades) }
}

pub fn tally_samples(
  papers: [Paper],
  trades: TradeTable,
  file: cli.File?,
  step: Step?,
) -> List<Tally> {
  claim if succeeds { has_sampled(file, step) }
  claim if succeeds { are_tallies_of(result, papers, trades) }

  var tallies = papers.map(_ => Tally {})
  each_batch(file, step, colors => {
    invariant are_tallies_of(tallies, papers, trades)

    tally_batch(edit tallies, colors, papers, trades)
  })

  tallies
}

fn tally_batch(edit tallies: List<Tally>, colors: [Color], papers: [Paper], trades: TradeTable) {
  require tallies.size == papers.size
  claim if are_tallies_of(old tallies, papers, trades) { are_tallies_of(tallies, papers, trades) }
  claim tallies.size == papers.size
  claim every at, tally in tallies { tally.colors() == (old tallies)[at].colors() + colors }

  for at, paper in papers { tallies[at].add_all(colors, paper, trades) }
}

// Returns each paper's tally, and each paper's jumps on every page.
pub fn tally_pages(
  file: cli.FileOrDash,
  papers: [Paper],
  trades: TradeTable,
) -> (List<Tally>, List<List<PageJumps>>) {
  claim if succeeds {
    has_read_pages() and are_tallies_of(result.0, papers, trades)
  }

  claim if succeeds {
    every tally in result.0 { tally.colors() == pixels_read() }
  }

  var job = Job.open(file)
  var tallies = papers.map(_ => Tally {}), jumps = papers.map(_ => List<PageJumps>())
  while job.next_page() is some(page) {
    invariant (job.pages_read > 0) == (pixels_read().size > 0)
    invariant are_tallies_of(tallies, papers, trades)
    invariant every tally in tallies { tally.colors() == pixels_read() }

    for at, paper in papers {
      invariant are_tallies_of(tallies, papers, trades)
      invariant every each, tally in tallies {
        pixels_read() == if each < at { tally.colors() } else { tally.colors() + page.colors() }
      }

      found = page_jumps.tally_page(edit tallies[at], job.pages_read, page, paper, trades)
      jumps[at].push(found)
    }
  }

  job.fail_if_empty()
  (tallies, jumps)
}
