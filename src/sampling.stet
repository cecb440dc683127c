// Where the samples of `compare` and `changes` come from.
import cli
import io
import ./batches { Batch }
import ./color_list { each_color }
import ./failure { Failure }
import ./inks { Color }
import ./samples { Step }

const default_step = 15

// Whether at least one color was sampled, and the grid that was asked for if there's no file.
pub spec fn has_sampled(file: cli.File?, step: Step?) -> Bool {
  batches.handed_over().size > 0
    and if file is none { batches.handed_over() == samples.grid(step else 15) } else { true }
}

pub fn each_batch<E>(file: cli.File?, step: Step?, visit: fn([Color]) fails E | io.Error) {
  claim if succeeds { has_sampled(file, step) }

  if file is some(list) {
    var batch = Batch.new(), has_colors = false
    each_color(file, color => {
      has_colors = true
      batch.add(color, visit)
    })

    if not has_colors {
      fail Failure.no_colors("{list}: there are no colors in it (`#` starts a comment)")
    }

    prove batches.handed_over().size + batch.waiting.size > 0
    batch.finish(visit)
  } else {
    samples.each_on_grid(step else default_step, visit)
    proof samples.grid_has_each_color_once(step else default_step, inks.cmyk(0, 0, 0, 0))
  }
}
