// A jump is how far one ink moves, after limiting, between colors that were at most 1 apart.
import ./inks { Amount }

// `at` is where the jump lands: a ramp's color before limiting, or a pixel's place in a job.
pub data Jump<At> { size: Amount, at: At }

// The largest jump that each limiter leaves in a ramp or a page.
pub data Jumps<At> { by_old: Jump<At>, by_new: Jump<At> }

// Of jumps that tie, the first is kept.
pub fn Jump.keep_larger(edit self, size: Amount, take at: At) {
  if size > @size { self = Jump { size, at } }
}
