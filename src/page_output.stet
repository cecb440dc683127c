// Writes pages to standard output, so that a job that's canceled leaves only whole ones.
import io
import sockets
import tasks
import unix
import ./pages { Page }
import ./pam

const time_to_finish_page = 30s  // after a signal

// A cancel only stops this before the page's first byte.
fn write_whole_page(page: Page) {
  header = pam.header(page)
  io.write_stdout(header.bytes[..1])
  tasks.uncanceled(forever, () => {
    io.write_stdout(header.bytes[1..])
    io.write_stdout(page.bytes)
  })
}

// Returns the signal that the run has to end by, if any. Signals are caught only here, so at any
// other time they end the run at once.
pub fn print_page(page: Page) -> unix.SignalKind? {
  (is_closed, received) = sockets.until_signal([:int, :term], time_to_finish_page, () => {
    write_whole_page(page) catch e {
      if e.reason is :closed { return true }
      if e.reason is not :canceled { fail e }
    }

    false
  })

  if received is none and is_closed { :pipe } else { received }
}
