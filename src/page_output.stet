// Writes pages to standard output, so that a job that's canceled leaves only whole ones.
import io
import sockets
import tasks
import unix
import ./pages { Page }
import ./pam

const time_to_finish_page = 30s  // after a signal

type Ending = written | canceled | pipe_closed

// Returns the signal that the run has to end by, if any. Signals are caught only here, so at any
// other time they end the run at once.
pub fn print_page(page: Page) -> unix.SignalKind? {
  (ending, received) =
    sockets.until_signal([:int, :term], time_to_finish_page, () => write_whole_page(page))

  // At a closed pipe, the program's other output ends it by SIGPIPE, which a shell shows as 141.
  // `write_stdout` only fails, so the signal is named here. One that really came goes first.
  if received is none and ending is :pipe_closed { :pipe } else { received }
}

// A cancel only stops this before the page's first byte.
fn write_whole_page(page: Page) -> Ending {
  header = pam.header(page)
  {
    io.write_stdout(header.bytes[..1])
    tasks.uncanceled(forever, () => {
      io.write_stdout(header.bytes[1..])
      io.write_stdout(page.bytes)
    })
  } catch e {
    match e.reason {
      :canceled => return :canceled
      :closed => return :pipe_closed
      else => fail e
    }
  }

  :written
}
