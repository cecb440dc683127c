// A job is a file of pages, which is read a page at a time.
import cli
import io
import ./failure { Failure }
import ./inks { Color }
import ./pages { Page }
import ./pam

pub type Job { input: io.Reader, name: LogLine, pub readonly pages_read: Size = 0 }

pub fn Job.open(file: cli.FileOrDash) -> Job {
  name: LogLine = if file.file() is some(named) { "{named}" } else { "standard input" }
  Job { input: io.reader_or_stdin(file.path()), name }
}

pub fn Job.next_page(edit self) -> Page? {
  page = pam.read_page(edit @input) catch pam.Problem(problem) {
    fail Failure.bad_file("{@name}: page {@pages_read + 1}: {problem.message}")
  }

  if page is not none { @pages_read += 1 }
  page
}

pub fn Job.fail_if_empty(self) {
  if @pages_read == 0 { fail Failure.bad_file("{@name}: there are no colors in it") }
}

// The colors of all the pixels that have been read, in order.
pub spec fn pixels_read() -> [Color] {
  pam.read_page.calls.flat_map(call => if call.result is some(some(page)) {
    page.colors()
  } else {
    []
  })
}

// Whether at least one page was read, and then the end of the file.
pub spec fn has_read_pages() -> Bool { pixels_read().size > 0 and last pam.read_page returned none }
