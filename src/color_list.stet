// Reads a list of colors, which has a C,M,Y,K on each line.
import cli
import io
import ./batches { Batch, handed_over }
import ./comments
import ./failure { Failure }
import ./inks { Color }

// A list that has been read as far as its first color, so it's known whether it has any.
pub type ColorList { name: LogLine, pub readonly first: Color?, lines_read: Size, rest: io.Reader }

// Reads standard input if there's no file.
pub fn ColorList.open(file: cli.File?) -> ColorList {
  name: LogLine = if file is some(named) { "{named}" } else { "standard input" }
  var rest = io.reader_or_stdin(file?.path()), first: Color? = none, lines_read: Size = 0
  while first is none and rest.read_line() is some(line) {
    lines_read += 1
    first = color_on(line, lines_read, name)
  }

  ColorList { name, first, lines_read, rest }
}

pub fn ColorList.fail_if_empty(self) {
  if @first is none {
    fail Failure.bad_file("{@name}: there are no colors in it (`#` starts a comment)")
  }
}

pub fn ColorList.each_color<E>(take self, visit: fn(Color) fails E) {
  ColorList { name, first, lines_read, rest } = take self
  visit(first else return)

  var line_number = lines_read
  rest.each_line(line => {
    line_number += 1
    if color_on(line, line_number, name) is some(color) { visit(color) }
  })
}

pub fn ColorList.each_batch<E>(take self, visit: fn([Color]) fails E | io.Error) {
  claim if succeeds and old @first is not none { handed_over().size > 0 }

  var batch = Batch.new()
  @each_color(color => batch.add(color, visit))
  prove if old @first is not none { handed_over().size + batch.waiting.size > 0 }
  batch.finish(visit)
}

// Returns none for a line that's blank, or is only a comment.
fn color_on(line: [u8], line_number: Int, list_name: LogLine) -> Color? {
  if comments.hides_a_line(line) {
    fail Failure.bad_file("{list_name}: line {line_number}: {comments.hidden_line_message}")
  }

  (content, _) = line.cut('#')
  if content.trim().is_empty() { return none }

  inks.parse_color(content) else fail Failure.bad_file(
    "{list_name}: line {line_number}: expected C,M,Y,K, each from 0 to 255"
  )
}
