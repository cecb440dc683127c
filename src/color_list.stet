// Reads a list of colors, which has a C,M,Y,K on each line.
import cli
import io
import ./batches { Batch, handed_over }
import ./comments
import ./failure { Failure }
import ./inks { Color }

// Returns none for a line that's blank, or is only a comment.
fn color_on(line: [u8], line_number: Int, list_name: LogLine) -> Color? {
  if comments.hides_a_line(line) {
    fail Failure.bad_file("{list_name}: line {line_number}: {comments.hidden_line_message}")
  }

  (content, _) = line.cut('#')
  if content.trim().is_empty() { return none }

  inks.parse_color(content) else fail Failure.bad_file(
    "{list_name}: line {line_number}: expected C,M,Y,K, each from 0 to 255"
  )
}

// Visits the colors that are left in the input, which has had this many lines read already.
fn each_remaining_color<E>(
  take input: io.Reader,
  name: LogLine,
  lines_read: Size,
  visit: fn(Color) fails E,
) {
  var line_number = lines_read
  input.each_line(line => {
    line_number += 1
    if color_on(line, line_number, name) is some(color) { visit(color) }
  })
}

// Visits each color as soon as it's read. Reads standard input if there's no file.
pub fn each_color<E>(file: cli.File?, visit: fn(Color) fails E) {
  name: LogLine = if file is some(named) { "{named}" } else { "standard input" }
  each_remaining_color(io.reader_or_stdin(file?.path()), name, 0, visit)
}

// A list to sample. Its first batch is read as it's opened, so it's known whether it has any colors
// before anything is printed.
pub type ColorList {
  name: LogLine,
  pub readonly first_batch: List<Color>,
  lines_read: Size,
  rest: io.Reader,
}

pub fn ColorList.open(file: cli.File) -> ColorList {
  name: LogLine = "{file}"
  var rest = io.reader(file.path()), first_batch = List<Color>(), lines_read: Size = 0
  while first_batch.size < batches.full_size and rest.read_line() is some(line) {
    lines_read += 1
    if color_on(line, lines_read, name) is some(color) { first_batch.push(color) }
  }

  ColorList { name, first_batch, lines_read, rest }
}

pub fn ColorList.fail_if_empty(self) {
  claim succeeds == (@first_batch.size > 0)

  if @first_batch.is_empty() {
    fail Failure.bad_file("{@name}: there are no colors in it (`#` starts a comment)")
  }
}

pub fn ColorList.each_batch<E>(take self, visit: fn([Color]) fails E | io.Error) {
  claim if succeeds and (old @first_batch).size > 0 { handed_over().size > 0 }

  ColorList { name, first_batch, lines_read, rest } = take self
  _ = batches.hand_over(first_batch, visit)

  var batch = Batch.new()
  each_remaining_color(rest, name, lines_read, color => batch.add(color, visit))
  batch.finish(visit)
}
