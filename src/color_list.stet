// Reads a list of colors, which has a C,M,Y,K on each line.
import cli
import io
import ./comments
import ./failure { Failure }
import ./inks { Color }

// Reads standard input if there's no file.
pub fn each_color<E>(file: cli.File?, visit: fn(Color) fails E) {
  source: LogLine = if file is some(named) { "{named}" } else { "standard input" }
  var line_number = 0
  io.reader_or_stdin(file?.path()).each_line(line => {
    line_number += 1
    if comments.hides_a_line(line) {
      fail Failure.bad_file("{source}: line {line_number}: {comments.hidden_line_message}")
    }

    (content, _) = line.cut('#')
    if content.trim().is_empty() { return }

    color = inks.parse_color(content) else fail Failure.bad_file(
      "{source}: line {line_number}: expected C,M,Y,K, each from 0 to 255"
    )

    visit(color)
  })
}
