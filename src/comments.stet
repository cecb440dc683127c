// In a profile or a list of colors, `#` starts a comment that runs to the end of the line.

pub const hidden_line_message: LogLine =
  "this comment runs on past a lone CR, but a line has to end with LF or CR LF"

// An editor shows what follows a lone CR as a new line, so to skip it as part of a comment would
// lose it without warning.
pub fn hides_a_line(line: [u8]) -> Bool {
  line.cut('#').1 is some(comment) and comment.trim_end().has('\r')
}

// A `#` that touches the word before it may be part of that word, as in the paper weight `80#`.
pub fn touches_a_word(line: [u8]) -> Bool {
  (content, comment) = line.cut('#')
  comment is not none and content.last() is some(before) and before is not ' ' | '\t'
}
