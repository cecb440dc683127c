// Reads and writes pages in the PAM format. README.md describes the file.
import io
import ./pages { Page, Side }

pub table Problem | message: LogLine {
  no_start        | "expected a line with just P7"
  unknown_line    | "expected WIDTH n, HEIGHT n, DEPTH 4, MAXVAL 255, TUPLTYPE CMYK or ENDHDR"
  bad_side        | "a width or a height is a whole number from 1 to 20000"
  repeated_line   | "its header has each of WIDTH, HEIGHT, DEPTH, MAXVAL and TUPLTYPE only once"
  missing_line    | "its header needs WIDTH, HEIGHT, DEPTH, MAXVAL and TUPLTYPE before ENDHDR"
  cut_short       | "it's cut short"
}

const start = "P7\n"

fn parse_side(digits: [u8]) -> Side? { Side.of(try digits.parse_digits(10)) }

// Reads a header up to its last LF, and returns the width and the height.
fn read_header(edit input: io.Reader) -> (Side, Side) {
  _ = input.fill(start.size)
  if not input.buffered().starts_with(start) { fail Problem.no_start }
  input.skip(start.size)

  var width: Side? = none, height: Side? = none, seen = Set<List<u8>>()
  loop {
    line = input.read_until('\n') else fail Problem.cut_short

    // Pixels follow every header, so a line that ends the input may itself have been cut.
    if input.fill(1) == 0 { fail Problem.cut_short }
    if line.starts_with("#") { continue }

    words = line.split(' ').filter(word => not word.is_empty())
    match words {
      [] => continue
      ["ENDHDR"] => break
      ["WIDTH", digits] => width = parse_side(digits) else fail Problem.bad_side
      ["HEIGHT", digits] => height = parse_side(digits) else fail Problem.bad_side
      ["DEPTH", "4"] | ["MAXVAL", "255"] | ["TUPLTYPE", "CMYK"] => {}
      else => fail Problem.unknown_line
    }

    if not seen.add(words[0]) { fail Problem.repeated_line }
  }

  if seen.size < 5 { fail Problem.missing_line }
  (width else fail Problem.missing_line, height else fail Problem.missing_line)
}

// Returns none if the input has ended.
pub fn read_page(edit input: io.Reader) -> Page? {
  if input.fill(1) == 0 { return none }

  (width, height) = read_header(edit input)

  // Memory is taken as the rows arrive, since the header may promise more than there is.
  var bytes = List<u8>()
  for _ in 0..height {
    if input.fill(4 * width) < 4 * width { fail Problem.cut_short }
    bytes.extend(input.buffered()[..4 * width])
    input.skip(4 * width)
  }

  Page { width, height, bytes }
}

// What's written before the page's bytes.
pub fn header(page: Page) -> Text {
  "{start}WIDTH {page.width}\nHEIGHT {page.height}\nDEPTH 4\nMAXVAL 255\nTUPLTYPE CMYK\nENDHDR\n"
}
