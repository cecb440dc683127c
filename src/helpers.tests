// Values and models that several modules' tests share.
import ./inks { Amount, Color, Limit, cmyk }
import ./profile { Paper }
import ./trade_table { Draft, TradeTable }

pub fn paper_of(limit: Limit, ceiling: Amount? = none) -> Paper {
  Paper { name: "a", limit, ceiling }
}

// Each row is an amount of gray, and how much of it may be traded.
pub fn table_of(rows: [(Amount, Amount)]) -> TradeTable {
  var draft = Draft.new()
  for (gray, traded) in rows { draft.add_row(gray, traded) }
  draft.finish()
}

// What the old limiter makes of one color, worked out with no call to C.
pub fn old_model(color: Color, limit: Limit) -> Color {
  total = color.cyan + color.magenta + color.yellow + color.black
  if total <= limit { return color }

  scale = limit * 256 / (total / 32 * 32 + 31)
  cmyk(
    color.cyan * scale / 256,
    color.magenta * scale / 256,
    color.yellow * scale / 256,
    color.black * scale / 256,
  )
}

// The colors as a list, with one on each line.
pub fn list_of(colors: [Color]) -> Text { colors.map(color => "{color}\n").join("") }

fn header(width: Int, height: Int) -> Text {
  "P7\nWIDTH {width}\nHEIGHT {height}\nDEPTH 4\nMAXVAL 255\nTUPLTYPE CMYK\nENDHDR\n"
}

// A page whose pixels are written as text: "ddd(" is the pixel 100,100,100,40.
pub fn page(width: Int, height: Int, pixels: Str) -> Text { header(width, height) + pixels }

// A page as the tests think of it. Its colors go row by row.
pub data Picture { width: Int, colors: List<Color> }

pub fn Picture.place(self, page: Int, at: Int) -> Text { "{page}:{at % @width},{at / @width}" }

pub fn pixels_of(pictures: [Picture]) -> List<Color> {
  pictures.flat_map(picture => picture.colors)
}

pub fn pam_of(pictures: [Picture]) -> List<u8> {
  var file = List<u8>()
  for picture in pictures {
    file.extend(header(picture.width, picture.colors.size / picture.width))
    for Color { cyan, magenta, yellow, black } in picture.colors {
      file.extend([u8(cyan), u8(magenta), u8(yellow), u8(black)])
    }
  }

  file
}

pub type SmallSide = Int where 1 <= it <= 4
pub type Nudge = Int where 0 <= it <= 2

// A small page to generate. Its pixels stay near one color, so that they often repeat or are
// close enough for a band.
pub data Sketch { width: SmallSide, height: SmallSide, base: Color, nudges: [(Nudge, Nudge); 16] }

pub fn Sketch.picture(self) -> Picture {
  colors = @nudges[..@width * @height].map(
    ((first, second)) => cmyk(
      (@base.cyan + first) % 256,
      (@base.magenta + first) % 256,
      (@base.yellow + second) % 256,
      (@base.black + second) % 256,
    )
  )

  Picture { width: @width, colors }
}
