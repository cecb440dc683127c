// Calls the driver's old limiter, which is in legacy/. old_limiter.c answers the port.
import ./inks { Color, Limit, pack, unpack }

pub port OldLimiter {
  // The row has four bytes for each pixel.
  limit_row(limit: Limit, edit row: [u8]) readonly
}

spec fn holds_pixels(row: [u8], colors: [Color]) -> Bool {
  row.size == 4 * colors.size and every at, color in colors {
    row[4 * at] == color.cyan
      and row[4 * at + 1] == color.magenta
      and row[4 * at + 2] == color.yellow
      and row[4 * at + 3] == color.black
  }
}

// Returns what the old limiter makes of each color. A call to C costs far more than a color does,
// so pass many at once.
pub fn limit_all(colors: [Color], limit: Limit) -> List<Color> {
  claim OldLimiter.limit_row.calls.size == 1
  claim before OldLimiter.limit_row(asked, row) { asked == limit and holds_pixels(row, colors) }
  claim every OldLimiter.limit_row(_, row) returned _ { holds_pixels(row, result) }
  claim result.size == colors.size

  var row = List<u8>()
  for at, color in colors {
    invariant holds_pixels(row, colors[..at])

    row.extend(pack(color))
  }

  OldLimiter.limit_row(limit, edit row)
  row.chunks(4).map(pixel => unpack(pixel))
}
