// Calls the driver's old limiter, which is in legacy/. old_limiter.c answers the port.
import ./inks { Color, Limit, cmyk }

pub port OldLimiter {
  // The row has four bytes for each pixel.
  limit_row(limit: Limit, edit row: [u8]) readonly
}

// Returns what the old limiter makes of each color. A call to C costs far more than a color does,
// so pass many at once.
pub fn limit_all(colors: [Color], limit: Limit) -> List<Color> {
  var row = List<u8>()
  for color in colors {
    row.extend([u8(color.cyan), u8(color.magenta), u8(color.yellow), u8(color.black)])
  }

  OldLimiter.limit_row(limit, edit row)
  row.chunks(4).map(pixel => cmyk(pixel[0], pixel[1], pixel[2], pixel[3]))
}
