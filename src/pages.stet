// A page of a job, as a CMYK image.
import ./inks { Color, cmyk, pack, unpack }
import ./limiter
import ./profile { Paper }
import ./trade_table { TradeTable }

// A width or a height, in pixels.
pub type Side = Int where 1 <= it <= 20_000

// The pixels go row by row from the top left, as four bytes each: C, M, Y, K.
pub data Page { width: Side, height: Side, bytes: List<u8> } where bytes.size == 4 * width * height

// A pixel's place in a job. Pages count from 1, and x and y from 0.
pub data Place { page: Int, x: u16, y: u16 }

pub Place is Shown {
  fn text(self) -> Text { "{@page}:{@x},{@y}" }
}

// Claims read the bytes for themselves, so that a slip in `pack` or `unpack` can't hide in them.
spec fn color_in(bytes: [u8], pixel: Int) -> Color {
  cmyk(bytes[4 * pixel], bytes[4 * pixel + 1], bytes[4 * pixel + 2], bytes[4 * pixel + 3])
}

// Every pixel's color, in the file's order.
pub spec fn Page.colors(self) -> [Color] {
  range_list(0, @width * @height).map(pixel => color_in(@bytes, pixel))
}

pub fn Page.row(self, y: Int) -> List<Color> {
  require 0 <= y < @height
  claim result == @colors()[@width * y..@width * (y + 1)]

  bytes = @bytes[4 * @width * y..4 * @width * (y + 1)]
  List.filled_by(@width, x => unpack(bytes.chunk(x, 4)))
}

// Limits every pixel. It's done in place, since a page can take over a gigabyte.
pub fn Page.limit(edit self, paper: Paper, trades: TradeTable) {
  claim @width == old @width and @height == old @height
  claim every pixel in 0..@width * @height {
    color_in(@bytes, pixel) == limiter.limit_color(color_in(old @bytes, pixel), paper, trades)
  }

  limit_pixels(edit @bytes, paper, trades)
}

fn limit_pixels(edit bytes: [u8], paper: Paper, trades: TradeTable) {
  for pixel in 0..bytes.size / 4 {
    invariant every done in 0..pixel {
      color_in(bytes, done) == limiter.limit_color(color_in(old bytes, done), paper, trades)
    }

    limited = limiter.limit_color(unpack(bytes.chunk(pixel, 4)), paper, trades)
    bytes.chunk(pixel, 4).copy_from(pack(limited))
  }
}
