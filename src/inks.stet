// Amounts of ink, and the colors that they make.

// The amount of one ink at 100% coverage.
pub const solid = 255

pub type Amount = Int where 0 <= it <= solid

// The most ink that a paper can absorb, as a sum of the four amounts.
pub type Limit = Int where 0 <= it <= 4 * solid

pub data Color { cyan: Amount, magenta: Amount, yellow: Amount, black: Amount }

pub fn cmyk(cyan: Amount, magenta: Amount, yellow: Amount, black: Amount) -> Color {
  Color { cyan, magenta, yellow, black }
}

// A color as four bytes: C, M, Y, K. That's how a page and the old limiter hold it.
pub type Packed = [u8; 4]

pub fn pack(color: Color) -> Packed {
  [u8(color.cyan), u8(color.magenta), u8(color.yellow), u8(color.black)]
}

pub fn unpack(bytes: [u8]) -> Color {
  require bytes.size == 4

  cmyk(bytes[0], bytes[1], bytes[2], bytes[3])
}

pub fn Color.colored(self) -> Int { @cyan + @magenta + @yellow }

pub fn Color.total(self) -> Int { @colored() + @black }

// Returns how much of each colored ink only goes to mix gray with the other two.
pub fn Color.gray(self) -> Amount { min(@cyan, min(@magenta, @yellow)) }

// Whether `amount` is the nearest whole number to the point that's `step` out of `steps` along a
// straight line. Halves round up.
pub spec fn is_on_line(amount: Int, from: Int, to: Int, step: Int, steps: Int) -> Bool {
  (2 * (amount - from) - 1) * steps <= 2 * (to - from) * step < (2 * (amount - from) + 1) * steps
}

// Rounding doesn't make a line steeper than the whole number that bounds its slope.
pub proof fn line_keeps_its_slope(
  here: Int,
  next: Int,
  from: Int,
  to: Int,
  step: Int,
  steps: Int,
  slope: Int,
) {
  require steps > 0, (to - from).abs() <= slope * steps
  require is_on_line(here, from, to, step, steps), is_on_line(next, from, to, step + 1, steps)
  claim (next - here).abs() <= slope
}

// Returns the amount that's `step` out of `steps` along a straight line.
pub fn between(from: Amount, to: Amount, step: Amount, steps: Amount) -> Amount {
  require step <= steps and steps > 0
  claim is_on_line(result, from, to, step, steps)

  (from * (steps - step) + to * step + steps / 2) / steps
}

pub fn parse_amount(digits: [u8]) -> Amount? { Amount.of(try digits.parse_digits(10)) }

// A color is written as C,M,Y,K.
pub Color is Shown {
  fn text(self) -> Text { "{@cyan},{@magenta},{@yellow},{@black}" }
}

pub fn parse_color(text: [u8]) -> Color? {
  [cyan, magenta, yellow, black] =
    text.split(',').map(part => parse_amount(part.trim())) else return none

  cmyk(try cyan, try magenta, try yellow, try black)
}

// Returns the largest difference in any one ink.
pub fn distance(a: Color, b: Color) -> Amount {
  spec gaps = [a.cyan - b.cyan, a.magenta - b.magenta, a.yellow - b.yellow, a.black - b.black]
  claim every gap in gaps { -result <= gap <= result }
  claim gaps.has(result) or gaps.has(-result)

  max(
    max((a.cyan - b.cyan).abs(), (a.magenta - b.magenta).abs()),
    max((a.yellow - b.yellow).abs(), (a.black - b.black).abs()),
  )
}
