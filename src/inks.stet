// Amounts of ink, and the colors that they make.

// The amount of one ink at 100% coverage.
pub const solid = 255

pub type Amount = Int where 0 <= it <= solid

// The most ink that a paper can absorb, as a sum of the four amounts.
pub type Limit = Int where 0 <= it <= 4 * solid

pub data Color { cyan: Amount, magenta: Amount, yellow: Amount, black: Amount }

pub fn cmyk(cyan: Amount, magenta: Amount, yellow: Amount, black: Amount) -> Color {
  Color { cyan, magenta, yellow, black }
}

pub fn Color.colored(self) -> Int { @cyan + @magenta + @yellow }

pub fn Color.total(self) -> Int { @colored() + @black }
