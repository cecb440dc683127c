// Slow, plain versions of what the commands work out, for the tests of more than one subject.
import server/scenarios { CommandResult }
import ./helpers { old_model, table_of }
import ./inks { Amount, Color, cmyk }
import ./limiter
import ./profile { Paper }
import ./scenes { heading }

pub fn grid_of(levels: [Amount]) -> List<Color> {
  var colors = List<Color>()
  for cyan in levels {
    for magenta in levels {
      for yellow in levels {
        for black in levels { colors.push(cmyk(cyan, magenta, yellow, black)) }
      }
    }
  }

  colors
}

// A profile in which this paper is `a`, and whose table rises in a straight line to `traded`.
pub fn profile_for(paper: Paper, traded: Amount) -> Text {
  ceiling = paper.ceiling.map(amount => " black {amount}") else ""
  "paper other 7 black 3\npaper a {paper.limit}{ceiling}\ntrade 0 0\ntrade 255 {traded}\n"
}

// What `changes` should print, for a table that rises in a straight line to `traded`.
pub fn listing(colors: [Color], paper: Paper, traded: Amount) -> CommandResult {
  trades = table_of([(0, 0), (255, traded)])
  var stdout: Text = heading
  for color in colors {
    by_old = old_model(color, paper.limit)
    by_new = limiter.limit_color(color, paper, trades)
    if by_old != by_new {
      stdout.add("{color}\t{by_old}\t{by_new}\t{inks.distance(by_old, by_new)}\n")
    }
  }

  CommandResult { stdout }
}
