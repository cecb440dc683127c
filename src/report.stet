// Words the results of a comparison.
import unicode
import ./profile { Paper }
import ./ramps { Jump, Jumps }

pub fn heading(paper: Paper) -> Text { "== {paper.name}, limit {paper.limit} ==\n" }

// Every ramp moves by 1 at each step, so only a larger jump has a place that's worth naming.
fn place(jump: Jump) -> Text {
  if jump.size > 1 { "{jump.at}" } else { "-" }
}

pub fn jump_table(ramps: [(Text, Jumps)]) -> Text {
  var rows: List<List<Text>> = [["Largest jump in one ink", "old", "at", "new", "at"]]
  for (name, Jumps { by_old, by_new }) in ramps {
    rows.push([name, "{by_old.size}", place(by_old), "{by_new.size}", place(by_new)])
  }

  unicode.format_table(rows, [:left, :right, :left, :right, :left])
}
