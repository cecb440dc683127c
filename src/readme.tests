// What README.md and examples/ show is what the tool does.
import server/scenarios { CommandResult, run_command, write_file }
import ./scenes { with_tool }

const example: [u8] = embed "../examples/inkjet.profile"
const example_report: [u8] = embed "../examples/inkjet.report"
const readme: [u8] = embed "../README.md"

test "the example profile gives the example report" with scenarios {
  with_tool(() => {
    write_file("inkjet", example)
    expect run_command("compare inkjet") == CommandResult { stdout: example_report.utf8_lossy() }
  })
}

// Returns the largest jump in one column of the report, counting from the end of a row.
fn largest_in(rows: [List<Str>], from_end: Int) -> Int {
  rows.filter_map(row => row[row.size - from_end].to_int()).max() else panic("there are no jumps")
}

test "README.md's figures are those in the example report" {
  report_text = example_report.utf8_lossy()
  (_, some(matte)) = report_text.cut_text("== matte,") else panic("there's no matte paper")
  rows = matte.lines().map(line => line.words().list())
  jumps = "from {largest_in(rows[2..9], 4)} to {largest_in(rows[2..9], 2)}"
  colored_saving = rows[16][7].trim_prefix("(").trim_suffix(")")
  total_rise = rows[18][7].trim_prefix("(-").trim_suffix(")")
  expect readme.contains("the largest jump falls {jumps}, and colored ink by {colored_saving}.")
  expect readme.contains("Total ink rises by {total_rise},")
}

test "README.md's example of limit is what the tool prints" with scenarios {
  with_tool(() => {
    write_file("inkjet", example)
    printed = run_command("limit inkjet --paper matte", input: "0,0,0,255\n255,230,200,27\n").stdout
    command = `printf '0,0,0,255\n255,230,200,27\n' | out/inklimit limit examples/inkjet.profile --paper matte`
    expect readme.contains(
      "{command}\n" + printed.lines().map(line => "    {line}\n").join("") + "\n"
    )
  })
}

test "the message for an unknown line gives every form that README.md does" with scenarios {
  (_, some(from_heading)) =
    readme.utf8_lossy().cut_text("## The profile\n") else panic("no section")
  section = from_heading.cut_text("\n## ").0
  forms = section.lines().filter_map(line => line.strip_prefix("- `")).map(item => item.cut('`').0)
  with_tool(() => {
    write_file("odd", "ink\n")
    message = run_command("compare odd").stderr
    expect message.count("`") == 2 * forms.size
    for form in forms { expect message.contains("`{form}`") }
  })
}
