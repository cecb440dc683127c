// What the tool makes of a profile's file. profile.tests has the grammar of each line.
import server/scenarios { CommandResult, run_command, write_file }
import ./scenes {
  Layout, example_trades, expect_whole_or_refused, lone_cr, printer, refused, with_tool,
}

test "a mistake is reported with the profile's name, and with its line if it has one"
    with scenarios {
  with_tool(() => {
    write_file("short", "paper a 1\ntrade 0 0\n")
    expect run_command("limit short --paper a")
      == refused(1, "short: the trade table has to end at gray 255")
    forms = "`paper NAME LIMIT`, `paper NAME LIMIT black CEILING` or `trade GRAY BLACK`"
    expect run_command("limit swatches --paper a")
      == refused(1, "swatches: line 2: expected {forms}")
  })
}

test "the message for an unknown line gives the form with a ceiling" with scenarios {
  with_tool(() => {
    write_file("odd", "paper matte 240% ceiling 90%\n{example_trades}")
    result = run_command("limit odd --paper matte", input: "0,0,0,255\n")
    expect result.exit_code == 1 and result.stdout == ""
    expect result.stderr.contains("paper NAME LIMIT black CEILING")
  })
}

test "a wrong ceiling is reported with its line, whichever paper is chosen" with scenarios {
  message = "`black` takes one ceiling, a whole number from 0 to 255, or from 0% to 100%"
  with_tool(() => {
    write_file("high", "paper plain 200%\npaper matte 240% black 101%\n{example_trades}")
    expect run_command("limit high --paper plain", input: "0,0,0,0\n")
      == refused(1, "high: line 2: {message}")

    papers = "paper plain 200% black 100%\npaper glossy 300%\npaper matte 240% black\n"
    write_file("bare", papers + example_trades)
    expect run_command("compare bare") == refused(1, "bare: line 3: {message}")
  })
}

test "a profile that can't be read isn't taken for one with a mistake" with scenarios {
  with_tool(() => {
    expect run_command("limit x --paper plain") == refused(2, "\"x\": no such file or folder")
  })
}

test "a profile that isn't UTF-8 has a mistake, and didn't fail to be read" with scenarios {
  with_tool(() => {
    write_file("latin", concat([printer, "# 90 g/m", [u8(0xb2)], "\n"]))
    expect run_command("limit latin --paper matte") == refused(1, "latin: it isn't UTF-8 text")
  })
}

test "whatever a profile holds, it's accepted or has a mistake" (ending: List<u8>) with scenarios {
  with_tool(() => {
    write_file("odd", concat([printer, ending]))
    result = run_command("limit odd --paper matte")
    expect result.exit_code == if result.stderr.is_empty() { 0 } else { 1 }
  })
}

test "a paper's weight isn't taken for its limit" with scenarios {
  message = "a `#` starts a comment only at the start of a line, or after a space or a tab"
  with_tool(() => {
    write_file("cover", "paper plain 200%\npaper cover 80# 240% black 90%\n{example_trades}")
    expect run_command("limit cover --paper cover", input: "0,0,0,255\n")
      == refused(1, "cover: line 2: {message}")
  })
}

test "a profile's comment stands apart, but a list's may touch its color" with scenarios {
  written = "\u{feff}#weights are in 80# form\npaper cover 240% black 90% #80# cover\n"
    + "paper plain 200%\t#20#\n{example_trades}## the end\n"
  with_tool(() => {
    write_file("cover", written.replace("\n", "\r\n"))
    expect run_command("limit cover --paper cover", input: "0,0,0,255#text\n255,239,238,132")
      == CommandResult { stdout: "0,0,0,255\n138,122,121,229\n" }
  })
}

test "a comment doesn't swallow a profile's row after a lone CR" with scenarios {
  with_tool(() => {
    write_file("mixed", "paper a 600\ntrade 0 0\n# keep light grays\rtrade 200 0\ntrade 255 255\n")
    expect run_command("limit mixed --paper a", input: "200,200,200,100\n")
      == refused(1, "mixed: line 3: {lone_cr}")
  })
}

test "no paper or row is lost, however the lines are laid out" (layouts: [Layout; 6])
    with scenarios {
  lines = ["paper a 600", "", "paper b 500", "trade 0 0", "trade 200 0", "trade 255 255"]
  varied = List.filled_by(6, at => {
    gap = if layouts[at].has_comment and lines[at] != "" { " " } else { "" }
    layouts[at].line(lines[at] + gap)
  })

  with_tool(() => {
    write_file("plain", lines.join("\n") + "\n")
    write_file("varied", varied.join(""))
    whole = run_command("compare plain --step 200").stdout
    expect_whole_or_refused(run_command("compare varied --step 200"), layouts, whole)
  })
}

const cut_short = "the file may be cut short. If it isn't, end this line with LF or CR LF"

test "a profile that's cut short doesn't pass for a whole one" with scenarios {
  with_tool(() => {
    write_file("row", "paper matte 240%\ntrade 0 0\ntrade 60 0\ntrade 160 60\ntrade 255 15")
    expect run_command("limit row --paper matte", input: "255,255,255,0\n")
      == refused(1, "row: line 5: {cut_short}")

    write_file("comment", "{example_trades}paper matte 240%\n# the glossy pap")
    expect run_command("changes comment --paper matte --step 255")
      == refused(1, "comment: line 6: {cut_short}")
  })
}

test "a profile is refused wherever a line is cut, even inside a character" with scenarios {
  lines = ["# 90 g/m²", "trade 0 0", "", "trade 255 150", "paper été 240% black 90% # 80#", " "]
  whole = concat([each("", "\u{feff}"), lines.join("\n") + "\n"]).replace("\n", each("\n", "\r\n"))
  with_tool(() => {
    for size in 1..whole.size {
      kept = whole[..size]
      if kept.ends_with("\n") or kept == "\u{feff}" { continue }

      write_file("cut", kept)
      number = kept.count(byte => byte == '\n') + 1
      expect run_command("limit cut --paper été") == refused(1, "cut: line {number}: {cut_short}")
    }
  })
}

test "no command takes a paper that the profile lacks, even if its name is alike" with scenarios {
  command = each("limit", "compare", "changes")
  name = each("silk", "Matte", "mat", "mattes")
  with_tool(() => {
    expect run_command("{command} printer --paper {name}")
      == refused(2, "there's no paper named {name}, only \"plain, matte\"")
  })
}
