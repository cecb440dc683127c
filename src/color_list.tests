// How the commands read a list of colors.
import server/scenarios { CommandResult, run_command, write_file }
import ./batches
import ./helpers { paper_of }
import ./inks { Color }
import ./models { listing }
import ./scenes {
  Layout, expect_whole_or_refused, heading, lone_cr, no_colors, refused, swatches, with_tool,
}

test "no color is lost, however the lines are laid out" (lines: List<(Color?, Layout)>)
    with scenarios {
  var written = "", whole = ""
  for (color, layout) in lines {
    written += layout.line(color.map(each => "{each}") else "")
    if color is some(each) { whole += "{each}\n" }
  }

  with_tool(() => {
    write_file("roomy", "paper a 400%\ntrade 0 0\ntrade 255 255\n")
    result = run_command("limit roomy --paper a", input: written)
    expect_whole_or_refused(result, lines.map(line => line.1), whole)
  })
}

test "no color is lost or repeated between batches" with scenarios {
  count = each(batches.full_size - 1, batches.full_size, batches.full_size + 1)
  with_tool(() => {
    write_file("dark", "255,255,255,255\n".repeat(count))
    expect run_command("changes printer --paper matte --colors dark").stdout.count("\n")
      == count + 1
  })
}

test "limit stops at a line that isn't a color" with scenarios {
  with_tool(() => {
    message = "standard input: line 3: expected C,M,Y,K, each from 0 to 255"
    expect run_command("limit printer --paper plain", input: "1,2,3,4\n\n1,2,3,256\n5,6,7,8\n")
      == CommandResult { ..refused(1, message), stdout: "1,2,3,4\n" }
  })
}

test "a bad line fails the run, even after a batch has been compared" with scenarios {
  good_lines = each(0, batches.full_size + 1)
  with_tool(() => {
    write_file("bad", "0,0,0,0\n".repeat(good_lines) + "1,2,3\n255,255,255,255\n")
    refusal = refused(1, "bad: line {good_lines + 1}: expected C,M,Y,K, each from 0 to 255")
    expect run_command("compare printer --colors bad") == refusal
    expect run_command("changes printer --paper matte --colors bad")
      == CommandResult { ..refusal, stdout: heading }
  })
}

test "changes prints its heading, even if the first color is bad" with scenarios {
  with_tool(() => {
    write_file("bad", "# swatches\n\n255,255,255,256\n255,255,255,255\n")
    refusal = refused(1, "bad: line 3: expected C,M,Y,K, each from 0 to 255")
    expect run_command("changes thin --paper matte --colors bad")
      == CommandResult { ..refusal, stdout: heading }
  })
}

test "a profile isn't taken for a list of colors" with scenarios {
  with_tool(() => {
    expect run_command("compare printer --colors printer")
      == refused(1, "printer: line 1: expected C,M,Y,K, each from 0 to 255")
  })
}

test "a comment doesn't swallow the colors after a lone CR" with scenarios {
  with_tool(() => {
    write_file("mac", "# swatches\r255,255,255,255\r200,200,200,200\r")
    refusal = refused(1, "mac: line 1: {lone_cr}")
    expect run_command("limit printer --paper matte --colors mac") == refusal
    expect run_command("compare printer --colors mac") == refusal
    expect run_command("changes printer --paper matte --colors mac")
      == CommandResult { ..refusal, stdout: heading }
  })
}

test "limit prints the colors before a comment that runs past a lone CR" with scenarios {
  input = "255,230,200,27\r\n# old swatches\r255,255,255,255\n0,0,0,255\n"
  with_tool(() => {
    refusal = refused(1, "standard input: line 2: {lone_cr}")
    expect run_command("limit thin --paper matte", input: input)
      == CommandResult { ..refusal, stdout: "205,180,150,77\n" }
  })
}

test "a byte-order mark may only begin a list, and not a later line or batch" with scenarios {
  good_lines = each(1, batches.full_size)
  command = each("limit", "compare")
  with_tool(() => {
    write_file("marked", "\u{feff}" + "1,2,3,4\n".repeat(good_lines) + "\u{feff}5,6,7,8\n")
    refusal = refused(1, "marked: line {good_lines + 1}: expected C,M,Y,K, each from 0 to 255")
    stdout = if command == "limit" { "1,2,3,4\n".repeat(good_lines) } else { "" }
    expect run_command("{command} printer --paper matte --colors marked")
      == CommandResult { ..refusal, stdout }
  })
}

test "whatever a list holds, it's accepted or has a mistake" (ending: List<u8>) with scenarios {
  with_tool(() => {
    write_file("odd", concat([swatches, ending]))
    result = run_command("limit printer --paper matte --colors odd")
    expect result.exit_code == if result.stderr.is_empty() { 0 } else { 1 }
  })
}

test "a list that can't be read isn't taken for one with no colors" with scenarios {
  with_tool(() => {
    refusal = refused(2, "\"x\": no such file or folder")
    expect run_command("compare printer --colors x") == refusal
    expect run_command("changes printer --paper matte --colors x")
      == CommandResult { ..refusal, stdout: heading }
  })
}

test "a list with no colors is refused by changes and compare, but not by limit" with scenarios {
  list = each("#FF0000\n\n#101010\n", "", "\u{feff}")
  with_tool(() => {
    write_file("web.txt", list)
    refusal = refused(1, "web.txt: {no_colors}")
    expect run_command("changes printer --paper matte --colors web.txt") == refusal
    expect run_command("compare printer --colors web.txt") == refusal
    expect run_command("limit printer --paper matte --colors web.txt") == CommandResult {}
  })
}

test "a comparison succeeds just when there's a color to compare" (lines: List<(Color?, Bool)>)
    with scenarios {
  written = lines.map(((color, has_comment)) => {
    Layout { has_comment, ending: :lf }.line(color.map(each => "{each}") else " ")
  })

  colors = lines.filter_map(line => line.0)
  with_tool(() => {
    write_file("list", written.join(""))
    listed = run_command("changes printer --paper matte --colors list")
    reported = run_command("compare printer --paper matte --colors list")
    if colors.is_empty() {
      expect listed == refused(1, "list: {no_colors}") and reported == listed
    } else {
      expect listed == listing(colors, paper_of(612), 255)
      expect reported.exit_code == 0 and reported.stdout.contains("sampled: {colors.size}\n")
    }
  })
}
