import server/scenarios { CommandResult, run_command, start_command, write_file }
import ../helpers { Picture, Sketch, list_of, page, pam_of, pixels_of }
import ../inks
import ../models { profile_for }
import ../profile { Paper }
import ../scenes { example_trades, limit_job, swatches, with_job, with_tool }

test "limit reads a file or standard input, for the chosen paper" with scenarios {
  with_tool(() => {
    expect run_command("limit printer --paper matte --colors swatches")
      == CommandResult { stdout: "0,0,0,255\n205,180,150,77\n119,119,119,255\n" }
    expect run_command("limit printer --paper plain", input: swatches)
      == CommandResult { stdout: "0,0,0,255\n154,129,99,128\n85,85,85,255\n" }
    expect run_command("limit printer --paper plain") == CommandResult {}
  })
}

test "limit cuts black on a paper that can't take one solid ink" with scenarios {
  input = "0,0,0,255\n90,0,10,255\n0,0,0,200\n255,255,0,1\n255,255,255,0\n201,0,0,0\n"
  stdout = "0,0,0,200\n0,0,0,200\n0,0,0,200\n99,99,0,1\n16,16,16,150\n200,0,0,0\n"
  with_tool(() => {
    write_file("tissue", "paper tissue 200\n{example_trades}")
    expect run_command("limit tissue --paper tissue", input: input) == CommandResult { stdout }
  })
}

test "a reader of colors that goes away ends the tool with 141" with scenarios {
  with_tool(() => {
    process = start_command("limit printer --paper plain --colors swatches")
    process.close_output()
    expect process.wait_for_exit(1m) == 141
  })
}

test "limit writes each page with a plain header, from a file or standard input" with scenarios {
  header =
    "P7\n# from the driver\nTUPLTYPE CMYK\n\n  HEIGHT  2 \nMAXVAL 255\nWIDTH 2\nDEPTH 4\nENDHDR\n"
  job = header + "\n# Addd(xn2F\u{0}\u{0}\u{0}\u{7f}" + page(3, 1, "ZZZZ\n# Addd(")
  stdout = page(2, 2, "\n# APPP<cZ)F\u{0}\u{0}\u{0}\u{7f}") + page(3, 1, "@@@l\n# APPP<")
  with_job(job, () => {
    expect run_command(limit_job) == CommandResult { stdout }
    expect run_command("limit thin --paper thin --pages -", input: job) == CommandResult { stdout }
  })
}

// For a command that succeeds, and whose output needn't be text.
fn printed_bytes(command: Str) -> List<u8> {
  process = start_command(command)
  expect process.wait_for_exit(1m) == 0
  process.stdout_bytes()
}

test "each pixel gets what its color gets in a list" (sketches: List<Sketch>, paper: Paper)
    with scenarios {
  pictures = sketches.map(sketch => sketch.picture())
  with_job(pam_of(pictures), () => {
    write_file("any", profile_for(paper, 200))
    list = list_of(pixels_of(pictures))
    output = run_command("limit any --paper a", input: list).stdout
    var listed = output.lines().filter_map(line => inks.parse_color(line)).reversed()
    expected = pictures.map(picture => Picture {
      width: picture.width,
      colors: picture.colors.map(_ => listed.pop() else panic("a color is missing")),
    })

    expect printed_bytes("limit any --paper a --pages job.pam") == pam_of(expected)
  })
}

test "limit passes each page on before the next one has come" with scenarios {
  with_tool(() => {
    process = start_command("limit thin --paper thin --pages -")
    process.type_text(page(1, 1, "ddd("))
    expect process.wait_for_exit(1s) is none and process.stdout() == page(1, 1, "PPP<")

    process.type_text(page(2, 1, "ddd("))
    process.close_input()
    expect process.wait_for_exit(1s) == 1 and process.stdout() == page(1, 1, "PPP<")
    expect process.stderr() == "inklimit: standard input: page 2: it's cut short\n"
  })
}

test "a reader of pages that goes away ends the tool with 141" with scenarios {
  with_job(page(1, 1, "ddd("), () => {
    process = start_command(limit_job)
    process.close_output()
    expect process.wait_for_exit(1m) == 141 and process.stderr() == ""
  })
}
