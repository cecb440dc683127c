// How the commands read a file of pages.
import server/scenarios { CommandResult, run_command, write_file }
import ./helpers { page }
import ./pam
import ./scenes { changes_job, limit_job, refused, steep_trades, with_job, with_tool }

// What a command that has printed nothing says of a bad page in job.pam.
fn bad_page(number: Int, problem: pam.Problem) -> CommandResult {
  refused(1, "job.pam: page {number}: {problem.message}")
}

test "a page can be 20000 pixels wide or high" with scenarios {
  (width, height) = each((20000, 1), (1, 20000))
  with_job(page(width, height, "ddd(".repeat(20000)), () => {
    expect run_command(limit_job)
      == CommandResult { stdout: page(width, height, "PPP<".repeat(20000)) }
  })
}

test "a header may have extra spaces, blank lines and any comment" with scenarios {
  (plain, varied) = each(
    ("WIDTH 1", "  WIDTH   001  "),
    ("DEPTH 4", "   \nDEPTH 4\n"),
    ("MAXVAL 255", "#ENDHDR\n#\n# WIDTH 2\r\tDEPTH 3\nMAXVAL 255"),
    ("ENDHDR", " ENDHDR "),
  )
  job = concat([page(1, 1, "ddd(").replace(plain, varied)])
    .replace("P7\n", ['P', '7', '\n', '#', 0xff, '\n'])
  with_job(job, () => {
    expect run_command(limit_job) == CommandResult { stdout: page(1, 1, "PPP<") }
  })
}

test "any other header is a bad page" with scenarios {
  mistakes: List<(Str, Str, pam.Problem)> = [
    ("P7", "P6", :no_start),
    ("P7", "P7 ", :no_start),
    ("P7", "P7\r", :no_start),
    ("P7", "\nP7", :no_start),
    ("P7", "# note\nP7", :no_start),
    ("P7", "\u{feff}P7", :no_start),
    ("P7", "P7\nP7", :unknown_line),
    ("WIDTH 1", "WIDTH 0", :bad_side),
    ("WIDTH 1", "WIDTH 20001", :bad_side),
    ("WIDTH 1", "WIDTH +1", :bad_side),
    ("WIDTH 1", "WIDTH 1\r", :bad_side),
    ("HEIGHT 1", "HEIGHT 20001", :bad_side),
    ("HEIGHT 1", "HEIGHT 18446744073709551617", :bad_side),
    ("WIDTH 1", "WIDTH", :unknown_line),
    ("WIDTH 1", "WIDTH\t1", :unknown_line),
    ("WIDTH 1", "width 1", :unknown_line),
    ("WIDTH 1", "WIDTH 1 # note", :unknown_line),
    ("WIDTH 1", " # note\nWIDTH 1", :unknown_line),
    ("DEPTH 4", "DEPTH 3", :unknown_line),
    ("MAXVAL 255", "MAXVAL 65535", :unknown_line),
    ("CMYK", "RGB_ALPHA", :unknown_line),
    ("CMYK", "CMYK ALPHA", :unknown_line),
    ("ENDHDR", "ENDHDR\r", :unknown_line),
    ("ENDHDR", "ENDHDR 1", :unknown_line),
  ]
  (right, wrong, problem) = mistakes[each(0..mistakes.size)]
  with_job(page(1, 1, "ddd(").replace(right, wrong), () => {
    expect run_command(limit_job) == bad_page(1, problem)
  })
}

test "a header has each of its lines once" with scenarios {
  line = each("WIDTH 1\n", "HEIGHT 1\n", "DEPTH 4\n", "MAXVAL 255\n", "TUPLTYPE CMYK\n")
  (times, problem) = each((0, pam.Problem.missing_line), (2, pam.Problem.repeated_line))
  with_job(page(1, 1, "ddd(").replace(line, line.repeat(times)), () => {
    expect run_command(limit_job) == bad_page(1, problem)
  })
}

test "whatever follows a page has to be another page" (ending: List<u8>) with scenarios {
  with_job(concat([page(1, 1, "ddd("), each("\n", "P7\n"), ending]), () => {
    result = run_command(limit_job)
    expect result.exit_code == 1 and result.stdout == page(1, 1, "PPP<")
    expect result.stderr.starts_with("inklimit: job.pam: page 2: ")
  })
}

test "limit writes the pages before one that's cut short, and none of that one" with scenarios {
  second = page(2, 2, "xn2FZZZZddd(\n# A")
  kept = each(1..second.size)
  with_job(page(2, 1, "ddd(\n# A") + second.first_bytes(kept), () => {
    refusal = bad_page(2, if kept < 3 { :no_start } else { :cut_short })
    expect run_command(limit_job) == CommandResult { ..refusal, stdout: page(2, 1, "PPP<\n# A") }
  })
}

test "changes and compare print nothing if any page is bad" with scenarios {
  good = page(1, 1, "ddd(") + page(1, 1, "xn2F")
  (third, problem) = each(
    (page(1, 1, "ZZZZ").replace("CMYK", "RGB_ALPHA"), pam.Problem.unknown_line),
    (page(1, 2, "ZZZZZZZ"), pam.Problem.cut_short),
    ("\n", pam.Problem.no_start),
  )
  with_job(good + third, () => {
    expect run_command(changes_job) == bad_page(3, problem)
    expect run_command("compare thin --pages job.pam") == bad_page(3, problem)
  })
}

test "an empty file of pages is like a list with no colors" with scenarios {
  with_job("", () => {
    expect run_command(limit_job) == CommandResult {}
    expect run_command(changes_job) == refused(1, "job.pam: there are no colors in it")

    write_file("steep", "paper glossy 300%\n{steep_trades}")
    expect run_command("compare steep --pages job.pam") == run_command(changes_job)
    expect run_command("compare steep --pages -")
      == refused(1, "standard input: there are no colors in it")
  })
}

test "a file of pages that can't be read isn't taken for a bad or an empty one" with scenarios {
  command = each("limit", "changes", "compare")
  with_tool(() => {
    expect run_command("{command} printer --paper matte --pages x")
      == refused(2, "\"x\": no such file or folder")
  })
}
