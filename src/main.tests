// The command line and its help. sampling.tests has the options that choose the samples.
import server/scenarios { run_command }
import ./scenes { plain_lines, with_tool }

test "limit needs a paper" with scenarios {
  with_tool(() => { expect run_command("limit printer").exit_code == 2 })
}

test "a ramp has to be two colors" with scenarios {
  with_tool(() => {
    expect run_command("compare printer --ramp 1,2,3,4").stderr.contains("must be two colors")
  })
}

test "no command takes an option twice, even with the same value" with scenarios {
  (command, option, first, other) = each(
    ("limit printer --colors swatches", "--paper", "matte", "plain"),
    ("limit printer --paper matte", "--colors", "swatches", "./swatches"),
    ("compare printer --step 255", "--paper", "matte", "plain"),
    ("compare printer", "--colors", "swatches", "./swatches"),
    ("compare printer", "--step", "255", "200"),
    ("changes printer --step 255", "--paper", "matte", "plain"),
    ("changes printer --paper matte", "--colors", "swatches", "./swatches"),
    ("changes printer --paper matte", "--step", "255", "200"),
  )
  again = option + each(" ", "=") + each(first, other)
  with_tool(() => {
    expect run_command("{command} {option} {first}").exit_code == 0

    result = run_command("{command} {option} {first} {again}")
    expect result.exit_code == 2 and result.stdout == ""
    expect result.stderr.contains("{option} was given twice")
  })
}

test "the help says once that `--pages -` is standard input" with scenarios {
  with_tool(() => {
    expect plain_lines(run_command("limit --help").stdout)
      .has("--pages FILE limit these CMYK pages in PAM format instead (- is standard input)")
  })
}

test "no help offers standard output, or says twice what `-` is" with scenarios {
  command = each("limit", "compare", "changes")
  request = each("{command} --help", "{command} -h", "help {command}")
  with_tool(() => {
    result = run_command(request)
    expect result.exit_code == 0 and result.stderr == "" and not result.stdout.contains("output")
    expect result.stdout.lines()
        .filter(line => line.contains("--pages"))
        .map(line => line.count("standard input"))
      == [1]
  })
}
