// What `compare` says of a trade table that can draw bands.
import server/scenarios { CommandResult, run_command, write_file }
import ./helpers { page }
import ./inks { Amount }
import ./scenes { black_ramp, heading, no_colors, refused, steep_trades, with_job, with_tool }

fn warning(from: Amount, to: Amount) -> Text {
  "Warning: the trade table is steep from gray {from} to {to}, "
    + "so gradients may have bands that this report doesn't show."
}

test "compare warns of a steep table, and then reports as usual" with scenarios {
  expected = """
    Warning: the trade table is steep from gray 99 to 100, so gradients may have bands that this report doesn't show.

    == glossy, limit 765 ==
    Largest jump in one ink        old  at              new  at
    255,255,0,222:255,255,255,222   10  255,255,36,222   33  255,255,100,222
    0,0,0,0:0,0,0,255                1  -                 1  -

    Colors sampled: 1
    Over the limit: 1
    Printed differently: 1
    Largest difference in one ink: 65, at 255,255,255,255 (old 190,190,190,190, new 170,170,170,255)

    Ink      unlimited  old  new  saved vs unlimited  saved vs old
    colored        765  570  510         255 (33.3%)    60 (10.5%)
    black          255  190  255            0 (0.0%)  -65 (-34.2%)
    all          1,020  760  765         255 (25.0%)    -5 (-0.7%)

    """
  with_tool(() => {
    write_file("steep", "paper glossy 300%\n{steep_trades}")
    write_file("dark", "255,255,255,255\n")
    ramps = "--ramp 255,255,0,222:255,255,255,222 {black_ramp}"
    expect run_command("compare steep {ramps} --colors dark") == CommandResult { stdout: expected }
  })
}

test "the warnings come once, whichever papers, ramps and samples are chosen" with scenarios {
  papers = each("", " --paper glossy")
  ramps = each("", " {black_ramp}")
  colors = each("--step 255", "--colors swatches")
  rows = "trade 0 0\ntrade 100 100\ntrade 150 49\ntrade 200 100\ntrade 255 155\n"
  with_tool(() => {
    write_file("zigzag", "paper matte 240%\npaper glossy 300%\n{rows}")
    result = run_command("compare zigzag {colors}{papers}{ramps}")
    expect result.exit_code == 0 and result.stderr == "" and result.stdout.count("Warning") == 2
    expect result.stdout.starts_with("{warning(100, 150)}\n{warning(150, 200)}\n\n== ")
  })
}

test "compare warns of just the steep pairs in any table" (drawn: List<(Amount, Amount)>)
    with scenarios {
  var written = "paper a 600\ntrade 0 0\n", expected = "", last_gray: Amount = 0, last_black = 0
  for (gray, most) in drawn.sorted() + [(255, 128)] {
    if gray == last_gray { continue }

    black = min(most, gray)
    written += "trade {gray} {black}\n"
    run = gray - last_gray
    if black > last_black + run or black < last_black - run {
      expected += "{warning(last_gray, gray)}\n"
    }

    last_gray = gray
    last_black = black
  }

  if expected != "" { expected += "\n" }
  with_tool(() => {
    write_file("any", written)
    result = run_command("compare any --step 255 --ramp 0,0,0,0:0,0,0,1")
    expect result.exit_code == 0 and result.stdout.cut_text("== a, limit 600 ==").0 == expected
  })
}

test "limit, changes and a compare that fails give no warning" with scenarios {
  with_tool(() => {
    write_file("steep", "paper glossy 300%\n{steep_trades}")
    write_file("light", "0,0,0,255\n")
    write_file("empty", "")
    expect run_command("limit steep --paper glossy --colors light")
      == CommandResult { stdout: "0,0,0,255\n" }
    expect run_command("changes steep --paper glossy --colors light")
      == CommandResult { stdout: heading }
    expect run_command("compare steep --colors empty") == refused(1, "empty: {no_colors}")
    expect run_command("compare steep --paper silk")
      == refused(2, "there's no paper named silk, only glossy")
  })
}

test "compare gives no warning if a page is cut short" with scenarios {
  with_tool(() => {
    write_file("steep", "paper thin 300\n{steep_trades}")
    expect run_command("compare steep --pages -", input: page(1, 1, "ddd(") + page(2, 1, "ZZZZXXX"))
      == refused(1, "standard input: page 2: it's cut short")
  })
}

test "compare shows a band that the table makes the new limiter draw" with scenarios {
  with_tool(() => {
    write_file("cliff", "paper a 450\ntrade 0 0\ntrade 199 0\ntrade 200 40\ntrade 255 40\n")
    ramps = "--ramp 190,190,190,0:210,210,210,0 --ramp 0,0,0,0:9,9,9,9"
    expect run_command("compare cliff {ramps} --step 255").stdout.lines()[..7] == [
      warning(199, 200),
      "",
      "== a, limit 450 ==",
      "Largest jump in one ink      old  at             new  at",
      "190,190,190,0:210,210,210,0    8  192,192,192,0   40  200,200,200,0",
      "0,0,0,0:9,9,9,9                1  -                1  -",
      "",
    ]
  })
}

test "compare finds the band that a steep table draws on a page" with scenarios {
  expected = """
    Warning: the trade table is steep from gray 99 to 100, so gradients may have bands that this report doesn't show.

    == thin, limit 300 ==
    Largest jump in one ink  old  at             new  at
    white to pure black        1  -                1  -
    white to mixed black       8  107,107,107,0    2  101,101,101,0
    white to all four          6  80,80,80,80     51  100,100,100,100
    pure black to all four    22  22,22,22,255     1  -
    red to all four            9  1,255,255,1    101  100,255,255,100
    green to all four          9  255,1,255,1    101  255,100,255,100
    blue to all four           9  255,255,1,1    101  255,255,100,100
    page 1                     1  -               30  1:2,0

    Colors sampled: 4
    Over the limit: 4
    Printed differently: 4
    Largest difference in one ink: 36, at 120,120,101,20 (old 93,93,78,15, new 89,89,70,51)

    Ink      unlimited    old    new  saved vs unlimited   saved vs old
    colored      1,358  1,053  1,057         301 (22.2%)     -4 (-0.4%)
    black           80     60    141        -61 (-76.3%)  -81 (-135.0%)
    all          1,438  1,113  1,198         240 (16.7%)    -85 (-7.6%)

    """
  with_job(page(4, 1, "xxb\u{14}xxc\u{14}xxd\u{14}xxe\u{14}"), () => {
    write_file("steep", "paper thin 300\n{steep_trades}")
    expect run_command("compare steep --pages job.pam") == CommandResult { stdout: expected }
  })
}
