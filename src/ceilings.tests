// What a paper's ceiling for black does in each command.
import server/scenarios { CommandResult, run_command, write_file }
import ./helpers { Sketch, list_of, old_model, page, pam_of, paper_of, pixels_of, table_of }
import ./inks { Color }
import ./limiter
import ./models { grid_of, listing, profile_for }
import ./profile { Paper }
import ./scenes {
  black_ramp, example_trades, heading, pages_heading, plain_lines, with_job, with_tool,
}

const ceilings =
  "paper plain 200% black 0  # no black is added\npaper matte 240% black 90%\npaper glossy 300%\n"
    + example_trades

test "limit holds black to the chosen paper's ceiling, if it has one" with scenarios {
  (paper, input, stdout) = each(
    ("matte", "255,239,238,132", "138,122,121,229"),
    ("matte", "255,230,200,27", "205,180,150,77"),
    ("matte", "255,255,255,229", "127,127,127,229"),
    ("matte", "255,255,255,97", "130,130,130,222"),
    ("matte", "255,255,255,0", "178,178,178,77"),
    ("matte", "255,255,100,220", "164,164,54,229"),
    ("matte", "40,30,30,200", "40,30,30,200"),
    ("glossy", "255,255,255,255", "170,170,170,255"),
    ("glossy", "255,239,238,132", "205,189,188,182"),
    ("glossy", "0,0,0,255", "0,0,0,255"),
  )
  with_tool(() => {
    write_file("ceilings", ceilings)
    expect run_command("limit ceilings --paper {paper}", input: "{input}\n")
      == CommandResult { stdout: "{stdout}\n" }
  })
}

test "changes adds no black under a ceiling of 0" with scenarios {
  with_tool(() => {
    write_file("ceilings", ceilings)
    write_file("list", "255,255,255,0\n255,255,80,0\n171,170,170,0\n170,170,170,0\n")
    expect run_command("changes ceilings --paper plain --colors list") == CommandResult {
      stdout: heading
        + "255,255,255,0\t169,169,169,0\t170,170,170,0\t1\n"
        + "255,255,80,0\t214,214,67,0\t224,224,62,0\t10\n",
    }
  })
}

test "a ceiling applies to pages" with scenarios {
  job = page(2, 2, "WWWWXXXXddd\n\u{7f}\u{7f}\u{7f}_") + page(2, 1, "XXXX\u{0}\u{0}\u{0}@")
  with_job(job, () => {
    write_file("ceiling", "paper thin 300 black 95\n{example_trades}")
    expect run_command("limit ceiling --paper thin --pages -", input: job) == CommandResult {
      stdout: page(2, 2, "DDD_DDD____\u{f}DDD_") + page(2, 1, "DDD_\u{0}\u{0}\u{0}@"),
    }

    expect run_command("changes ceiling --paper thin --pages job.pam") == CommandResult {
      stdout: pages_heading
        + "88,88,88,88\t68,68,68,68\t68,68,68,95\t27\t2\t1:1,0\n"
        + "87,87,87,87\t74,74,74,74\t68,68,68,95\t21\t1\t1:0,0\n"
        + "100,100,100,10\t93,93,93,9\t95,95,95,15\t6\t1\t1:0,1\n"
        + "127,127,127,95\t79,79,79,59\t68,68,68,95\t36\t1\t1:1,1\n",
    }
  })
}

test "a ceiling applies to the grid and to ramps" with scenarios {
  paper = paper_of(510, 40)
  colors = grid_of([0, 100, 200, 255])
  with_tool(() => {
    write_file("any", profile_for(paper, 255))
    expect run_command("changes any --paper a --step 100") == listing(colors, paper, 255)

    write_file("grid", list_of(colors))
    expect run_command("compare any --step 100") == run_command("compare any --colors grid")

    // With no ceiling, this cliff in the table makes black jump by 40.
    write_file(
      "cliff",
      "paper a 450 black 25\ntrade 0 0\ntrade 199 0\ntrade 200 40\ntrade 255 40\n",
    )
    printed = run_command("compare cliff --ramp 190,190,190,0:210,210,210,0 --step 255").stdout
    expect plain_lines(printed)[4] == "190,190,190,0:210,210,210,0 8 192,192,192,0 25 200,200,200,0"
  })
}

test "compare gives a paper's ceiling in its heading, even 255" with scenarios {
  expected = """
    == matte, limit 612, black 229 ==
    Largest jump in one ink    old  at               new  at
    0,0,0,200:255,255,255,200    9  138,138,138,200    2  139,139,139,200

    Colors sampled: 3
    Over the limit: 2
    Of those, left above the black ceiling: 0 (old 0)
    Printed differently: 2
    Largest difference in one ink: 139, at 255,239,238,132 (old 174,163,162,90, new 138,122,121,229)

    Ink      unlimited    old    new  saved vs unlimited   saved vs old
    colored      1,557  1,030    822         735 (47.2%)    208 (20.2%)
    black          372    253    498       -126 (-33.9%)  -245 (-96.8%)
    all          1,929  1,283  1,320         609 (31.6%)    -37 (-2.9%)

    == satin, limit 612, black 255 ==
    Largest jump in one ink    old  at               new  at
    0,0,0,200:255,255,255,200    9  138,138,138,200    2  139,139,139,200

    Colors sampled: 3
    Over the limit: 2
    Of those, left above the black ceiling: 0 (old 0)
    Printed differently: 2
    Largest difference in one ink: 165, at 255,239,238,132 (old 174,163,162,90, new 130,114,113,255)

    Ink      unlimited    old    new  saved vs unlimited    saved vs old
    colored      1,557  1,030    774         783 (50.3%)     256 (24.9%)
    black          372    253    550       -178 (-47.8%)  -297 (-117.4%)
    all          1,929  1,283  1,324         605 (31.4%)     -41 (-3.2%)

    == glossy, limit 765 ==
    Largest jump in one ink    old  at               new  at
    0,0,0,200:255,255,255,200    8  190,190,190,200    2  190,190,190,200

    Colors sampled: 3
    Over the limit: 2
    Printed differently: 2
    Largest difference in one ink: 102, at 255,255,255,200 (old 196,196,196,153, new 170,170,170,255)

    Ink      unlimited    old    new  saved vs unlimited   saved vs old
    colored      1,557  1,270  1,152         405 (26.0%)     118 (9.3%)
    black          372    305    477       -105 (-28.2%)  -172 (-56.4%)
    all          1,929  1,575  1,629         300 (15.6%)    -54 (-3.4%)

    """
  papers = "paper matte 240% black 90%\npaper satin 240% black 255\npaper glossy 300%\n"
  with_tool(() => {
    write_file("three", papers + example_trades)
    write_file("list", "255,239,238,132\n255,255,255,200\n10,20,30,40\n")
    expect run_command("compare three --ramp 0,0,0,200:255,255,255,200 --colors list")
      == CommandResult { stdout: expected }
  })
}

test "compare counts black that's left above the ceiling, for a paper that has one" with scenarios {
  expected = """
    == matte, limit 612, black 229 ==
    Largest jump in one ink  old  at  new  at
    0,0,0,0:0,0,0,255          1  -     1  -

    Colors sampled: 8
    Over the limit: 6
    Of those, left above the black ceiling: 4 (old 1)
    Printed differently: 6
    Largest difference in one ink: 139, at 255,239,238,132 (old 174,163,162,90, new 138,122,121,229)

    Ink      unlimited    old    new  saved vs unlimited   saved vs old
    colored      4,272  2,985  2,568       1,704 (39.9%)    417 (14.0%)
    black        1,866  1,467  1,963         -97 (-5.2%)  -496 (-33.8%)
    all          6,138  4,452  4,531       1,607 (26.2%)    -79 (-1.8%)

    == glossy, limit 765 ==
    Largest jump in one ink  old  at  new  at
    0,0,0,0:0,0,0,255          1  -     1  -

    Colors sampled: 8
    Over the limit: 4
    Printed differently: 4
    Largest difference in one ink: 85, at 255,255,255,229 (old 190,190,190,170, new 170,170,170,255)

    Ink      unlimited    old    new  saved vs unlimited   saved vs old
    colored      4,272  3,577  3,357         915 (21.4%)     220 (6.2%)
    black        1,866  1,657  1,942         -76 (-4.1%)  -285 (-17.2%)
    all          6,138  5,234  5,299         839 (13.7%)    -65 (-1.2%)

    """
  list = "255,255,255,255\n120,119,119,255\n119,119,119,255\n0,0,0,255\n"
    + "255,255,255,229\n191,173,166,230\n255,239,238,132\n255,255,255,255\n"
  with_tool(() => {
    write_file("two", "paper matte 240% black 90%\npaper glossy 300%\n{example_trades}")
    write_file("list", list)
    expect run_command("compare two {black_ramp} --colors list")
      == CommandResult { stdout: expected }
  })
}

test "compare counts black that's left above the ceiling on the default grid" with scenarios {
  expected = """
    == matte, limit 612, black 229 ==
    Largest jump in one ink  old  at  new  at
    0,0,0,0:0,0,0,255          1  -     1  -

    Colors sampled: 104,976
    Over the limit: 28,605
    Of those, left above the black ceiling: 6,559 (old 968)
    Printed differently: 28,605
    Largest difference in one ink: 158, at 255,255,255,105 (old 174,174,174,71, new 127,127,127,229)

    Ink       unlimited         old         new  saved vs unlimited        saved vs old
    colored  40,153,320  37,867,209  37,122,948    3,030,372 (7.5%)      744,261 (2.0%)
    black    13,384,440  12,622,403  13,847,700    -463,260 (-3.5%)  -1,225,297 (-9.7%)
    all      53,537,760  50,489,612  50,970,648    2,567,112 (4.8%)    -481,036 (-1.0%)

    """
  with_tool(() => {
    write_file("matte", "paper matte 240% black 90%\n{example_trades}")
    expect run_command("compare matte {black_ramp}") == CommandResult { stdout: expected }
  })
}

test "compare counts each pixel whose black is left above the ceiling" with scenarios {
  expected = """
    == thin, limit 300, black 95 ==
    Largest jump in one ink  old  at  new  at
    0,0,0,0:0,0,0,255          1  -     1  -
    page 1                     0  -     0  -
    page 2                     1  -     1  -

    Colors sampled: 7
    Over the limit: 6
    Of those, left above the black ceiling: 4 (old 1)
    Printed differently: 6
    Largest difference in one ink: 53, at 127,127,127,127 (old 74,74,74,74, new 57,57,57,127)

    Ink      unlimited    old    new  saved vs unlimited   saved vs old
    colored      1,965  1,308  1,128         837 (42.6%)    180 (13.8%)
    black          784    585    792          -8 (-1.0%)  -207 (-35.4%)
    all          2,749  1,893  1,920         829 (30.2%)    -27 (-1.4%)

    """
  full = "\u{7f}"
  job = page(2, 2, "{full.repeat(4)}<<<}\u{0}\u{0}\u{0}{full.repeat(5)}")
    + page(3, 1, "WWWW{full.repeat(3)}_{full.repeat(3)}`")
  with_tool(() => {
    write_file("ceiling", "paper thin 300 black 95\n{example_trades}")
    expect run_command("compare ceiling {black_ramp} --pages -", input: job)
      == CommandResult { stdout: expected }
  })
}

// The lines from "Over the limit" up to "Printed differently", for `profile_for(paper, 200)`.
fn over_limit_lines(colors: [Color], paper: Paper) -> Text {
  trades = table_of([(0, 0), (255, 200)])
  over = colors.filter(each => each.cyan + each.magenta + each.yellow + each.black > paper.limit)
  first = "\nOver the limit: {over.size}\n"
  ceiling = paper.ceiling else return first
  by_new = over.count(color => limiter.limit_color(color, paper, trades).black > ceiling)
  by_old = over.count(color => old_model(color, paper.limit).black > ceiling)
  "{first}Of those, left above the black ceiling: {by_new} (old {by_old})\n"
}

test "no black above a ceiling goes uncounted" (sketches: [Sketch; 3], drawn: Paper)
    with scenarios {
  pictures = sketches.map(sketch => sketch.picture())
  pixels = pixels_of(pictures)

  // The last two ceilings are ones that a result lands on.
  ceiling =
    each(drawn.ceiling, some(pixels[0].black), some(old_model(pixels[0], drawn.limit).black))
  paper = Paper { ..drawn, ceiling }
  with_job(pam_of(pictures), () => {
    write_file("any", profile_for(paper, 200))
    write_file("list", list_of(pixels))
    for (options, colors) in [
      ("--colors list", pixels),
      ("--pages job.pam", pixels),
      ("--step 200", grid_of([0, 200, 255])),
    ] {
      printed = run_command("compare any --ramp 0,0,0,0:0,0,0,1 {options}").stdout
      (_, some(own)) = printed.cut_text("== a, ") else panic("the paper has no report")
      expect own.contains("{over_limit_lines(colors, paper)}Printed differently: ")
    }
  })
}
