import server/scenarios { CommandResult, run_command, write_file }
import ../helpers { Picture, Sketch, list_of, old_model, page, pam_of, pixels_of, table_of }
import ../inks { Color }
import ../limiter
import ../models { profile_for }
import ../profile { Paper }
import ../ramps
import ../scenes { black_ramp, plain_lines, steep_trades, with_job, with_tool }

const banded_ramp = "--ramp 125,128,128,255:131,128,128,255"

test "compare reports on the user's own ramp and colors" with scenarios {
  expected = """
    == matte, limit 612 ==
    Largest jump in one ink          old  at               new  at
    125,128,128,255:131,128,128,255   12  129,128,128,255    1  -

    Colors sampled: 3
    Over the limit: 2
    Printed differently: 2
    Largest difference in one ink: 55, at 255,230,200,27 (old 212,191,166,22, new 205,180,150,77)

    Ink      unlimited    old    new  saved vs unlimited  saved vs old
    colored      1,069    935    892         177 (16.6%)     43 (4.6%)
    black          537    521    587         -50 (-9.3%)  -66 (-12.7%)
    all          1,606  1,456  1,479          127 (7.9%)   -23 (-1.6%)

    """
  with_tool(() => {
    expect run_command("compare printer --paper matte {banded_ramp} --colors swatches")
      == CommandResult { stdout: expected }
  })
}

test "compare covers every paper and the standard ramps by default" with scenarios {
  with_tool(() => {
    output = run_command("compare printer").stdout
    expect output.lines().filter(line => line.starts_with("=="))
      == ["== plain, limit 510 ==", "== matte, limit 612 =="]
    for each in ramps.standard { expect output.count(each.name) == 2 }
    expect output.count("Colors sampled: 104,976\n") == 2
  })
}

test "each paper gets the report that it would get alone" with scenarios {
  with_tool(() => {
    alone = ["plain", "matte"].map(name => run_command("compare printer --step 99 --paper {name}"))
    expect run_command("compare printer --step 99").stdout
      == alone.map(result => result.stdout).join("\n")
  })
}

test "compare copes with no ink at all" with scenarios {
  with_tool(() => {
    write_file("white", "0,0,0,0\n")
    output = run_command("compare printer --paper matte --colors white").stdout
    expect output.contains("Printed differently: 0\n\n") and not output.contains("%")
  })
}

test "compare rounds an exact half of a percentage away from zero" with scenarios {
  with_tool(() => {
    write_file("steep", "paper thin 300\n{steep_trades}")
    write_file("list", "120,120,98,20\n120,120,99,20\n120,120,100,20\n120,120,101,20\n")
    expect run_command("compare steep --colors list").stdout.contains(" -61 (-76.3%) ")
  })
}

test "compare counts each pixel, and gives each page a row of jumps" with scenarios {
  expected = """
    == thin, limit 300 ==
    Largest jump in one ink  old  at     new  at
    0,0,0,0:0,0,0,255          1  -        1  -
    page 1                     6  1:1,1    2  1:1,1
    page 2                     0  -        0  -
    page 3                     0  -        0  -

    Colors sampled: 12
    Over the limit: 8
    Printed differently: 8
    Largest difference in one ink: 37, at 88,88,88,88 (old 68,68,68,68, new 65,65,65,105)

    Ink      unlimited    old    new  saved vs unlimited   saved vs old
    colored      2,251  1,876  1,714         537 (23.9%)     162 (8.6%)
    black        1,083    958  1,214       -131 (-12.1%)  -256 (-26.7%)
    all          3,334  2,834  2,928         406 (12.2%)    -94 (-3.3%)

    == matte, limit 612 ==
    Largest jump in one ink  old  at  new  at
    0,0,0,0:0,0,0,255          1  -     1  -
    page 1                     1  -     1  -
    page 2                     0  -     0  -
    page 3                     0  -     0  -

    Colors sampled: 12
    Over the limit: 0
    Printed differently: 0

    Ink      unlimited    old    new  saved vs unlimited  saved vs old
    colored      2,251  2,251  2,251            0 (0.0%)      0 (0.0%)
    black        1,083  1,083  1,083            0 (0.0%)      0 (0.0%)
    all          3,334  3,334  3,334            0 (0.0%)      0 (0.0%)

    """
  black = "\u{0}\u{0}\u{0}\u{7f}"
  job = page(3, 2, "\n# AWWWWWWWW{black}XXXXXXXX")
    + page(2, 2, "\n# AWWWWXXXX{black}")
    + page(2, 1, "WWWWWWWW")
  with_tool(() => {
    expect run_command("compare thin {black_ramp} --pages -", input: job)
      == CommandResult { stdout: expected }
  })
}

test "compare finds a jump down a page that's one pixel wide" with scenarios {
  expected = """
    == thin, limit 300 ==
    Largest jump in one ink   old  at             new  at
    120,120,120,0:90,90,90,0    8  106,106,106,0    2  118,118,118,0
    page 1                      8  1:0,4            2  1:0,2

    Colors sampled: 5
    Over the limit: 5
    Printed differently: 5
    Largest difference in one ink: 11, at 107,107,107,0 (old 91,91,91,0, new 96,96,96,11)

    Ink      unlimited    old    new  saved vs unlimited  saved vs old
    colored      1,575  1,443  1,458          117 (7.4%)   -15 (-1.0%)
    black            0      0     39                 -39           -39
    all          1,575  1,443  1,497           78 (5.0%)   -54 (-3.7%)

    """
  job = page(1, 5, "ggg\u{0}hhh\u{0}iii\u{0}jjj\u{0}kkk\u{0}")
  ramp = "--ramp 120,120,120,0:90,90,90,0"
  with_tool(() => {
    expect run_command("compare thin --paper thin {ramp} --pages -", input: job)
      == CommandResult { stdout: expected }
  })
}

// The size and the place that `compare` should print, for a limiter that prints as `print` does.
fn page_jump(number: Int, picture: Picture, print: fn(Color) -> Color) -> Text {
  Picture { width, colors } = picture
  sizes = List.filled_by(colors.size, at => {
    var size = 0
    for other in 0..at {
      is_neighbor = other == at - width or (other == at - 1 and at % width > 0)
      if is_neighbor and inks.distance(colors[at], colors[other]) <= 1 {
        size = max(size, inks.distance(print(colors[at]), print(colors[other])))
      }
    }

    size
  })

  largest = sizes.max() else panic("the page has no pixels")
  first = sizes.find(largest) else panic("the largest is one of them")
  if largest > 1 { "{largest} {picture.place(number, first)}" } else { "{largest} -" }
}

test "compare agrees with a model on any pages" (sketches: [Sketch; 3], paper: Paper)
    with scenarios {
  pictures = sketches.map(sketch => sketch.picture())
  trades = table_of([(0, 0), (255, 200)])
  command = "compare any --paper a --ramp 0,0,0,0:0,0,0,1"
  with_job(pam_of(pictures), () => {
    write_file("any", profile_for(paper, 200))
    write_file("list", list_of(pixels_of(pictures)))

    // It's the report on a list of the pixels, with the pages' rows after the ramp's.
    var expected = plain_lines(run_command("{command} --colors list").stdout)
    for index, picture in pictures {
      by_old = page_jump(index + 1, picture, color => old_model(color, paper.limit))
      by_new = page_jump(index + 1, picture, color => limiter.limit_color(color, paper, trades))
      expected.insert(3 + index, "page {index + 1} {by_old} {by_new}")
    }

    reported = plain_lines(run_command("{command} --pages job.pam").stdout)
    expect reported == expected

    changes = plain_lines(run_command("changes any --paper a --pages job.pam").stdout)
    pixels = changes[1..].sum(line => line.words().list()[4].to_int() else panic("it's no count"))
    expect reported.has("Printed differently: {pixels}")
  })
}
