import server/scenarios { CommandResult, run_command, write_file }
import ../helpers { Picture, Sketch, list_of, page, pam_of }
import ../inks { Amount, Color }
import ../models { listing, profile_for }
import ../profile { Paper }
import ../scenes {
  changes_job, example_trades, heading, no_colors, pages_heading, refused, with_job, with_tool,
}

test "changes lists only the colors that would print differently" with scenarios {
  with_tool(() => {
    expect run_command("changes printer --paper matte --colors swatches") == CommandResult {
      stdout: heading
        + "255,230,200,27\t212,191,166,22\t205,180,150,77\t55\n"
        + "128,128,128,255\t122,122,122,244\t119,119,119,255\t11\n",
    }
  })
}

test "changes lists a grid's colors in rising order" with scenarios {
  stdout = heading
    + "200,200,255,255\t193,193,247,247\t196,196,251,255\t8\n"
    + "200,255,200,255\t193,247,193,247\t196,251,196,255\t8\n"
    + "200,255,255,200\t193,247,247,193\t195,250,250,205\t12\n"
    + "200,255,255,255\t181,231,231,231\t178,233,233,255\t24\n"
    + "255,200,200,255\t247,193,193,247\t251,196,196,255\t8\n"
    + "255,200,255,200\t247,193,247,193\t250,195,250,205\t12\n"
    + "255,200,255,255\t231,181,231,231\t233,178,233,255\t24\n"
    + "255,255,200,200\t247,247,193,193\t250,250,195,205\t12\n"
    + "255,255,200,255\t231,231,181,231\t233,233,178,255\t24\n"
    + "255,255,255,200\t231,231,231,181\t222,222,222,233\t52\n"
    + "255,255,255,255\t224,224,224,224\t215,215,215,255\t31\n"
  with_tool(() => {
    write_file("film", "paper film 900\n{example_trades}")
    expect run_command("changes film --paper film --step 200") == CommandResult { stdout }
  })
}

test "a list whose colors don't change still succeeds" with scenarios {
  with_tool(() => {
    write_file("light.txt", "0,0,0,255\n")
    expect run_command("changes printer --paper matte --colors light.txt")
      == CommandResult { stdout: heading }
  })
}

test "changes agrees with a model on any colors" (colors: List<Color>, paper: Paper, traded: Amount)
    with scenarios {
  with_tool(() => {
    write_file("any", profile_for(paper, traded))
    write_file("colors", list_of(colors))
    expected = if colors.is_empty() {
      refused(1, "colors: {no_colors}")
    } else {
      listing(colors, paper, traded)
    }

    expect run_command("changes any --paper a --colors colors") == expected
  })
}

test "changes lists each color of a job once, with the most used first" with scenarios {
  job = page(3, 2, "\n# A\n# Axn2Fddd(\n# AZZZZ") + page(1, 5, "ZZZZddd(\n# Axn2FZZZZ")
  stdout = pages_heading
    + "90,90,90,90\t70,70,70,70\t64,64,64,108\t38\t3\t1:2,1\n"
    + "120,110,50,70\t102,93,42,59\t99,90,41,70\t11\t2\t1:2,0\n"
    + "100,100,100,40\t85,85,85,34\t80,80,80,60\t26\t2\t1:0,1\n"
  with_job(job, () => {
    expect run_command(changes_job) == CommandResult { stdout }
    expect run_command("changes thin --paper thin --pages -", input: job)
      == CommandResult { stdout }
  })
}

test "a count of pixels is in plain digits" with scenarios {
  with_job(page(20000, 1, "ddd(".repeat(19999) + "ZZZZ"), () => {
    expect run_command(changes_job).stdout
        .lines()[1..]
        .map(line => line.split('\t').list()[4..].join(" "))
      == ["19999 1:0,0", "1 1:19999,0"]
  })
}

// What `changes --pages` should print, for a table that rises in a straight line to 200.
fn page_listing(pictures: [Picture], paper: Paper) -> Text {
  var pixels = List<(Color, Text)>()
  for index, picture in pictures {
    for at, color in picture.colors { pixels.push((color, picture.place(index + 1, at))) }
  }

  var printed: Text = pages_heading
  for count in reverse 1..=pixels.size {
    for at, (color, place) in pixels {
      if pixels[..at].any(pixel => pixel.0 == color) { continue }
      if pixels.count(pixel => pixel.0 == color) != count { continue }
      if listing([color], paper, 200).stdout.lines() is [_, line] {
        printed += "{line}\t{count}\t{place}\n"
      }
    }
  }

  printed
}

test "changes agrees with a model on any pages" (sketches: [Sketch; 3], paper: Paper)
    with scenarios {
  // The first page comes again, turned into one column, so that pages share colors.
  first = sketches[0].picture()
  pictures = sketches.map(sketch => sketch.picture()) + [Picture { ..first, width: 1 }]
  with_job(pam_of(pictures), () => {
    write_file("any", profile_for(paper, 200))
    expect run_command("changes any --paper a --pages job.pam")
      == CommandResult { stdout: page_listing(pictures, paper) }
  })
}
