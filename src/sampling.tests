import server/scenarios { run_command, write_file }
import ./helpers { list_of, page, paper_of }
import ./inks { Amount }
import ./models { grid_of, listing }
import ./samples { Step }
import ./scenes { with_job, with_tool }

test "changes and compare sample the grid that --step asks for" with scenarios {
  grids: List<(Step, List<Amount>)> = [
    (255, [0, 255]),
    (254, [0, 254, 255]),
    (100, [0, 100, 200, 255]),
    (32, [0, 32, 64, 96, 128, 160, 192, 224, 255]),  // This one takes two batches.
  ]
  (step, levels) = grids[each(0..4)]
  colors = grid_of(levels)
  with_tool(() => {
    expect run_command("changes printer --paper plain --step {step}")
      == listing(colors, paper_of(510), 255)

    write_file("grid", list_of(colors))
    expect run_command("compare printer --step {step}")
      == run_command("compare printer --colors grid")
  })
}

test "--step runs from 1 to 255, and can't be given with --colors" with scenarios {
  command = each("compare printer", "changes printer --paper matte")
  options = each("--step 0", "--step 256", "--step 5 --colors swatches")
  with_tool(() => { expect run_command("{command} {options}").exit_code == 2 })
}

test "--pages can't be repeated, or given with other samples" with scenarios {
  (command, others) = each(
    ("limit", "--pages job.pam"),
    ("limit", "--colors swatches"),
    ("changes", "--pages job.pam"),
    ("changes", "--colors swatches"),
    ("changes", "--step 5"),
    ("changes", "--step 5 --colors swatches"),
    ("compare", "--pages job.pam"),
    ("compare", "--colors swatches"),
    ("compare", "--step 5"),
    ("compare", "--step 5 --colors swatches"),
  )
  options = each("--pages job.pam {others}", "{others} --pages job.pam")
  with_job(page(1, 1, "ddd("), () => {
    result = run_command("{command} thin --paper thin {options}")
    expect result.exit_code == 2 and result.stdout == "" and result.stderr.contains("--pages")
  })
}
