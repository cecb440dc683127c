# Reviews

## 2027-01-09, at 6ca2a61
No bug found.

### For the owner to decide
README.md or NOTES.md names each of these but the last. All were seen in the built program, and all exit with 0. The one that matters most is first.

1. **A ceiling doesn't hold back black that a color came with, though the ticket says it does.** With the example's table and `paper matte 240% black 90%`, `255,255,255,255` becomes `119,119,119,255`. That's solid black among wet colored ink, which is what the ticket wanted to stop. The old limiter gives `152,152,152,152`, so on such a paper the new one may smear where the old one didn't. On the default grid, 6,559 of the 28,605 colors that change come out above the ceiling of 229, and the old limiter leaves 5,591 of those at or below it. No command warns of it, and `compare` doesn't count them. The open question in NOTES.md says which rules a cut would break.
2. **A file that's cut short can pass for a whole one.** If the example's last line is cut from `trade 255 150` to `trade 255 15`, matte turns `255,255,255,0` into `199,199,199,15`, and not `178,178,178,77`. If a paper's line comes last, `black 90%` cut to `black 9` is a ceiling of 9, and a cut just before `black` loses the ceiling. A list's last color can be cut in the same way, and a job that's cut between two pages loses the rest.
3. **Only `compare` warns of a steep table.** With a limit of 240% and the rows `0 0`, `99 0`, `100 100` and `255 150`, `limit` silently turns the neighbors `255,255,99,150` and `255,255,100,150` into `193,193,75,150` and `181,181,26,224`. That's a band of 74.
4. **`limit` succeeds when it finds no colors.** So a list of web colors such as `#FF0000` gives no output and no message. Nor is there one for `limit … --pages job.pam > job.pam`, where the shell has emptied the job before it's read.

### What was tried
- **A separate model, in Python.** On 600 random profiles, it agreed with all that the three commands print for lists, grids, ramps and pages. They had limits from 0 to 1020, ceilings from 0 to 255, steep and falling tables, ties, and papers named `black` or `90%`. Limiting the output again changed nothing.
- **Odd text.** Bad and huge ceilings, a BOM, CRs, NULs, no-break spaces, 100 MB comments, pixels that look like a header, and wrong or repeated options.
- **Files.** A job cut at every byte, replaced or emptied while it was read, or appended to by its own run. Also links, folders, slow pipes, closed streams and a full disk.
- **Size.** A page of 20000 by 20000 took 6 to 18 seconds and 1.5 GB, and `compare --step 1` took 92 seconds for matte. An A4 page of noise, pages 1 pixel wide, 200,000 pages, 5,000 papers and a list of 5 million colors each took at most 5 seconds.
- **What's called proved,** by putting slips in a copy of the code. Giving `limit` or `changes` the wrong paper for pages fails the proof. But every claim still holds if each pixel's old result is replaced by its new one before it's counted, in `changes --pages` or in `compare --pages`, so that nothing would be reported as different. They hold too if `compare` drops the papers' ceilings. The program as committed gets all of these right.
