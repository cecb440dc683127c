# Reviews
The owner has settled every question in the two reviews of 2027-01-09. README.md and NOTES.md say what holds now.

## 2027-01-09, at 6ca2a61
No bug found.

### For the owner to decide
README.md or NOTES.md names each of these but the last. All were seen in the built program, and all exit with 0. The one that matters most is first.

1. **A ceiling doesn't hold back black that a color came with, though the ticket says it does.** With the example's table and `paper matte 240% black 90%`, `255,255,255,255` becomes `119,119,119,255`. That's solid black among wet colored ink, which is what the ticket wanted to stop. The old limiter gives `152,152,152,152`, so on such a paper the new one may smear where the old one didn't. On the default grid, 6,559 of the 28,605 colors that change come out above the ceiling of 229, and the old limiter leaves 5,591 of those at or below it. No command warns of it, and `compare` doesn't count them. The open question in NOTES.md says which rules a cut would break.
2. **A file that's cut short can pass for a whole one.** If the example's last line is cut from `trade 255 150` to `trade 255 15`, matte turns `255,255,255,0` into `199,199,199,15`, and not `178,178,178,77`. If a paper's line comes last, `black 90%` cut to `black 9` is a ceiling of 9, and a cut just before `black` loses the ceiling. A list's last color can be cut in the same way, and a job that's cut between two pages loses the rest.
3. **Only `compare` warns of a steep table.** With a limit of 240% and the rows `0 0`, `99 0`, `100 100` and `255 150`, `limit` silently turns the neighbors `255,255,99,150` and `255,255,100,150` into `193,193,75,150` and `181,181,26,224`. That's a band of 74.
4. **`limit` succeeds when it finds no colors.** So a list of web colors such as `#FF0000` gives no output and no message. Nor is there one for `limit … --pages job.pam > job.pam`, where the shell has emptied the job before it's read.

### What was tried
- **A separate model, in Python.** On 600 random profiles, it agreed with all that the three commands print for lists, grids, ramps and pages. They had limits from 0 to 1020, ceilings from 0 to 255, steep and falling tables, ties, and papers named `black` or `90%`. Limiting the output again changed nothing.
- **Odd text.** Bad and huge ceilings, a BOM, CRs, NULs, no-break spaces, 100 MB comments, pixels that look like a header, and wrong or repeated options.
- **Files.** A job cut at every byte, replaced or emptied while it was read, or appended to by its own run. Also links, folders, slow pipes, closed streams and a full disk.
- **Size.** A page of 20000 by 20000 took 6 to 18 seconds and 1.5 GB, and `compare --step 1` took 92 seconds for matte. An A4 page of noise, pages 1 pixel wide, 200,000 pages, 5,000 papers and a list of 5 million colors each took at most 5 seconds.
- **What's called proved,** by putting slips in a copy of the code. Giving `limit` or `changes` the wrong paper for pages fails the proof. But every claim still holds if each pixel's old result is replaced by its new one before it's counted, in `changes --pages` or in `compare --pages`, so that nothing would be reported as different. They hold too if `compare` drops the papers' ceilings. The program as committed gets all of these right.

## 2027-01-09, a second review, at 792200a
No bug found. This one looked where the first didn't, and used the release that README.md says to ship.

### For the owner to decide
The four above are still open. These are new, and the one that matters most is first. None is counted as a bug, since the first is what README.md says of `#`, and the others come from outside the program.

1. **A paper's weight, written as `80#`, is taken for its limit.** In `paper cover 80# 240% black 90%`, the `#` starts a comment, so the limit is 80 and there's no ceiling. `limit` then turns black text, `0,0,0,255`, into `0,0,0,80`, and exits with 0. Only the heading in `compare` shows it. That's a usual way to write a weight in the US. Should a `#` that touches a word be refused?
2. **A job that's canceled can leave half a page.** `limit --pages` was sent SIGTERM halfway through writing an A4 page to a pipe, and stopped after 71 MB of its 139 MB. SIGINT stops it partway too. The exit status shows it, but rule 10 in NOTES.md makes no exception, and half a page wastes a sheet. Should it finish the page first?
3. **A page that's cut short is filled up from the next job.** Take a job of pages of 100 by 100, keep its first 30,000 bytes, and put a whole job after it. `limit` writes a page 1 whose last quarter is the second job's header and pixels. It then exits with 1, but names page 2. PAM has no mark that could show the cut.

### What was tried
- **Every color.** All 4.3 billion went through `limit --pages` with `240% black 90%` and the example's table, and matched a separate model in C that trades one unit at a time. `compare` gave the same counts and totals for those pages as for `--step 1`, and its totals of new ink were the model's.
- **"As before, and as fast."** Without a ceiling, eight large runs on lists, grids and an A4 page gave the same bytes as the release from before ceilings, and took at most 3% longer. So did the five without pages, against the release from before pages.
- **Long jobs.** On 200 piped pages of about A4, in changing sizes, each command stayed under 140 MB and took under a second a page. The `pixels` column added up to "Printed differently". A list of 450,000 changes, full of ties, had the right order and first places. Six A4 pages of noise took 38 seconds and 3.6 GB in `changes`, which is the 70 bytes a color that README.md gives.
- **Damaged input.** On 12,000 randomly damaged profiles, lists and jobs, separate readers in Python agreed on what's accepted, what's read from it, and which line or page is named.
- **As part of a print queue.** Sockets, pipes that don't block, input that comes a byte at a time, a sender that waits for each page's answer, a pause of 15 seconds, `nohup`, one core, and twelve runs at once. If the C code's process is killed, `compare` prints no report and exits with 101.
- **Shipping and the command line.** A moved out/ folder, a link on the PATH, an empty environment, odd file names, and empty, joined or misplaced options. Without inklimit.foreign, even `limit` won't start, and says why.
- **Every case that the owner has given,** in all the tickets. 24 of the 25 pass. The other is the `-76.2%` in examples.jsonl, which the last ticket withdrew.
