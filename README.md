# Too Much Ink for Paper

`inklimit` keeps a CMYK color's total ink within what a paper can absorb. It replaces the driver's old C limiter, which thins black and leaves bands in dark gradients, and it shows what the change would do to your prints.

Build it with `stet release -o out/inklimit`, which needs a C compiler, and ship the whole out/ folder.

## Limiting colors
A color is `C,M,Y,K`, each from 0 to 255, with one on each line. Blank lines and comments are skipped. `#` starts a comment even if it touches a color, so web colors such as `#FF0000` aren't read. `limit` reads standard input, or `--colors FILE`.

    $ printf '0,0,0,255\n255,230,200,27\n' | out/inklimit limit examples/inkjet.profile --paper matte
    0,0,0,255
    205,180,150,77

A color that's over the limit goes through two stages:
1. **Trade.** One unit each of cyan, magenta and yellow is swapped for one of black, until the color fits or the table allows no more. Once black is solid, or has reached the paper's ceiling, the three are dropped with nothing added.
2. **Reduce.** If it still doesn't fit, black keeps its place and the colored inks share the remaining room in proportion. Spare units go to the largest remainders, and inks that tie are treated alike.

## The profile
A profile supplies the papers and the trade table, as [examples/inkjet.profile](examples/inkjet.profile) does.
- `paper NAME LIMIT` gives a paper's limit, as a sum of amounts (`612`) or a percentage (`240%`, where one solid ink is 100%).
- `paper NAME LIMIT black CEILING` also gives a ceiling for black, for a paper that smears. It's an amount from 0 to 255, or a percentage from 0% to 100% that rounds down. With `paper matte 240% black 90%` and the example's table, `255,239,238,132` becomes `138,122,121,229`, and not `130,114,113,255`.
- `trade GRAY BLACK` says that a color whose least colored ink is GRAY may trade up to BLACK units of it for black. The rows go in order from gray 0 to gray 255, and straight lines join them.

`#` starts a comment at the start of a line, or after a space or a tab. Anywhere else outside a comment it's a mistake, so a paper's weight written as `80#` is refused. **But `80 #` does start a comment,** so `paper cover 80 # 240%` has a limit of 80.

The last line has to end with LF or CR LF, even if it's a comment. Otherwise the profile is refused, since it may be cut short.

**A ceiling holds back the black that the trade adds, and doesn't cut black that a color came with.** A color that's already above it keeps its black and gains none, since a cut would thin black text and draw a band at the limit. The old limiter knows nothing of ceilings.

## Comparing with the old limiter
    out/inklimit compare examples/inkjet.profile
    out/inklimit compare examples/inkjet.profile --paper matte --ramp 0,0,0,200:255,200,90,255 --step 5
    out/inklimit changes examples/inkjet.profile --paper matte

`compare` reports, for each paper, both limiters' largest jumps on seven standard ramps or on yours, how many sampled colors would print differently, and the ink that the new limiter saves. A negative saving means more ink. A paper's heading gives its limit, and its ceiling if it has one. With the example's matte paper, the largest jump falls from 12 to 3, and colored ink by 2.3%. Total ink rises by 1.0%, because the old limiter cuts well below the limit and thins black. [examples/inkjet.report](examples/inkjet.report) is the whole report.

For a paper that has a ceiling, one more line counts the samples that were over the limit and come out with more black than the ceiling, under the new limiter and then the old. Those may still smear. With `paper matte 240% black 90%` and the example's table, the default grid gives:

    Over the limit: 28,605
    Of those, left above the black ceiling: 6,559 (old 968)

Jumps are only measured on the ramps, and a steep table can draw bands elsewhere. Two neighboring rows are steep if BLACK rises or falls between them by more than GRAY rises. `compare` still succeeds, but begins its output with a line for each such pair:

    Warning: the trade table is steep from gray 99 to 100, so gradients may have bands that this report doesn't show.

If you see one, try your own gradients with `--ramp`. `limit` and `changes` never warn.

`changes` lists each sampled color that would print differently, in columns separated by tabs: the color, its old and new results, and the largest difference in one ink.

Both sample every 15th amount of each ink, or every Nth with `--step N`, or your own `--colors FILE`. `compare --step 1` covers all 4.3 billion colors, in about 90 seconds a paper. The old limiter is the C code in legacy/, which runs in a sandbox. It was written from the brief's description, and isn't a real driver's source.

If the `--colors` file is empty, or has only comments and blank lines, both print nothing on standard output, say that it has no colors, and exit with 1. `limit` succeeds, since an empty job is no mistake.

## Whole pages
    out/inklimit limit examples/inkjet.profile --paper matte --pages job.pam > limited.pam
    out/inklimit changes examples/inkjet.profile --paper matte --pages job.pam
    out/inklimit compare examples/inkjet.profile --pages - < job.pam

`--pages FILE`, where `-` is standard input, takes the place of `--colors` and `--step`. The file holds CMYK images in PAM format, back to back, one for each page. A page begins with these lines, which end with LF:

    P7
    WIDTH 4961
    HEIGHT 7016
    DEPTH 4
    MAXVAL 255
    TUPLTYPE CMYK
    ENDHDR

The five in the middle may come in any order. After `P7`, extra spaces, blank lines and lines that begin with `#` are allowed. Width and height run from 1 to 20000. The pixels come next, row by row from the top left, as four bytes each: C, M, Y, K. A pixel's place is written `PAGE:X,Y`, where pages count from 1, and X and Y from 0.

- `limit` writes the pages with every pixel limited, and with headers in just the form above.
- `changes` lists each color that would print differently once, with two more columns: how many `pixels` have it, and its `first` place. The most used color comes first, and ties go by first place.
- `compare` counts each pixel as a sample, and adds a row of jumps for each page. A page's jump is the largest difference in one ink, after limiting, between a pixel and its neighbor to the left or above. Only neighbors that were at most 1 apart in every ink count, so the edge of a letter is no band. `at` is the first pixel with that difference.

A page with any other header, or that's cut short, is bad, and so is anything after a page that isn't another page. The run names the file and the page, and exits with 1. `changes` and `compare` then print nothing, and `limit` has written only the pages before it. An empty file is like a list with no colors.

**Canceling.** At SIGTERM or SIGINT (Ctrl-C), `limit --pages` finishes the page that it has begun to write, begins no other, and ends by that signal. If it isn't writing a page, it stops at once. It gives up on the page, and leaves part of it, 30 seconds after the signal, with a message, or at a further SIGINT that comes at least 0.2 seconds after it. A further SIGTERM doesn't hurry it. No other signal waits for a page, and no other run waits at a signal.

One page is in memory at a time, which is 140 MB for A4 at 600 dpi. With a photograph all over it, such a page takes about 1 second in `limit`, 4 in `changes`, and 2 for each paper in `compare`. `changes` also needs about 70 bytes for each color that it lists, so a page of random noise, with 17 million of them, took 13 seconds and 1.3 GB.

## Cuts that can't be seen
Check in some other way that a file has arrived whole, since three cuts leave no mark:
- **In a list's last number.** A list's last line needs no ending, so `0,0,0,255` cut to `0,0,0,25` is read as that color.
- **Between a profile's lines, or a job's pages.** What's left is read as a shorter profile or job.
- **Inside a page that another job follows.** The page is then filled from that job, and `limit` writes it.

## Wrong command lines and exit codes
In every command, giving `--paper`, `--colors`, `--step` or `--pages` more than once is a wrong command line, even with the same value. So is giving more than one of the last three. `--ramp` can be repeated.

The exit code is 1 for a mistake in a profile, a list of colors or a page, and 2 for a wrong command line or a failed read or write. A crash gives 101, and an output pipe that closes early 141.

## What's proved
For every color, limit, ceiling and table, the new limiter gives an answer without crashing, and:
- The four inks never add up to more than the limit. A color that was over ends up at most 2 below it.
- A color within the limit is unchanged, and limiting a result again changes nothing.
- No colored ink ever increases, so pure black never gains any. Equal cyan, magenta and yellow stay equal.
- Black is only cut when it's over the limit by itself, and then only to the limit.
- Black is never raised above the ceiling, but a color that comes in above the ceiling can come out above it.
- A ceiling changes nothing for a color whose black would have stayed within it anyway.
- Black gains no more than the table allows, and no color is scaled down until its black has gained all that the table and the ceiling allow.
- Two colors that are at most 1 apart in each ink come out at most 5 apart in each, if the trades that the table allows them differ by at most 1. Each further unit of difference adds at most 2.

For every profile that's accepted:
- Its last line has its ending.
- Its papers have the names, limits and ceilings that were written, in order, and a percentage rounds down.
- Its table follows the straight lines between the rows, to the nearest unit, with halves rounding up.
- If no pair of rows is steep, no gradient whose inks move in steps of 1 gets a jump above 5, on any paper. If BLACK moves up to N times as far as GRAY between rows, where N is 2, 3 and so on, no jump is above 3 + 2N.
- `compare` has a warning to print exactly when some pair of rows is steep.
- `limit` and `changes` use that table, and the limit and ceiling of the paper that was named. For `compare`, that's only tested.

The rest is proved one step at a time. That each step is handed the right data is mostly only tested, so no report is proved from end to end.

For ramps, grids and lists, whatever the old limiter answers:
- A ramp runs in a straight line from end to end, in steps of 1. For each limiter, the jump that's picked is the first of the largest.
- A run that succeeds on a grid has sampled every combination of the amounts that `--step` asks for, once, and no other color.
- A run of `changes` or `compare` that succeeds has sampled at least one color, or read at least one page.
- Each color that's compared is set beside its own old and new results, and is picked as a change exactly when they differ.
- For the colors that it's given, `compare` gets its counts and its totals of colored and black ink exactly right, and picks the first of the largest differences. That includes both counts of black that's left above a ceiling.

For pages, whatever the old limiter answers:
- Limiting a page keeps its size, and gives each pixel the new limiter's result for its color.
- A run of `changes` or `compare` that succeeds has read pages until it found no more, and has taken in every pixel once. `compare` does so for each paper.
- Given each pixel's old and new results, both commands count exactly the pixels where they differ, and `changes` counts them under the right colors. `compare` also counts exactly the pixels that were over the limit and are left above a ceiling. That they're given the right results is only tested, apart from the new results in `compare`.
- For each limiter, the jump that's picked for a page is the largest between neighbors that were at most 1 apart, and is placed at the first pixel that has it. If no pair of rows is steep, the new limiter's is at most 5.

## What's only tested
- **Reading.** That's the command line, including the refusal of a repeated option, lists of colors, PAM files and what makes a page bad, splitting a profile into lines, the refusal of a `#` that touches a word, which mistake is reported, and that a valid profile is accepted.
- **The joins between the proved steps.** These pass the profile to a command, a list's colors on to be sampled, the samples on to be compared and counted, and each paper and ramp to its report. Which papers and ramps `compare` picks is only tested too. All that `changes` prints is tested against a model.
- **The rest of the work on pages.** That's `limit` writing each page whole and in order, the pages' numbers, which row gets which page's jumps, the order, first places and old and new results in the list of changes, and that `changes` and `compare` print the same total. All three commands are tested against models on generated pages and papers, which is what checks that they give a color the same result. The built program is tested on A4 pages and on the largest page, and is canceled by real signals, in a script that needs Python 3.
- **All printing,** including the report's sums for all inks and its savings. Of a saving, it's proved only that a ratio is rounded to the nearest tenth of a percent, with a half going up. Its sign and digits are tested. That `compare` prints its warnings, and which pairs they name, is tested on generated tables.
- **The standard ramps and the example.** The tests check examples/inkjet.report, and the `limit` example and the figures for matte paper above.
- **The limiter's exact amounts,** including how much gray is dropped once black is at the ceiling, against a slow model.
- **The C code,** by examples and against a copy of its arithmetic. Nothing is proved about it.

Outside the new limiter, it isn't proved that nothing crashes. An overflow, a bad index or a crash in the C code is caught at run time, and stops the command.
