# Too Much Ink for Paper

Paper can absorb only so much of a printer's four inks at once. `inklimit` keeps each CMYK color within a paper's limit. It replaces the driver's old C limiter, which thins black and leaves bands in dark gradients, and it shows what the change would do to your prints.

## Try it
Build the program with `stet release -o out/inklimit`, which needs a C compiler. Then give it two colors, each written as `C,M,Y,K` with amounts from 0 to 255:

    $ printf '0,0,0,255\n255,230,200,27\n' | out/inklimit limit examples/inkjet.profile --paper matte
    0,0,0,255
    205,180,150,77

[The profile](examples/inkjet.profile) gives matte paper a limit of 612. Black text is within that, so it passes unchanged. The dark brown adds up to 712, so some of its color is traded for black.

`limit` also works on whole pages. [examples/job.pam](examples/job.pam) is a job of two tiny ones:

    $ out/inklimit limit examples/inkjet.profile --paper matte --pages examples/job.pam > limited.pam

`changes` lists the colors that the old and new limiters would print differently:

    $ out/inklimit changes examples/inkjet.profile --paper matte --pages examples/job.pam
    color	old	new	difference	pixels	first
    255,230,200,27	212,191,166,22	205,180,150,77	55	3	1:0,1
    128,128,128,255	122,122,122,244	119,119,119,255	11	1	2:0,0
    129,128,128,255	117,116,116,232	119,118,118,255	23	1	2:1,0

`compare` reports how smooth each limiter leaves a gradient, and how much ink it uses:

    out/inklimit compare examples/inkjet.profile

It prints [examples/inkjet.report](examples/inkjet.report). On matte paper, the largest jump falls from 12 to 3, and colored ink by 2.3%. Total ink rises by 1.0%, because the old limiter cuts well below the limit and thins black.

For your own printer, copy the profile and change its numbers. To install the program, ship the whole out/ folder.

## What you can rely on
These are proved of the new limiter, for every color and paper:
- The four inks never add up to more than the paper's limit.
- A color within the limit is unchanged, and limiting a result again changes nothing.
- Pure black never gains colored ink, and black is only cut when it's over the limit by itself.
- In a gradient that moves in steps of 1, no ink jumps by more than 5, unless the profile's trade table is steep.

The main steps of reading a profile and of counting are proved one at a time, but no report is proved from end to end. The command line, reading lists and pages, all printing, canceling a job, the limiter's exact amounts and the old C code are only tested. [The full account](#whats-proved) comes last.

## Limiting colors
`limit` reads a list of colors from standard input, or from `--colors FILE`. A list has one color on each line. Blank lines and comments are skipped. `#` starts a comment even if it touches a color, so web colors such as `#FF0000` aren't read.

A color that's over the limit goes through two stages:
1. **Trade.** One unit each of cyan, magenta and yellow is swapped for one of black, until the color fits or the table allows no more. Once black is solid, or has reached the paper's ceiling, the three are dropped with nothing added.
2. **Reduce.** If it still doesn't fit, black keeps its place and the colored inks share the remaining room in proportion. Spare units go to the largest remainders, and inks that tie are treated alike.

## The profile
A profile supplies the papers and the trade table, in three kinds of line:
- `paper NAME LIMIT` gives a paper's limit, as a sum of amounts (`612`) or a percentage (`240%`, where one solid ink is 100%).
- `paper NAME LIMIT black CEILING` also gives a ceiling for black, for a paper that smears. It's an amount from 0 to 255, or a percentage from 0% to 100% that rounds down.
- `trade GRAY BLACK` says that a color whose least colored ink is GRAY may trade up to BLACK units of it for black. The rows go in order from gray 0 to gray 255, and straight lines join them.

`#` starts a comment at the start of a line, or after a space or a tab. Anywhere else outside a comment it's a mistake, so a paper's weight written as `80#` is refused. **But `80 #` does start a comment,** so `paper cover 80 # 240%` has a limit of 80.

The last line has to end with LF or CR LF, even if it's a comment. Otherwise the profile is refused, since it may be cut short.

**A ceiling holds back the black that the trade adds, and doesn't cut black that a color came with.** A color that's already above it keeps its black and gains none, since a cut would thin black text and draw a band at the limit. The old limiter knows nothing of ceilings.

## Comparing with the old limiter
`compare` reports on each paper, or just on the one that `--paper` names. A ramp is a gradient between two colors, and a jump is how far one ink moves in a single step of it. The report gives both limiters' largest jumps on seven standard ramps, or on your own:

    out/inklimit compare examples/inkjet.profile --paper matte --ramp 0,0,0,200:255,200,90,255 --step 5

It then says how many sampled colors would print differently, and how much ink the new limiter saves. A negative saving means more ink. A paper's heading gives its limit, and its ceiling if it has one.

For a paper that has a ceiling, one more line counts the samples that were over the limit and come out with more black than the ceiling, under the new limiter and then the old. Those may still smear.

A steep table can draw bands that the ramps miss. Two neighboring rows are steep if BLACK rises or falls between them by more than GRAY rises. `compare` still succeeds, but begins its output with a warning for each such pair. If you see one, try your own gradients with `--ramp`. `limit` and `changes` never warn.

`changes` lists each sampled color that would print differently, in columns separated by tabs: the color, its old and new results, and the largest difference in one ink.

Both commands sample every 15th amount of each ink, or every Nth with `--step N`, or your own `--colors FILE`. `compare --step 1` covers all 4.3 billion colors, in about 90 seconds a paper. The old limiter is the C code in legacy/, which runs in a sandbox. It was written from the brief's description, and isn't a real driver's source.

If the `--colors` file is empty, or has only comments and blank lines, both print nothing on standard output, say that it has no colors, and exit with 1. `limit` succeeds, since an empty job is no mistake.

## Whole pages
In all three commands, `--pages FILE`, where `-` is standard input, takes the place of `--colors` and `--step`. The file holds CMYK images in PAM format, back to back, one for each page. A page begins with these lines, which end with LF:

    P7
    WIDTH 4961
    HEIGHT 7016
    DEPTH 4
    MAXVAL 255
    TUPLTYPE CMYK
    ENDHDR

The five in the middle may come in any order. After `P7`, extra spaces, blank lines and lines that begin with `#` are allowed. Width and height run from 1 to 20000. The pixels come next, row by row from the top left, as four bytes each: C, M, Y, K. A pixel's place is written `PAGE:X,Y`, where pages count from 1, and X and Y from 0.

- `limit` writes the pages with every pixel limited, and with headers in just the form above.
- `changes` lists each color that would print differently once, with two more columns: how many `pixels` have it, and its `first` place. The most used color comes first, and ties go by first place.
- `compare` counts each pixel as a sample, and adds a row of jumps for each page. A page's jump is the largest difference in one ink, after limiting, between a pixel and its neighbor to the left or above. Only neighbors that were at most 1 apart in every ink count, so the edge of a letter is no band. `at` is the first pixel with that difference.

A page with any other header, or that's cut short, is bad, and so is anything after a page that isn't another page. The run names the file and the page, and exits with 1. `changes` and `compare` then print nothing, and `limit` has written only the pages before it. An empty file is like a list with no colors.

One page is in memory at a time. An A4 photograph at 600 dpi takes 140 MB, and about 1 second in `limit`, 4 in `changes`, and 2 for each paper in `compare`. `changes` also needs about 70 bytes for each color that it lists.

## Canceling a job
At SIGTERM or SIGINT (Ctrl-C), `limit --pages` finishes the page that it has begun to write, begins no other, and ends by that signal. If it isn't writing a page, it stops at once. It gives up on the page, and leaves part of it, 30 seconds after the signal, with a message, or at a further SIGINT that comes at least 0.2 seconds after it. A further SIGTERM doesn't hurry it. No other signal waits for a page, and no other run waits at a signal.

## Cuts that can't be seen
Check in some other way that a file has arrived whole, since three cuts leave no mark:
- **In a list's last number.** A list's last line needs no ending, so `0,0,0,255` cut to `0,0,0,25` is read as that color.
- **Between a profile's lines, or a job's pages.** What's left is read as a shorter profile or job.
- **Inside a page that another job follows.** The page is then filled from that job, and `limit` writes it.

## Wrong command lines and exit codes
In every command, giving `--paper`, `--colors`, `--step` or `--pages` more than once is a wrong command line, even with the same value. So is giving more than one of the last three. `--ramp` can be repeated.

The exit code is 1 for a mistake in a profile, a list of colors or a page, and 2 for a wrong command line or a failed read or write. A crash gives 101, and an output pipe that closes early 141.

## What's proved
For every color, limit, ceiling and table, the new limiter gives an answer without crashing, and:
- The four inks never add up to more than the limit. A color that was over ends up at most 2 below it.
- A color within the limit is unchanged, and limiting a result again changes nothing.
- No colored ink ever increases, so pure black never gains any. Equal cyan, magenta and yellow stay equal.
- Black is only cut when it's over the limit by itself, and then only to the limit.
- Black is never raised above the ceiling, but a color that comes in above the ceiling can come out above it.
- A ceiling changes nothing for a color whose black would have stayed within it anyway.
- Black gains no more than the table allows, and no color is scaled down until its black has gained all that the table and the ceiling allow.
- Two colors that are at most 1 apart in each ink come out at most 5 apart in each, if the trades that the table allows them differ by at most 1. Each further unit of difference adds at most 2.

For every profile that's accepted:
- Its last line has its ending.
- Its papers have the names, limits and ceilings that were written, in order, and a percentage rounds down.
- Its table follows the straight lines between the rows, to the nearest unit, with halves rounding up.
- If no pair of rows is steep, no gradient whose inks move in steps of 1 gets a jump above 5, on any paper. If BLACK moves up to N times as far as GRAY between rows, where N is 2, 3 and so on, no jump is above 3 + 2N.
- `compare` has a warning to print exactly when some pair of rows is steep.
- `limit` and `changes` use that table, and the limit and ceiling of the paper that was named. For `compare`, that's only tested.

The rest is proved one step at a time. That each step is handed the right data is mostly only tested, so no report is proved from end to end.

For ramps, grids and lists, whatever the old limiter answers:
- A ramp runs in a straight line from end to end, in steps of 1. For each limiter, the jump that's picked is the first of the largest.
- A run that succeeds on a grid has sampled every combination of the amounts that `--step` asks for, once, and no other color.
- A run of `changes` or `compare` that succeeds has sampled at least one color, or read at least one page.
- Each color that's compared is set beside its own old and new results, and is picked as a change exactly when they differ.
- For the colors that it's given, `compare` gets its counts and its totals of colored and black ink exactly right, and picks the first of the largest differences. That includes both counts of black that's left above a ceiling.

For pages, whatever the old limiter answers:
- Limiting a page keeps its size, and gives each pixel the new limiter's result for its color.
- A run of `changes` or `compare` that succeeds has read pages until it found no more, and has taken in every pixel once. `compare` does so for each paper.
- Given each pixel's old and new results, both commands count exactly the pixels where they differ, and `changes` counts them under the right colors. `compare` also counts exactly the pixels that were over the limit and are left above a ceiling. That they're given the right results is only tested, apart from the new results in `compare`.
- For each limiter, the jump that's picked for a page is the largest between neighbors that were at most 1 apart, and is placed at the first pixel that has it. If no pair of rows is steep, the new limiter's is at most 5.

## What's only tested
- **Reading** is tested for the command line, lists of colors and PAM files. So are splitting a profile into lines, refusing a `#` that touches a word, which mistake is reported, and that a valid profile is accepted.
- **The joins between the proved steps** are tested. They pass the profile to a command, a list's colors on to be sampled, the samples on to be compared and counted, and each paper and ramp to its report. Which papers and ramps `compare` picks is only tested too.
- **The rest of the work on pages** is tested. That's `limit` writing each page whole and in order, the pages' numbers, which row gets which page's jumps, the order, first places and results in the list of changes, and that the three commands agree on results and totals. The built program is run on A4 pages and on the largest page, and is canceled by real signals, in a script that needs Python 3.
- **All printing** is tested, including the warnings, the sums for all inks and the savings. Of a saving, it's proved only that a ratio is rounded to the nearest tenth of a percent, with a half going up.
- **The standard ramps** are tested, along with examples/inkjet.report and the examples under "Try it".
- **The limiter's exact amounts** are tested against a slow model, and so is all that `changes` prints.
- **The C code** is tested by examples and against a copy of its arithmetic. Nothing is proved about it.

Outside the new limiter, it isn't proved that nothing crashes. An overflow, a bad index or a crash in the C code is caught at run time, and stops the command.
