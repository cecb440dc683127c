# Too Much Ink for Paper

`inklimit` keeps a CMYK color's total ink within what a paper can absorb. It replaces the driver's old C limiter, which thins black and leaves bands in dark gradients, and it shows what the change would do to your prints.

Build it with `stet release -o out/inklimit`, which needs a C compiler, and ship the whole out/ folder.

## Limiting colors
A color is `C,M,Y,K`, each from 0 to 255, with one on each line. `#` starts a comment, so web colors such as `#FF0000` aren't read. `limit` reads standard input, or `--colors FILE`.

    $ printf '0,0,0,255\n255,230,200,27\n' | out/inklimit limit examples/inkjet.profile --paper matte
    0,0,0,255
    205,180,150,77

A color that's over the limit goes through two stages:
1. **Trade.** One unit each of cyan, magenta and yellow is swapped for one of black, until the color fits or the table allows no more. Once black is solid, or has reached the paper's ceiling, the three are dropped with nothing added.
2. **Reduce.** If it still doesn't fit, black keeps its place and the colored inks share the remaining room in proportion. Spare units go to the largest remainders, and inks that tie are treated alike.

## The profile
A profile supplies the papers and the trade table, as [examples/inkjet.profile](examples/inkjet.profile) does. `#` starts a comment.
- `paper NAME LIMIT` gives a paper's limit, as a sum of amounts (`612`) or a percentage (`240%`, where one solid ink is 100%).
- `paper NAME LIMIT black CEILING` also gives a ceiling for black, for a paper that smears. It's an amount from 0 to 255, or a percentage from 0% to 100% that rounds down. With `paper matte 240% black 90%` and the example's table, `255,239,238,132` becomes `138,122,121,229`, and not `130,114,113,255`.
- `trade GRAY BLACK` says that a color whose least colored ink is GRAY may trade up to BLACK units of it for black. The rows go in order from gray 0 to gray 255, and straight lines join them.

**A ceiling holds back the black that the trade adds, and doesn't cut black that a color came with.** A color that's already above it keeps its black and gains none, since a cut would thin black text and draw a band at the limit. The old limiter knows nothing of ceilings.

## Comparing with the old limiter
    out/inklimit compare examples/inkjet.profile
    out/inklimit compare examples/inkjet.profile --paper matte --ramp 0,0,0,200:255,200,90,255 --step 5
    out/inklimit changes examples/inkjet.profile --paper matte

`compare` reports, for each paper, both limiters' largest jumps on seven standard ramps or on yours, how many sampled colors would print differently, and the ink that the new limiter saves. A negative saving means more ink. A paper's heading gives its limit, and its ceiling if it has one. With the example's matte paper, the largest jump falls from 12 to 3, and colored ink by 2.3%. Total ink rises by 1.0%, because the old limiter cuts well below the limit and thins black. [examples/inkjet.report](examples/inkjet.report) is the whole report.

Jumps are only measured on those ramps, and a steep table can draw bands elsewhere. Two neighboring rows are steep if BLACK rises or falls between them by more than GRAY rises. `compare` still succeeds, but begins its output with a line for each such pair:

    Warning: the trade table is steep from gray 99 to 100, so gradients may have bands that this report doesn't show.

If you see one, try your own gradients with `--ramp`. `limit` and `changes` never warn.

`changes` lists each sampled color that would print differently, in columns separated by tabs: the color, its old and new results, and the largest difference in one ink.

Both sample every 15th amount of each ink, or every Nth with `--step N`, or your own `--colors FILE`. `compare --step 1` covers all 4.3 billion colors, in about 90 seconds a paper. The old limiter is the C code in legacy/, which runs in a sandbox. It was written from the brief's description, and isn't a real driver's source.

If the `--colors` file is empty, or has only comments and blank lines, both print nothing on standard output, say that it has no colors, and exit with 1. `limit` succeeds, since an empty job is no mistake.

## Whole pages
    out/inklimit limit examples/inkjet.profile --paper matte --pages job.pam > limited.pam
    out/inklimit changes examples/inkjet.profile --paper matte --pages job.pam
    out/inklimit compare examples/inkjet.profile --pages - < job.pam

`--pages FILE`, where `-` is standard input, takes the place of `--colors` and `--step`. The file holds CMYK images in PAM format, back to back, one for each page. A page begins with these lines, which end with LF:

    P7
    WIDTH 4961
    HEIGHT 7016
    DEPTH 4
    MAXVAL 255
    TUPLTYPE CMYK
    ENDHDR

The five in the middle may come in any order. After `P7`, extra spaces, blank lines and lines that begin with `#` are allowed. Width and height run from 1 to 20000. The pixels come next, row by row from the top left, as four bytes each: C, M, Y, K. A pixel's place is written `PAGE:X,Y`, where pages count from 1, and X and Y from 0.

- `limit` writes the pages with every pixel limited, and with headers in just the form above.
- `changes` lists each color that would print differently once, with two more columns: how many `pixels` have it, and its `first` place. The most used color comes first, and ties go by first place.
- `compare` counts each pixel as a sample, and adds a row of jumps for each page. A page's jump is the largest difference in one ink, after limiting, between a pixel and its neighbor to the left or above. Only neighbors that were at most 1 apart in every ink count, so the edge of a letter is no band. `at` is the first pixel with that difference.

A page with any other header, or that's cut short, is bad, and so is anything after a page that isn't another page. The run names the file and the page, and exits with 1. `changes` and `compare` then print nothing, and `limit` has written only the pages before it. An empty file is like a list with no colors.

One page is in memory at a time, which is 140 MB for A4 at 600 dpi. With a photograph all over it, such a page takes about 1 second in `limit`, 4 in `changes`, and 2 for each paper in `compare`. `changes` also needs about 70 bytes for each color that it lists, so a page of random noise, with 17 million of them, took 13 seconds and 1.3 GB.

## Wrong command lines and exit codes
In every command, giving `--paper`, `--colors`, `--step` or `--pages` more than once is a wrong command line, even with the same value. So is giving more than one of the last three. `--ramp` can be repeated.

The exit code is 1 for a mistake in a profile, a list of colors or a page, and 2 for a wrong command line or a failed read or write. A crash gives 101, and an output pipe that closes early 141.

## What's proved
For every color, limit, ceiling and table, the new limiter gives an answer without crashing, and:
- The four inks never add up to more than the limit. A color that was over ends up at most 2 below it.
- A color within the limit is unchanged, and limiting a result again changes nothing.
- No colored ink ever increases, so pure black never gains any. Equal cyan, magenta and yellow stay equal.
- Black is only cut when it's over the limit by itself, and then only to the limit.
- Black is never raised above the ceiling, so a color that comes in at or below it comes out at or below it. If a color's result with no ceiling is within the ceiling anyway, that's the result it gets.
- Black gains no more than the table allows, and no color is scaled down until its black has gained all that the table and the ceiling allow.
- Two colors that are at most 1 apart in each ink come out at most 5 apart in each, if the table moves by at most 1 between them. Each further unit that the table moves adds at most 2.

For every profile that's accepted:
- Its papers have the names, limits and ceilings that were written, in order, and a percentage rounds down.
- Its table follows the straight lines between the rows, to the nearest unit, with halves rounding up.
- If BLACK never moves by more than GRAY does from one row to the next, the table moves by at most 1 from each gray to the next. So no gradient whose inks move in steps of 1 gets a jump above 5, on any paper. With rows up to N times as steep, the bound is 3 + 2N.
- The warnings that are worked out for `compare` are empty exactly when no pair of rows is steep. If they're empty, no such gradient gets a jump above 5, on any paper.
- `limit` and `changes` use that table, and the limit and ceiling of the paper that was named.

In the comparison, whatever the C code answers:
- A ramp runs in a straight line from end to end, in steps of 1. For each limiter, the jump that's picked is the first of the largest.
- The grid has every combination of the amounts that `--step` asks for, once, and no other color. A run that succeeds has put all of them in its batches, with none lost or repeated.
- A run of `changes` or `compare` that succeeds has put at least one color in its batches, whether from the grid or a list, or else has read at least one page.
- Each color in a batch has one outcome, which holds the C code's answer for that color and its own new result.
- The changes that are picked from a batch are exactly those where old and new differ.
- Each paper's tally takes in the whole of each batch that it's given. Its counts and its totals of colored and black ink are exact, and its largest difference is the first of the largest.

For pages, whatever the C code answers:
- Limiting a page keeps its size, and gives each pixel the new limiter's result for its color. That `limit` then writes that page, whole and in order, is only tested.
- A run of `changes` or `compare` that succeeds has gone on until the reader found no more pages. Every pixel that was read has been taken in once: by each paper's tally, or by the counts of `changes`.
- In those counts, each color has exactly the number of its pixels where old and new differ, and no other color has an entry. So they add up to the number of such pixels, which is what a tally counts too. That the two commands print the same total is only tested.
- For each limiter, the jump that's picked for a page is the largest between neighbors that were at most 1 apart, and is placed at the first pixel that has it. If the table moves by at most 1 from each gray to the next, as it does when there's no warning, the new limiter's is at most 5.

## What's only tested
- **Reading.** That's the command line, including the refusal of a repeated option, lists of colors, PAM files and what makes a page bad, splitting a profile into lines, and that a valid profile is accepted.
- **The joins between the proved parts.** These are the calls that pass the profile to a command, a file's colors to a batch, a batch to the tally or to the list of changes, and each paper and ramp to its report. Which papers and ramps `compare` picks is only tested too. All that `changes` prints is tested against a model.
- **The rest of the work on pages.** That's the pages' numbers, which row gets which page's jumps, and the order, first places and old and new results in the list of changes. All three commands are tested against models on generated pages and papers, which is what checks that they give a color the same result, and the built program on A4 pages and on the largest page.
- **All printing,** including the report's sums for all inks and its savings. Of a saving, it's proved only that a ratio is rounded to the nearest tenth of a percent, with a half going up. Its sign and digits are tested. That `compare` prints its warnings, and which pairs they name, is tested on generated tables.
- **The standard ramps and the example.** The tests check examples/inkjet.report, and the `limit` example and the figures for matte paper above.
- **The limiter's exact amounts,** including how much gray is dropped once black is at the ceiling, against a slow model.
- **The C code,** by examples and against a copy of its arithmetic. Nothing is proved about it.

Outside the new limiter, it isn't proved that nothing crashes. An overflow, a bad index or a crash in the C code is caught at run time, and stops the command.
