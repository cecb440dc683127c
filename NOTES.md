# Notes

## Open questions
None.

## Rules that must always hold
1. The four inks never add up to more than the paper's limit.
2. A color that's already within the limit passes through unchanged.
3. Pure black never gains colored ink.
4. Limiting a result again changes nothing.
5. Black text stays as dark as the paper allows: black is only cut when it's over the limit by itself.
6. A smooth gradient stays smooth, unless the supplied table has a jump of its own.
7. The comparison tells the truth: it lists every sampled color that would print differently, and no other.
8. When `changes` or `compare` succeeds, it has compared at least one color, and has ignored no list or file of pages that was named.
9. If `compare` gives no warning, no gradient whose inks move in steps of 1 jumps by more than 5 under the new limiter, on any of the profile's papers.
10. `limit --pages` writes only whole pages, in order and at their own sizes, and each pixel is exactly what its color gets in a list. That holds when SIGTERM or SIGINT cancels it too, up to a second signal or 30 seconds.
11. Every pixel of every page is counted once, so the `pixels` column of `changes` adds up to "Printed differently" in `compare`.
12. Black is never raised above the paper's ceiling. A color that comes in at or below the ceiling comes out at or below it, and one that comes in above it keeps its black, as rule 5 says.
13. All three commands give a color the same new result, whether it's in a list or on a page.
14. A comment in a profile never takes part of a word. A profile in which it would is refused.
15. A profile that's cut anywhere inside a line is refused.
16. For a paper that has a ceiling, `compare` counts exactly the samples that were over the limit and come out with more black than the ceiling, under each limiter.

## Other rules
- A grid always includes 255, even if the step doesn't land on it. Its colors come in rising order, with black changing fastest and cyan slowest.
- If jumps or differences tie for the largest, the first is reported. A jump's place is the color of a ramp, or the pixel of a page, that it lands on, and a jump of 1 or less has none.
- A steep or falling trade table is accepted, since a measured one may be.
- `compare` warns of each pair of neighboring rows that's steep, in the table's order, and doesn't merge pairs that touch. The warnings come once, whichever papers, ramps and samples are chosen, and one blank line follows the last.
- The table gives the most that may be traded, and a color trades only what the paper needs. A whole trade just past the limit would draw a band there.
- Blank lines and `#` comments in a list of colors are skipped, and aren't copied to the output. There, a `#` may touch the color before it.
- A line of a profile or a list of colors ends with LF or CR LF. A comment that runs on past a lone CR is refused, since it would hide what looks like the next line.
- If a profile's last line has no ending, that's the mistake that's reported for it, whatever else is wrong with the line, even if it isn't UTF-8. Mistakes on earlier lines come first. A profile with only a byte-order mark counts as empty.
- A bad line in a list of colors stops the run. `limit` and `changes` may have printed earlier colors by then, so check the exit code.
- A profile has to be UTF-8, even in its comments. Anything else is a mistake in the profile.
- A paper's name is one word, is matched exactly, and can't be used twice in a profile.
- A limit above 1020 (400%) is refused, since four inks can't reach it.
- The word `black` before a ceiling has to be in lower case. A ceiling may be above the paper's limit, where it has no effect.
- A saving is rounded to a tenth of a percent, and an exact half goes away from zero. A rise in ink that rounds to nothing keeps its sign, as `-0.0%`.
- In a page's header, only spaces separate words. A tab or a CR makes the page bad, unless it's in a comment.
- A header's comment has `#` as the very first byte of its line, and may hold any bytes up to the LF. A `#` after a space or a value makes the page bad.
- A width or a height is plain digits, and may have leading zeros. `4`, `255` and the header's words have to be written just so, in capitals.
- With `--pages`, `changes` prints nothing until it has read the whole file, so a file that can't be read gets no heading either.
- A page has begun once its first byte is written. So a canceled `limit --pages` stops at once if a full pipe has taken none of the next page.
