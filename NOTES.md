# Notes

## Open questions
None.

## Rules that must always hold
1. The four inks never add up to more than the paper's limit.
2. A color that's already within the limit passes through unchanged.
3. Pure black never gains colored ink.
4. Limiting a result again changes nothing.
5. Black is only cut when it's over the limit by itself, so black text stays as dark as the paper allows. It's never raised above the paper's ceiling, so a color that comes in above the ceiling keeps its black and gains none.
6. A smooth gradient stays smooth, unless the supplied table has a jump of its own. If `compare` gives no warning, no gradient whose inks move in steps of 1 jumps by more than 5 under the new limiter, on any of the profile's papers.
7. All three commands give a color the same new result, whether it's in a list or on a page. `limit --pages` writes those results only as whole pages, in order and at their own sizes. That holds when SIGTERM or SIGINT cancels it too, up to a further SIGINT or 30 seconds.
8. The comparison tells the truth. `changes` lists every sampled color that would print differently, and no other. Every pixel of every page is counted once, so its `pixels` column adds up to "Printed differently" in `compare`. For a paper that has a ceiling, `compare` counts exactly the samples that were over the limit and come out with more black than the ceiling, under each limiter.
9. When `changes` or `compare` succeeds, it has compared at least one color, and has ignored no list or file of pages that was named.
10. A profile is refused if a comment would take part of a word, or if it's cut anywhere inside a line.

## Other rules
Profiles and lists of colors:
- A line ends with LF or CR LF. A comment that runs on past a lone CR is refused, since it would hide what looks like the next line.
- A profile has to be UTF-8, even in its comments. Anything else is a mistake in the profile.
- If a profile's last line has no ending, that's the mistake that's reported for it, whatever else is wrong with the line, even if it isn't UTF-8. Mistakes on earlier lines come first. A profile with only a byte-order mark counts as empty.
- A paper's name is one word, is matched exactly, and can't be used twice in a profile.
- A limit above 1020 (400%) is refused, since four inks can't reach it.
- The word `black` before a ceiling has to be in lower case. A ceiling may be above the paper's limit, where it has no effect.
- A bad line in a list stops the run. `limit` and `changes` may have printed earlier colors by then, so check the exit code. `changes` prints its heading even for a list that's bad or can't be read.

Pages:
- In a page's header, only spaces separate words. A tab or a CR makes the page bad, unless it's in a comment.
- A header's comment has `#` as the very first byte of its line, and may hold any bytes up to the LF. A `#` after a space or a value makes the page bad.
- A width or a height is plain digits, and may have leading zeros. `4`, `255` and the header's words have to be written just so, in capitals.
- With `--pages`, `changes` prints nothing until it has read the whole file, so a file that can't be read gets no heading.
- A page has begun once its first byte is written. So a canceled `limit --pages` stops at once if a full pipe has taken none of the next page.

Reports:
- A grid always includes 255, even if the step doesn't land on it. Its colors come in rising order, with black changing fastest and cyan slowest.
- If jumps or differences tie for the largest, the first is reported. A jump's place is the color of a ramp, or the pixel of a page, that it lands on, and a jump of 1 or less has none.
- The warnings of a steep table come in the table's order, and pairs that touch aren't merged. They come once, whichever papers, ramps and samples are chosen, and one blank line follows the last.
- A saving is rounded to a tenth of a percent, and an exact half goes away from zero. A rise in ink that rounds to nothing keeps its sign, as `-0.0%`.
