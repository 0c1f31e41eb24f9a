# Notes

## Open questions
- **Which file format?** The spec says "packed rows". This reads and writes binary PBM (P4), with any
  number of pages in a stream. Plain-text PBM (P1) isn't packed, and is refused.
- **How is the rim distance measured?** A diagonal step counts as one dot. That keeps every dot that
  a ruler would keep, and makes the rim up to 1.4 times as thick along a slanted edge.
- **Is the page's edge white?** Yes, as the paper around it is. A banner that runs off the page keeps
  its rim there.
- **What is "too thin to hollow"?** Any stroke up to two rims thick, so the rim is also what protects
  small print. Where thin strokes merge into a thicker spot, as at the point of a bold W, that spot
  can lose a few dots. A separate threshold for thickness was tried, and left headings blotchy.
- **Should a file that grows during a job fail it?** It does. Its size and time can't tell added pages
  from a longer job that was saved over it. To filter pages as they're made, use a pipe.
- **Should a report that can't be written fail the job?** It doesn't. If standard error is full or
  closed, the pages are still written, and it exits with 0.
- **Should a header that ends with CR LF be refused?** PBM takes that LF as the first eight dots, and
  so does this, which shifts the page. The byte that's left over fails the job, unless it happens to
  be white space. Refusing it would also refuse a valid page that starts with those dots.

## Rules that must always hold
1. A white dot never turns black.
2. A black dot within the rim distance of white is always kept.
3. Strokes too thin to hollow remain untouched.
4. The inside of a heavy area is replaced by the lighter pattern.
5. The reported saving is the exact number of dots removed.
6. A job of any length goes through in the memory of a small window of rows, one for each core.
7. A damaged or incomplete job is never passed off as finished.
8. The pages are never written to the file that they're read from.

## Other rules
- A page's sides, and the rim, are from 1 to 2,147,483,647 dots. That's Netpbm's limit for a side.
- A comment in a header counts as one space, even right after the height.
- White space may come before, between and after pages. Anything else there is damage, and so is
  input with no pages. PBM has no page count, so a job that's cut exactly between pages looks whole.
- The output has plain headers with no comments. The spare bits that end a row aren't dots: they're
  never counted, and are written as white.
- Pages don't affect each other, and the pattern starts again at each one's top left corner.
- A page's line in the report comes as that page ends. The total comes only after all the output has
  been written, so a job that fails has none. Rows that have gone to standard output stay there.
- If a file's size or time changes while it's being read, or a read finds that it ends early, the job
  fails with 2, and nothing more is printed from it. A change that keeps both the size and the time
  isn't noticed. If the file is renamed, removed or replaced by a rename, the job goes on with it.
- A percentage is rounded down, and is left out if there were no black dots.
- If the output's reader goes away, the program ends quietly with 141.
