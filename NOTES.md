# Notes

## Rules that must always hold
1. A white dot never turns black.
2. A black dot within the rim distance of white is always kept, so strokes too thin to hollow remain
   untouched.
3. The inside of a heavy area is replaced by the lighter pattern, except where it's marked.
4. A marked dot never changes, and marks never change how any other dot comes out.
5. A page with even one black dot is never left out. It comes out in its turn, exactly as it would
   without `--skip-blank`.
6. The report is exact. The saving is the number of dots removed, and saved plus spared is what the
   job would save with no marks. It says just which pages were left out, and how many.
7. Nothing unfinished is passed off as finished. A page's line comes as that page ends. For an
   ordinary `--out` file, the line doesn't say that the page has been stored anywhere. Only the total
   does. For every other output, a page that's reported, and not left out, has already been written
   whole. The total comes only after all the output has been written, so a damaged or incomplete job
   has none.
8. An ordinary `--out` file never holds part of a job.
9. The pages are never written to the file that they're read from.
10. A job of any length goes through in the memory of a small window of rows, one for each core. That
    doesn't grow with a mark's height or range of pages, or with the white at the top of a page.

## Other rules
### Hollowing
- A diagonal step counts as one dot of the rim distance, so the rim is up to 1.4 times as thick along
  a slanted edge.
- The paper around a page is white, so a banner that runs off the page keeps its rim there.
- Pages don't affect each other, and the pattern starts again at each one's top left corner.

### Input
- Plain-text PBM (P1) isn't packed, and is refused.
- A page's sides, and the rim, are from 1 to 2,147,483,647 dots. That's Netpbm's limit for a side.
- A comment in a header counts as one space, even right after the height.
- If a header ends with CR LF, the LF is the first eight dots, as PBM has it, which shifts the page.
  The byte that's left over fails the job, unless it happens to be white space.
- White space may come before, between and after pages. Anything else there is damage, and so is
  input with no pages. PBM has no page count, so a job that's cut exactly between pages looks whole.
- A file counts as changed if its size or time changes, or a read finds that it ends early. Nothing
  more is then printed from it. That includes a file that only grows, so use a pipe to filter pages as
  they're made. A change that keeps both the size and the time isn't noticed. If the file is renamed,
  removed or replaced by a rename, the job goes on with it.

### Output
- The output has plain headers with no comments. The spare bits that end a row aren't dots: they're
  never counted, and are written as white.
- `--out /dev/stdout`, `/dev/stderr`, a link to either, and a descriptor such as `/dev/fd/3` aren't
  ordinary files, even if they're redirected to one. A descriptor's file is refused unless it's empty.
- With `--skip-blank`, nothing of a page that may be left out is written until the row with its first
  black dot is finished. From there on, its rows come out as they go in.
- A page that's cut short fails the job even if it's white so far, and isn't reported as left out. If
  it could still have been left out, none of it is written. Otherwise as much is written as without
  `--skip-blank`.

### The report and signals
- A percentage is rounded down, and is left out if there were no black dots.
- If the report can't be written, the pages still are, and the job exits with 0.
- A job that's stopped by a signal prints no message. If it lets the save finish, it still has no total,
  and ends by the signal. A signal that was ignored when the job began stays ignored.

### Options
- A mark's numbers are plain digits, with no sign or space, and may have leading zeros. The limit of
  2,147,483,647 is on each number as it's typed, and not on the dots that millimetres come to.
- A step on a single page, as in `5/2`, is refused.
- `--rim` and `--dpi` may have a plus sign, and if either is repeated only the last counts.
- A mark is one use of `--keep` or `--keep-pages`. One that's on no page and is given twice is warned
  of twice.
