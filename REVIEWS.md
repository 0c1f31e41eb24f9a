# Reviews

## 2027-01-08, at 9b68200
One small bug, in `--out` to a pipe. No wrong dot, wrong count or panic was found.

### Bug: `--out` to a pipe holds back finished pages, and drops them if the job then fails
With README.md's `tmp/square.pbm`, and a named pipe in place of a printer:

    mkfifo tmp/printer
    cat tmp/printer > tmp/got &
    (cat tmp/square.pbm; sleep 3) | tmp/main --out tmp/printer &
    sleep 2; wc -c tmp/got; wait

- **Right:** 5,011 bytes, as with `> tmp/printer`. README.md and NOTES.md say that rows come out as
  they go in, and that a page's line comes as that page ends.
- **Got:** 0 bytes, though page 1 had been reported. It only arrived when the input closed. Of a solid
  A4 page, the last 49,600 bytes were held, so a printer would wait for the next page to finish this one.

If the job fails later, what was held never arrives:

    (cat tmp/square.pbm tmp/square.pbm; echo junk) > tmp/bad.pbm
    wc -c < tmp/printer &
    tmp/main tmp/bad.pbm --out tmp/printer

- **Right:** pages 1 and 2 (10,022 bytes), and exit 1 for page 3, as with `> tmp/printer`. A pipe
  can't be all or nothing, so the report is what tells the user which pages went out.
- **Got:** the same report and exit, but 0 bytes. A solid A4 page from standard input, followed by
  junk, was reported and arrived 49,600 bytes short.

### For the owner to decide
README.md or NOTES.md names each of these gaps. Each was tried, and could hurt a user.
- **A job that's cut exactly between pages succeeds.** `(cat tmp/square.pbm; exit 1) | tmp/main --out F`
  replaced a three-page F with one page, and exited with 0. A page maker that dies is quite likely to
  stop between pages. Should there be a way to say how many pages to expect?
- **A pipe hides that the output is the input.** `cat F | tmp/main --out F` replaces the original,
  and exits with 0. `cat F | tmp/main >> F` feeds on its own output: a 26 MB file grew until it met
  the 307 MB limit that was set for the trial.
- **A change that keeps the file's size and time isn't noticed.** With 1 MB overwritten during a job,
  and the time put back, the changed rows were used and the exit was 0.

The owner has already settled CR LF after a header, a file that grows, a report that can't be written,
and thin strokes that merge.

### What was tried
- About 21,000 generated jobs against a new model, each from a file, a pipe and redirected input, and
  to `--out`. About 2,500 had full-size pages, for one to four cores. They mixed rims, patterns, marks
  in dots and millimetres, page ranges, blank pages, single dots at a band's edges, black spare bits
  and long comments. Every page, report and warning matched.
- Pages cut at every byte of their rows, with and without `--skip-blank`. Files cut, overwritten,
  grown, replaced or removed during a job. Links, and the input named as the output in many ways.
- The program piped into itself, partly read input, sockets, non-blocking pipes, pipes that stall for
  two minutes, full and closed outputs, signals, a paused job, and two jobs with one `--out`.
- 10,000 marks, pages 200,000,000 dots high or 80,000,000 wide, and a rim of 19,999 on a page of
  40,000 by 40,000. None took over 2 seconds.
