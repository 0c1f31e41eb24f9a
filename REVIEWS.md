# Reviews

## 2027-01-08, at 9b68200
One small bug, in `--out` to a pipe. No wrong dot, wrong count or panic was found.

### Bug: `--out` to a pipe holds back finished pages, and drops them if the job then fails
With README.md's `tmp/square.pbm`, and a named pipe in place of a printer:

    mkfifo tmp/printer
    cat tmp/printer > tmp/got &
    (cat tmp/square.pbm; sleep 3) | tmp/main --out tmp/printer &
    sleep 2; wc -c tmp/got; wait

- **Right:** 5,011 bytes, as with `> tmp/printer`. README.md and NOTES.md say that rows come out as
  they go in, and that a page's line comes as that page ends.
- **Got:** 0 bytes, though page 1 had been reported. It only arrived when the input closed. Of a solid
  A4 page, the last 49,600 bytes were held, so a printer would wait for the next page to finish this one.

If the job fails later, what was held never arrives:

    (cat tmp/square.pbm tmp/square.pbm; echo junk) > tmp/bad.pbm
    wc -c < tmp/printer &
    tmp/main tmp/bad.pbm --out tmp/printer

- **Right:** pages 1 and 2 (10,022 bytes), and exit 1 for page 3, as with `> tmp/printer`. A pipe
  can't be all or nothing, so the report is what tells the user which pages went out.
- **Got:** the same report and exit, but 0 bytes. A solid A4 page from standard input, followed by
  junk, was reported and arrived 49,600 bytes short.

### For the owner to decide
README.md or NOTES.md names each of these gaps. Each was tried, and could hurt a user.
- **A job that's cut exactly between pages succeeds.** `(cat tmp/square.pbm; exit 1) | tmp/main --out F`
  replaced a three-page F with one page, and exited with 0. A page maker that dies is quite likely to
  stop between pages. Should there be a way to say how many pages to expect?
- **A pipe hides that the output is the input.** `cat F | tmp/main --out F` replaces the original,
  and exits with 0. `cat F | tmp/main >> F` feeds on its own output: a 26 MB file grew until it met
  the 307 MB limit that was set for the trial.
- **A change that keeps the file's size and time isn't noticed.** With 1 MB overwritten during a job,
  and the time put back, the changed rows were used and the exit was 0.

The owner has already settled CR LF after a header, a file that grows, a report that can't be written,
and thin strokes that merge.

### What was tried
- About 21,000 generated jobs against a new model, each from a file, a pipe and redirected input, and
  to `--out`. About 2,500 had full-size pages, for one to four cores. They mixed rims, patterns, marks
  in dots and millimetres, page ranges, blank pages, single dots at a band's edges, black spare bits
  and long comments. Every page, report and warning matched.
- Pages cut at every byte of their rows, with and without `--skip-blank`. Files cut, overwritten,
  grown, replaced or removed during a job. Links, and the input named as the output in many ways.
- The program piped into itself, partly read input, sockets, non-blocking pipes, pipes that stall for
  two minutes, full and closed outputs, signals, a paused job, and two jobs with one `--out`.
- 10,000 marks, pages 200,000,000 dots high or 80,000,000 wide, and a rim of 19,999 on a page of
  40,000 by 40,000. None took over 2 seconds.

## 2027-01-08, second review, at d31871d
The code is the same as above. One more small bug, in the report of a job whose output fails. No wrong
dot or wrong count was found.

### Bug: a page is reported although its last write failed
A limit on the file's size stands in for a disk that fills, 644 bytes before the end of page 20:

    bench/print_run.py 20 > tmp/job.pbm
    (ulimit -f 84959; STET_CORES=1 tmp/main tmp/job.pbm > tmp/cut.pbm)    # in bash

- **Right:** lines for pages 1 to 19, and then the error, as with `STET_CORES=4` or from a pipe. Page 20
  never ended, and TICKET.md says that the report is the same on any number of cores.
- **Got:** also `page 20: saved 13,984,534 of 20,061,181 black dots (69.7%)`, though that page is cut
  short. Someone who goes on from the last page reported would miss it.

The job does exit with 2, and has no total. With A4 pages it's rare: a cut one byte before the end of
each of the other 19 was reported rightly. Small pages show it readily, as in
`tmp/main tmp/square.pbm > /dev/full`, which reports page 1 with nothing written. With
`(cat tmp/square.pbm; sleep 3) | tmp/main > /dev/full`, the error only comes once the input closes.

### The first review's bug reaches devices too
`tmp/main tmp/bad.pbm --out >(wc -c)` reports two pages and sends 0 bytes. A terminal device, in place
of a printer's port, also got nothing of a reported page that was followed by junk.

### For the owner to decide
The three gaps above still stand. README.md and NOTES.md don't name these two.
- **A stopped `--out` job leaves its pages in a hidden file.** After Ctrl-C, SIGTERM, SIGHUP or running
  out of memory, a 20-page job left 87 MB in `.NAME.<hex>.saving~`, beside the output. The next job with
  the same `--out` removes it. If each job has a new name, copies of the letters pile up unseen.
- **A job can fail after `--out` has been replaced.** With an I/O error injected into the folder's last
  sync, the exit was 2 and there was no total, but the file had all the new pages. README.md says that
  it's replaced only if the whole job succeeds.

### What was tried
- 650 generated jobs against a new model, each with AVX-512 and also under valgrind, which has AVX2 but
  not AVX-512. They had rims up to 500, slanted edges, pages about two rims wide, mixed paper sizes,
  marks and blank pages. All matched. Rows that look like headers or comments came out right too.
- 2,000 A4 pages (8.7 GB) from a file, from a pipe and to `--out`, with marks across the batches' ends.
- About 200 runs with a failure injected into a read, write, sync, rename, lock or open. None exited
  with 0 and wrong pages, or left part of a job under the `--out` name.
- `--out` with private files, dangling links, descriptors, and long or non-UTF-8 names. Closed standard
  streams, file times from 1901 to 2446, and named pipes whose other end opens two minutes late.
- Odd spellings of options, odd values of `STET_CORES`, and limits on memory, stack and open files.
- Speed on busy cores, with eight jobs at once, and with rims from 1 to the limit. The slowest was
  100,000 small pages with 20,000 marks, which took 9 seconds, against 0.3 with no marks.
