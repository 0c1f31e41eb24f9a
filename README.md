# hollow

Saves toner by hollowing out the heavy black areas of one-bit pages. The inside of a banner or a
large heading becomes a light pattern, with a solid rim along its edge and around white lettering.
Strokes up to two rims thick, such as small print, are untouched.

It reads and writes binary PBM (P4), with any number of pages in a stream, and reports the dots saved
on standard error. To build it, and try it on a black square of 200 by 200 dots:

    stet build -o tmp/hollow
    (echo P4 200 200; head -c 5000 /dev/zero | LC_ALL=C tr '\0' '\377') > tmp/square.pbm
    tmp/hollow tmp/square.pbm --out tmp/light.pbm

That prints:

    page 1: saved 24,300 of 40,000 black dots (60.7%)
    total for 1 page: saved 24,300 of 40,000 black dots (60.7%)

It also works in a pipeline:

    cat tmp/square.pbm tmp/square.pbm | tmp/hollow --rim 5 --pattern blank > tmp/outlines.pbm

| Option | Default | Meaning |
|-|-|-|
| `-r`, `--rim DOTS` | 10 | Black dots this close to white are kept. The default is 0.4 mm at 600 dots per inch, so use 5 at 300. A narrower rim saves more, and hollows smaller type. |
| `-p`, `--pattern NAME` | `quarter` | How much ink stays inside: `half`, `quarter`, `eighth` or `blank`. |
| `-o`, `--out FILE` | standard output | The file is replaced only if the whole job succeeds. |

Removed dots can't be put back, so it refuses to write to the file that it's reading, whether either
is named or redirected. It can't see through a pipe, so `cat FILE | hollow --out FILE` replaces FILE.

It exits with 0 when the job is done, 1 if the input is damaged, and 2 for a wrong option or a file
that can't be read or written, or that changes while it's being read.

## Speed
It works on up to 512 dots at a time, in a buffer of 256 KB, and skips the search in rows that can't
be part of a heavy area. A very wide rim or page needs more memory, about five rims' worth of rows.
If there isn't that much, it exits with 102.

These are for an office's print run of 2,000 A4 pages at 600 dots per inch (8.7 GB), on four cores
with AVX-512. The file was already in memory, and the output was thrown away.

| Command | Time | `cat` in its place | Memory |
|-|-|-|-|
| `hollow FILE` | 0.36 s | 0.46 s | 3.6 MB |
| `hollow FILE \| cat` | 2.1 s | 3.1 s | 2.3 MB |
| `cat FILE \| hollow \| cat` | 3.7 s | 3.5 s | 2.2 MB |

Times through pipes vary by a third from run to run. To measure them yourself:

    bench/print_run.py 2000 > tmp/job.pbm
    bench/compare.py tmp/job.pbm tmp/hollow cat

It uses up to four cores when it prints a large file's pages to anything but a pipe or a socket. If
other work is keeping the cores busy, one is faster, so set `STET_CORES=1`.

## What's proved
A large file's pages are shared among cores in *batches*, and each page is cut into *bands* of rows.

`src/rules.stet` says, dot by dot, what a page has to become. A dot with no white within the rim
distance takes the pattern, and every other dot stays as it is. For every page, rim and pattern:
- The rows that are written are exactly that, however the input is cut into pieces. That covers the
  vector code, the rows that are skipped, and each band of a page that's shared among cores.
- So a white dot never turns black, and a black dot within the rim distance of white is always kept.
- A stroke that's up to two rims thick is untouched, measured across, down or diagonally.
- The black dots and the saving that are counted for a page, or for a band, are exact. The saving is
  the number of dots that turned from black to white.
- On one core, each page's line in the report is made from its own counts, and the total from their
  sum. On several, a band's counts are added to its page's and its batch's, and the total has what
  each batch returns. Each line's text gives the two counts.

And of a job as a whole:
- On one core, a page with bytes missing never succeeds. On several, a band that was only partly
  read is never printed.
- Rows that are read from a file are only used if its size and time are unchanged after that read.
- If a page or a batch fails, or reading the input or saving the output reports a failure, the job
  gets no total, and doesn't exit with 0.
- The plan for sharing a file gives the cores at most 1 MB of buffers, and a batch lists at most 512
  pages. At most two rims of rows stay in the input's buffer for the filter to finish, and that
  buffer only grows with what's asked of it. The filter's own working rows aren't counted here.
- No input can crash the parser of a page's header.

## Where the proofs stop
- On one core, they start at the bytes that reads have put in the input's buffer, and at the header
  that the parser returned. They end at `job.pass_on`, which hands bytes to the output. A write that
  went round that function wouldn't be seen.
- On several cores, they cover one band at a time, from the file to standard output, if the file
  doesn't change meanwhile. Bands are proved to be dealt in order and without gaps, but not that
  each one is then printed and counted, in that order.
- They don't show that a good job finishes. Outside the header's parser, indexes and sums that the
  compiler can't show to be safe are checked as the program runs.

## What's only tested
- Reading a file or a pipe in order, what a header means and how it's written, and finding where
  each page of a batch begins.
- That bands come out in order, that a shared page's line and its batch's total have all their
  bands, and that one core's failure fails the batch.
- That a change to the file shows in its size or time, and that they're compared with those that it
  had when it was opened.
- That the whole program's memory doesn't grow with the job. It's measured on a 1 GB page, and on
  jobs of over 200,000 pages from files and pipes, on one core and on four.
- That the pages are never written to the input file.
- That rows come out as they go in.
- The report's percentages, its count of pages and the rest of its wording.
- That a damaged header is refused, which exit code a failure gets, and that `--out` is all or
  nothing through a kill, a power loss or a failing disk.

The tests also compare pages and reports with a dot-by-dot model on generated pages, and with a
second model on full-size ones.
