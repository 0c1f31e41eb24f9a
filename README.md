# hollow

Saves toner by hollowing out the heavy black areas of one-bit pages. The inside of a banner or a
large heading becomes a light pattern, with a solid rim along its edge and around white lettering.
Strokes up to two rims thick, such as small print, are untouched.

It reads and writes binary PBM (P4), with any number of pages in a stream, and reports the dots saved
on standard error. To build it, and try it on a black square of 200 by 200 dots:

    stet build -o tmp/hollow
    (echo P4 200 200; head -c 5000 /dev/zero | LC_ALL=C tr '\0' '\377') > tmp/square.pbm
    tmp/hollow tmp/square.pbm --out tmp/light.pbm

That prints:

    page 1: saved 24,300 of 40,000 black dots (60.7%)
    total for 1 page: saved 24,300 of 40,000 black dots (60.7%)

It also works in a pipeline:

    cat tmp/square.pbm tmp/square.pbm | tmp/hollow --rim 5 --pattern blank > tmp/outlines.pbm

| Option | Default | Meaning |
|-|-|-|
| `-r`, `--rim DOTS` | 10 | Black dots this close to white are kept. The default is 0.4 mm at 600 dots per inch, so use 5 at 300. A narrower rim saves more, and hollows smaller type. |
| `-p`, `--pattern NAME` | `quarter` | How much ink stays inside: `half`, `quarter`, `eighth` or `blank`. |
| `-o`, `--out FILE` | standard output | The file is replaced only if the whole job succeeds. |
| `--keep [PAGES:]LEFT,TOP,WIDTH,HEIGHT[mm]` | | Leaves a rectangle solid, on those pages or on every page. |
| `--keep-pages PAGES` | | Leaves whole pages solid. |
| `--dpi N` | | The pages' dots per inch, from 1 to 100,000. Only `mm` uses it, and needs it. |
| `--skip-blank` | | Leaves out the pages that have no black dot. |

Removed dots can't be put back, so it refuses to write to the file that it's reading, whether either
is named or redirected. It can't see through a pipe, so `cat FILE | hollow --out FILE` replaces FILE.

It exits with 0 when the job is done, 1 if the input is damaged, and 2 for a wrong option or a file
that can't be read or written, or that changes while it's being read.

## Leaving areas solid
Hollowing splits a bar code's wide bars, so mark what has to stay solid. Say that each invoice has
three pages. The first has a bar code 119 mm from the left and 13 mm from the top, 78 mm wide and
53 mm high, and the third has a square code:

    tmp/hollow invoices.pbm --out light.pbm --dpi 600 \
        --keep 1-/3:119,13,78,53mm --keep 3-/3:20,250,30,30mm

A marked dot comes out as it went in, and every other dot as it would with no marks. Give `--keep`
and `--keep-pages` as often as you need. Marks may overlap, and any part that's off the page is
ignored.

- A rectangle is in dots, and a page's top left dot is 0,0. With `mm`, all four numbers are whole
  millimetres, and a dot that's even partly inside is marked.
- PAGES is a list, with commas, of `N`, `N-M` (both included) and `N-` (to the job's end). A range
  may end in `/STEP`, so `1-/3` is pages 1, 4, 7 and so on, and `2-7/4` is 2 and 6.

With any mark, the report also says how many dots would have been removed but for the marks. A job
that succeeds warns of each mark that covers no dot of any page. For the square above,
`tmp/hollow tmp/square.pbm --out tmp/light.pbm --keep 0,0,200,100 --keep-pages 3-` prints:

    page 1: saved 12,150 of 40,000 black dots (30.3%), spared 12,150
    warning: --keep-pages 3- is on no page
    total for 1 page: saved 12,150 of 40,000 black dots (30.3%), spared 12,150

## Leaving out blank pages
A mail merge often has an empty page after each letter. With `--skip-blank`, nothing is written of a
page that has no black dot, not even its header. One dot is enough to keep a page. To try it on the
square above and an empty page:

    (cat tmp/square.pbm; echo P4 200 200; head -c 5000 /dev/zero) > tmp/merge.pbm
    tmp/hollow tmp/merge.pbm --out tmp/light.pbm --skip-blank

That prints:

    page 1: saved 24,300 of 40,000 black dots (60.7%)
    page 2 (left out): saved 0 of 0 black dots
    total for 2 pages (1 left out): saved 24,300 of 40,000 black dots (60.7%)

- Pages keep the numbers that they had in the input, in the report and for marks, and the warnings
  are the same as without the option.
- A page that `--keep-pages` names is never left out, so `--keep-pages 2-/2` keeps the blank backs for
  two-sided printing. A `--keep` rectangle doesn't keep a page, however large it is.
- If every page is left out, the output or the `--out` file is empty, and the exit is 0.

## Speed
It works on up to 512 dots at a time, in a buffer of 256 KB, and skips the search in rows that can't
be part of a heavy area. A very wide rim or page needs more memory, about five rims' worth of rows.
If there isn't that much, it exits with 102.

These are for an office's print run of 2,000 A4 pages at 600 dots per inch (8.7 GB), on four cores
with AVX-512. The file was already in memory, and the output was thrown away.

| Command | Time | `cat` in its place | Memory |
|-|-|-|-|
| `hollow FILE` | 0.36 s | 0.46 s | 3.6 MB |
| `hollow FILE \| cat` | 2.1 s | 3.1 s | 2.3 MB |
| `cat FILE \| hollow \| cat` | 3.7 s | 3.5 s | 2.2 MB |

With a few marks or `--skip-blank`, it's nearly as fast. Times through pipes vary by a third from run
to run. To measure them yourself:

    bench/print_run.py 2000 > tmp/job.pbm
    bench/compare.py tmp/job.pbm tmp/hollow cat

It uses up to four cores when it prints a large file's pages to anything but a pipe or a socket. If
other work is keeping the cores busy, one is faster, so set `STET_CORES=1`.

## What's proved
A large file's pages are shared among cores in *batches*, and each page is cut into *bands* of rows.

`src/rules.stet` says, dot by dot, what a page has to become. An unmarked dot with no white within
the rim distance takes the pattern, and every other dot stays as it is. For every page, rim, pattern
and set of marked areas:
- The rows that are written are exactly that, however the input is cut into pieces. That covers the
  vector code, the rows that are skipped, and each band of a page that's shared among cores.
- So a white dot never turns black, and a black dot within the rim distance of white is always kept.
- A stroke that's up to two rims thick is untouched, measured across, down or diagonally.
- A marked dot never changes, and every other dot comes out as it would with no marks.
- The black, saved and spared dots that are counted for a page, or for a band, are exact. The saving
  is the number of dots that turned from black to white, and saved plus spared is what the page would
  save with no marks.
- On one core, each page's line in the report is made from its own counts, and the total from their
  sum. On several, a band's counts are added to its page's and its batch's, and the total has what
  each batch returns. Each line's text gives the saved and black dots, and ends with the spared ones
  if there are marks.

Of marks, once the options have been read:
- No mark is dropped, and a page gets the area of each mark that names it, and no other.
- A range has its first page, and just those that are a whole number of steps later, up to any last.
- A stretch of millimetres becomes exactly the dots that are even partly inside it.
- The test of whether a mark covers any dot of a given page is exact.

Of blank pages, once the options have been read:
- A page may be left out just if `--skip-blank` is given and no `--keep-pages` names it.
- On one core, nothing is written of such a page if it has no black dot. Every other page is written
  whole, as it would be without the option.
- On several, a band is given whether its page is white above it. If that's right, and the bands take
  their turns in order, what they print adds up to the same.
- A page's line says "left out", and 1 is added to the job's or the batch's count, just if the page
  may be left out and its count of black dots is 0. The total's line gives the job's count.

And of a job as a whole:
- On one core, a page with bytes missing never succeeds. On several, a band that was only partly
  read is never printed.
- Rows that are read from a file are only used if its size and time are unchanged after that read.
- If a page or a batch fails, or reading the input or saving the output reports a failure, the job
  gets no total and no warnings, and doesn't exit with 0.
- The plan for sharing a file gives the cores at most 1 MB of buffers, and a batch lists at most 512
  pages. At most two rims of rows stay in the input's buffer for the filter to finish, and that
  buffer only grows with what's asked of it. The filter's own working rows aren't counted here.
- No input can crash the parser of a page's header, or of a mark.

## Where the proofs stop
- On one core, they start at the bytes that reads have put in the input's buffer, and at the header
  that the parser returned. They end at `output.pass_on`, which hands bytes to the output. A write
  that went round that function wouldn't be seen.
- On several cores, they cover one band at a time, from the file to standard output, if the file
  doesn't change meanwhile. Bands are proved to be dealt in order and without gaps, but not that
  each one is then printed and counted, in that order.
- They don't show that a good job finishes. Outside those parsers, indexes and sums that the
  compiler can't show to be safe are checked as the program runs.

## What's only tested
- Reading a file or a pipe in order, what a header means and how it's written, and finding where
  each page of a batch begins.
- What the text of a mark means, from its numbers to its rectangle's sides, which texts are refused,
  and that a mark names the pages of all its ranges.
- That the warnings are of just the marks that were on no page, in order and as typed.
- That bands come out in order, that a shared page's line and its batch's total have all their
  bands, and that one core's failure fails the batch.
- That a band is told rightly whether its page is white above it, and that the counts of pages left
  out start at 0 and each batch returns its own.
- That `--skip-blank` changes no warning, and what it writes of a page that's cut short.
- That a change to the file shows in its size or time, and that they're compared with those that it
  had when it was opened.
- That the whole program's memory doesn't grow with the job, with a mark's height or range of pages,
  or with the white rows that `--skip-blank` holds back. It's measured on 1 GB pages, and on jobs of
  over 200,000 pages from files and pipes, on one core and on four.
- That the pages are never written to the input file.
- That rows come out as they go in.
- The report's percentages, its count of pages and the rest of its wording.
- That a damaged header is refused, which exit code a failure gets, and that `--out` is all or
  nothing through a kill, a power loss or a failing disk.

The tests also compare pages and reports with a dot-by-dot model on generated pages, and with a
second model on full-size ones.
