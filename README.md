# hollow

Saves toner by hollowing out the heavy black areas of one-bit pages. The inside of a banner or a
large heading becomes a light pattern, with a solid rim along its edge and around white lettering.
Strokes up to two rims thick, such as small print, are untouched.

It reads and writes binary PBM (P4), with any number of pages in a stream, and reports the dots saved
on standard error. To build it, and try it on a black square of 200 by 200 dots:

    stet build -o tmp/hollow
    (echo P4 200 200; head -c 5000 /dev/zero | LC_ALL=C tr '\0' '\377') > tmp/square.pbm
    tmp/hollow tmp/square.pbm --out tmp/light.pbm

That prints:

    page 1: saved 24,300 of 40,000 black dots (60.7%)
    total for 1 page: saved 24,300 of 40,000 black dots (60.7%)

It also works in a pipeline:

    cat tmp/square.pbm tmp/square.pbm | tmp/hollow --rim 5 --pattern blank > tmp/outlines.pbm

| Option | Default | Meaning |
|-|-|-|
| `-r`, `--rim DOTS` | 10 | Black dots this close to white are kept. The default is 0.4 mm at 600 dots per inch, so use 5 at 300. A narrower rim saves more, and hollows smaller type. |
| `-p`, `--pattern NAME` | `quarter` | How much ink stays inside: `half`, `quarter`, `eighth` or `blank`. |
| `-o`, `--out FILE` | standard output | A file, which is saved all or nothing, or a pipe, a terminal or another device. |
| `--keep [PAGES:]LEFT,TOP,WIDTH,HEIGHT[mm]` | | Leaves a rectangle solid, on those pages or on every page. |
| `--keep-pages PAGES` | | Leaves whole pages solid. |
| `--dpi N` | | The pages' dots per inch, from 1 to 100,000. Only `mm` uses it, and needs it. |
| `--skip-blank` | | Leaves out the pages that have no black dot. |

Removed dots can't be put back, so it refuses to write to the file that it's reading, whether either
is named or redirected. It can't see through a pipe, so `cat FILE | hollow --out FILE` replaces FILE.

It exits with 0 when the job is done, 1 if the input is damaged, and 2 for a wrong option or a file
that can't be read or written, or that changes while it's being read.

## If a job fails or is stopped
Only a finished job gets a total.

**Standard output, a pipe or a device** gets each row as soon as it's finished, and keeps what it got.
A page gets its line only once all of it has been written, so you can restart after the last page
reported. A failed write ends the job at once, with 2, or with 141 if standard output's reader has
gone. A signal stops it at once too.

**An ordinary `--out` file** always holds all of its old contents or all of the new pages. The pages go
to a hidden copy, and their lines come as they do. The last step of saving puts that copy in the
file's place. Only a failure or a stop during that last step can leave the new pages without a total.

After Ctrl-C, SIGTERM or SIGHUP, the job removes the copy, leaves the file as it was, and ends by that
signal within two seconds. If all the pages have been written, it may finish the save first. A job
under `nohup` survives a hang-up.

It can't clean up after SIGKILL or another signal, a power cut, or running out of memory. Nor can it if
it's stuck for over a second after the signal, or until a second Ctrl-C. That can happen with a report
that nobody reads, a disk that stalls, or a rim so wide that its rows take gigabytes. Then the file is
still whole, but the pages so far are left beside it in `.NAME.<hex>.saving~`. If `--out` is a link,
that's beside the file that it leads to. The next job with the same `--out` removes the copy. To remove
all such copies yourself, run this in that folder while no job is saving there:

    rm -f .*.saving~

## Leaving areas solid
Hollowing splits a bar code's wide bars, so mark what has to stay solid. Say that each invoice has
three pages. The first has a bar code 119 mm from the left and 13 mm from the top, 78 mm wide and
53 mm high, and the third has a square code:

    tmp/hollow invoices.pbm --out light.pbm --dpi 600 \
        --keep 1-/3:119,13,78,53mm --keep 3-/3:20,250,30,30mm

A marked dot comes out as it went in, and every other dot as it would with no marks. Give `--keep`
and `--keep-pages` as often as you need. Marks may overlap, and any part that's off the page is
ignored.

- A rectangle is in dots, and a page's top left dot is 0,0. With `mm`, all four numbers are whole
  millimetres, and a dot that's even partly inside is marked.
- PAGES is a list, with commas, of `N`, `N-M` (both included) and `N-` (to the job's end). A range
  may end in `/STEP`, so `1-/3` is pages 1, 4, 7 and so on, and `2-7/4` is 2 and 6.

With any mark, the report also says how many dots would have been removed but for the marks. A job
that succeeds warns of each mark that covers no dot of any page. For the square above,
`tmp/hollow tmp/square.pbm --out tmp/light.pbm --keep 0,0,200,100 --keep-pages 3-` prints:

    page 1: saved 12,150 of 40,000 black dots (30.3%), spared 12,150
    warning: --keep-pages 3- is on no page
    total for 1 page: saved 12,150 of 40,000 black dots (30.3%), spared 12,150

## Leaving out blank pages
A mail merge often has an empty page after each letter. With `--skip-blank`, nothing is written of a
page that has no black dot, not even its header. One dot is enough to keep a page. To try it on the
square above and an empty page:

    (cat tmp/square.pbm; echo P4 200 200; head -c 5000 /dev/zero) > tmp/merge.pbm
    tmp/hollow tmp/merge.pbm --out tmp/light.pbm --skip-blank

That prints:

    page 1: saved 24,300 of 40,000 black dots (60.7%)
    page 2 (left out): saved 0 of 0 black dots
    total for 2 pages (1 left out): saved 24,300 of 40,000 black dots (60.7%)

- Pages keep the numbers that they had in the input, in the report and for marks, and the warnings
  are the same as without the option.
- A page that `--keep-pages` names is never left out, so `--keep-pages 2-/2` keeps the blank backs for
  two-sided printing. A `--keep` rectangle doesn't keep a page, however large it is.
- If every page is left out, the output or the `--out` file is empty, and the exit is 0.

## Speed
It works on up to 512 dots at a time, in a buffer of 256 KB, and skips the search in rows that can't
be part of a heavy area. A very wide rim or page needs more memory, about five rims' worth of rows.
If there isn't that much, it exits with 102. A page that's cut short only takes memory in proportion
to the bytes that came, whatever its header says.

These are for an office's print run of 2,000 A4 pages at 600 dots per inch (8.7 GB), on four cores
with AVX-512. The file was already in memory, and the output was thrown away.

| Command | Time | `cat` in its place | Memory |
|-|-|-|-|
| `hollow FILE` | 0.36 s | 0.46 s | 3.6 MB |
| `hollow FILE \| cat` | 2.1 s | 3.1 s | 2.3 MB |
| `cat FILE \| hollow \| cat` | 3.7 s | 3.5 s | 2.2 MB |

With a few marks or `--skip-blank`, it's nearly as fast. Times through pipes vary by a third from run
to run. To measure them yourself:

    bench/print_run.py 2000 > tmp/job.pbm
    bench/compare.py tmp/job.pbm tmp/hollow cat

It uses up to four cores when it prints a large file's pages to anything but a pipe or a socket. If
other work is keeping the cores busy, one is faster, so set `STET_CORES=1`.

## What's proved
On several cores, a file is filtered in *batches* of pages, and each page is cut into *bands* of rows.

**What a page becomes.** An unmarked dot with no white within the rim distance takes the pattern, and
every other dot stays as it is. `src/rules.stet` states that rule. For every page, rim, pattern and
set of marked areas:
- The rows that are written, of a page or of a band, follow that rule exactly.
- So a white dot never turns black, and a black dot within the rim distance of white is always kept.
- A stroke is untouched wherever it's at most two rims thick, measured across, down or diagonally.
  Where thin strokes merge into a thicker spot, that spot can lose dots.
- A marked dot never changes, and every other dot comes out as it would with no marks.

**The report.**
- The counts of black, saved and spared dots are exact, for a page on one core and for a band on
  several. The saving is the number of dots that turned from black to white, and saved plus spared is
  what would be saved with no marks.
- On one core, a page's line gives its own counts, and the total gives their sum.

**Marks,** once the options have been read.
- No mark is dropped. A page gets the area of each mark that names its number, and no other.
- A range such as `2-7/4` names just its first page and those a whole number of steps later, up to
  its end.
- A stretch of millimetres becomes exactly the dots that are even partly inside it.
- A mark counts as on a page exactly when it covers at least one of that page's dots.

**Blank pages,** once the options have been read.
- On one core, a page is left out exactly when `--skip-blank` is given, the page has no black dot, and
  no `--keep-pages` names its number. Nothing of it is written. Every other page is written whole, as
  it would be without the option.
- On several, the same holds if the bands come out in order, and each is told rightly whether the page
  above it is white.
- A page's line says "left out" under just those three conditions, going by its count of black dots.

**Failures and memory.**
- On one core, a page whose rows are cut short never succeeds. On several, a band that was only partly
  read is never printed.
- Rows that are read from a file are only used if its size and time are unchanged after that read.
- If a page or a batch fails, or reading the input or saving the output reports a failure, the job
  gets no total and no warnings, and doesn't exit with 0.
- On one core, a page gets no line if any of its writes reported a failure. A write to standard output
  only succeeds once its bytes have left the program.
- No input can crash the code that parses a page's header or a mark.
- On several cores, the buffers for reading take at most 1 MB in all, and a batch has at most 512
  pages. On one, the filter leaves at most two rims of rows waiting in the input's buffer. Neither
  limit counts the filter's own working rows.
- On one core, the window among those working rows never has room for more rows than the page has had
  so far, whatever its header says.

## Where the proofs stop
- On one core, they start from a page's width and height, and the bytes that were read for it. They
  end at `output.pass_on`, which hands bytes to the output, and say nothing of any other write.
- On several cores, they cover one band at a time, from the file to standard output, if the file
  doesn't change meanwhile.
- They don't show that a good job finishes. Outside the two parsers, indexes and sums that the
  compiler can't show to be safe are checked as the program runs.

## What's only tested
- Reading a file or a pipe in order, finding where each page begins, taking its width and height from
  its header, and the form of the header that's written.
- That each page gets the right number. That number decides its marks, and whether `--keep-pages`
  keeps it when it's blank.
- What the text of a mark means: where its rectangle's sides are, that `--keep-pages` covers the whole
  page, that a list names just the pages of its ranges, and which texts are refused.
- That the warnings are of just the marks that were on no page, in order and as typed.
- On several cores, that every band is printed and counted, in order, and is told rightly whether the
  page above it is white, and that one core's failure fails the batch. So whole pages, their lines and
  the total are only tested there.
- That the report's lines are printed, one for every page. Its percentages, the total's counts of
  pages and of pages left out, and the rest of its wording.
- That `--skip-blank` changes no warning, and what it writes of a page that's cut short.
- That a change to the file shows in its size or time, and that they're compared with those that it
  had when it was opened.
- That the whole program's memory doesn't grow with the job, with a mark's height or range of pages,
  or with the white rows that `--skip-blank` holds back. It's measured on 1 GB pages, and on jobs of
  over 200,000 pages from files and pipes, on one core and on four.
- That the pages are never written to the input file.
- That rows come out as they go in.
- That a pipe or a device that `--out` names gets the same bytes as standard output, as promptly.
- That each output is given the right kind of write, so that a reported page has really been written
  whole, and that a failed write ends the job without waiting for input.
- That the input's buffer only grows as bytes come, and that the other working rows wait for a whole row.
- That a header that's damaged or cut short is refused, and which exit code a failure gets.
- That an `--out` file is all or nothing through a kill, a power loss or a failing disk, and telling
  an ordinary file from a pipe or a device.
- That a stopped job removes its hidden copy, and ends in time by its signal.

The tests also compare pages and reports with a dot-by-dot model on generated pages, and with a
second model on full-size ones.
