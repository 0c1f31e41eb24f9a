# hollow

`hollow` is a command that saves toner by hollowing out the heavy black areas of black-and-white pages.
The inside of a banner or a large heading becomes a light pattern, with a solid rim along its edge and
around white lettering. Strokes up to two rims thick, such as small print, are untouched.

## Running it
It reads and writes pages in the binary PBM format (P4), any number of them in one job, and reports the
dots saved on standard error. These commands build it, and try it on a black square of 200 by 200 dots.
Run them, and the later examples, from this folder.

    stet build -o tmp/hollow
    (echo P4 200 200; head -c 5000 /dev/zero | LC_ALL=C tr '\0' '\377') > tmp/square.pbm
    tmp/hollow tmp/square.pbm --out tmp/light.pbm

That prints:

    page 1: saved 24,300 of 40,000 black dots (60.7%)
    total for 1 page: saved 24,300 of 40,000 black dots (60.7%)

It also works in a pipeline:

    cat tmp/square.pbm tmp/square.pbm | tmp/hollow --rim 5 --pattern blank > tmp/outlines.pbm

| Option | Default | Meaning |
|-|-|-|
| `-r`, `--rim DOTS` | 10 | Black dots this close to white are kept. The default is 0.4 mm at 600 dots per inch, so use 5 at 300. A narrower rim saves more, and hollows smaller type. |
| `-p`, `--pattern NAME` | `quarter` | How much ink stays inside: `half`, `quarter`, `eighth` or `blank`. |
| `-o`, `--out FILE` | standard output | A file, which is saved all or nothing, or a pipe, a terminal or another device. |
| `--keep [PAGES:]LEFT,TOP,WIDTH,HEIGHT[mm]` | | Leaves a rectangle solid, on those pages or on every page. |
| `--keep-pages PAGES` | | Leaves whole pages solid. |
| `--dpi N` | | The pages' dots per inch, from 1 to 100,000. Only `mm` uses it, and needs it. |
| `--skip-blank` | | Leaves out the pages that have no black dot. |

Removed dots can't be put back, so it refuses to write to the file that it's reading, whether either
is named or redirected. It can't see through a pipe, so `cat FILE | hollow --out FILE` replaces FILE.

It exits with 0 when the job is done, 1 if the input is damaged, and 2 for a wrong option or a file
that can't be read or written, or that changes while it's being read.

## If a job fails or is stopped
Only a finished job gets a total.

**Standard output, a pipe or a device** gets each row as soon as it's finished, and keeps what it got.
A page gets its line only once all of it has been written, so you can restart after the last page
reported, unless the output then lost it. A pipe's reader may quit with pages unread, and a power cut
may lose the end of a redirected file. A failed write ends the job at once, with a message and 2, or
quietly with 141 if standard output's reader has gone. A signal stops it at once too.

**An ordinary `--out` file** always holds all of its old contents or all of the new pages. The pages go
to a hidden copy, and the last step of saving puts that copy in the file's place. A page's line doesn't
say that the page has been stored anywhere, even in the copy. Only the total does. The file can hold the
new pages without a total, but only after a failure or a stop during that last step.

After Ctrl-C, SIGTERM or SIGHUP, the job removes the copy, leaves the file as it was, and ends by that
signal within two seconds. A huge copy can take longer, since removing it takes as long as the disk
needs: a job that was stopped after 20 GB took 2.05 seconds to end. If all the pages have been
written, it may finish the save first. A job under `nohup` survives a hang-up.

It can't clean up after SIGKILL or another signal, a power cut, or running out of memory. Nor can it if
it's stuck for over a second after the signal, or until a second Ctrl-C. That can happen with a report
that nobody reads, a disk that stalls, or a rim so wide that its rows take gigabytes. Then the file is
still whole, but the hidden copy is left beside it as `.NAME.<hex>.saving~`. If `--out` is a link,
that's beside the file that it leads to.

A copy that's left behind may lack pages that were reported, so run the whole job again. The next job
with the same `--out` removes the copy. To remove all such copies yourself, run this in that folder
while no job is saving there:

    rm -f .*.saving~

## Leaving areas solid
Hollowing splits a bar code's wide bars, so mark what has to stay solid. Say that each invoice has
three pages. The first has a bar code 119 mm from the left and 13 mm from the top, 78 mm wide and
53 mm high, and the third has a square code. Here three black A4 pages stand in for an invoice:

    for page in 1 2 3; do
        echo P4 4960 7016; head -c 4349920 /dev/zero | LC_ALL=C tr '\0' '\377'
    done > tmp/invoices.pbm
    tmp/hollow tmp/invoices.pbm --out tmp/light.pbm --dpi 600 \
        --keep 1-/3:119,13,78,53mm --keep 3-/3:20,250,30,30mm

A marked dot comes out as it went in, and every other dot as it would with no marks. Give `--keep`
and `--keep-pages` as often as you need. Marks may overlap, and any part that's off the page is
ignored.

- A rectangle is in dots, and a page's top left dot is 0,0. With `mm`, all four numbers are whole
  millimetres, and a dot that's even partly inside is marked.
- PAGES is a list, with commas, of `N`, `N-M` (both included) and `N-` (to the job's end). A range
  may end in `/STEP`, so `1-/3` is pages 1, 4, 7 and so on, and `2-7/4` is 2 and 6.

With any mark, the report also says how many dots would have been removed but for the marks. A job
that succeeds warns of each mark that covers no dot of any page. For the square above,
`tmp/hollow tmp/square.pbm --out tmp/light.pbm --keep 0,0,200,100 --keep-pages 3-` prints:

    page 1: saved 12,150 of 40,000 black dots (30.3%), spared 12,150
    warning: --keep-pages 3- is on no page
    total for 1 page: saved 12,150 of 40,000 black dots (30.3%), spared 12,150

## Leaving out blank pages
A mail merge often has an empty page after each letter. With `--skip-blank`, nothing is written of a
page that has no black dot, not even its header. One dot is enough to keep a page. To try it on the
square above and an empty page:

    (cat tmp/square.pbm; echo P4 200 200; head -c 5000 /dev/zero) > tmp/merge.pbm
    tmp/hollow tmp/merge.pbm --out tmp/light.pbm --skip-blank

That prints:

    page 1: saved 24,300 of 40,000 black dots (60.7%)
    page 2 (left out): saved 0 of 0 black dots
    total for 2 pages (1 left out): saved 24,300 of 40,000 black dots (60.7%)

- Pages keep the numbers that they had in the input, in the report and for marks, and the warnings
  are the same as without the option.
- A page that `--keep-pages` names is never left out, so `--keep-pages 2-/2` keeps the blank backs for
  two-sided printing. A `--keep` rectangle doesn't keep a page, however large it is.
- If every page is left out, the output or the `--out` file is empty, and the exit is 0.

## Speed
It works on up to 512 dots at a time, in a buffer of 256 KB, and skips the search in rows that can't
be part of a heavy area. A very wide rim or page needs more memory, about five rims' worth of rows.
If there isn't that much, it exits with 102. A page that's cut short only takes memory in proportion
to the bytes that came, whatever its header says.

These are for an office's print run of 2,000 A4 pages at 600 dots per inch (8.7 GB), on four cores
with AVX-512. The file was already in memory, and the output was thrown away.

| Command | Time | `cat` in its place | Memory |
|-|-|-|-|
| `hollow FILE` | 0.36 s | 0.46 s | 3.6 MB |
| `hollow FILE \| cat` | 2.1 s | 3.1 s | 2.3 MB |
| `cat FILE \| hollow \| cat` | 3.7 s | 3.5 s | 2.2 MB |

With a few marks or `--skip-blank`, it's nearly as fast. Times through pipes vary by a third from run
to run. To measure them yourself, you need Python, the Cairo library and 9 GB of free disk:

    bench/print_run.py 2000 > tmp/job.pbm
    bench/compare.py tmp/job.pbm tmp/hollow cat

It uses up to four cores when it reads a large file, and prints to a standard output that isn't a pipe
or a socket. Every other job runs on one. If other work is keeping the cores busy, one is faster, so
set `STET_CORES=1`.

## What's proved
`stet prove` shows that these hold for every job on one core. The proofs start from options that have
been read, and from pages whose numbers, sizes and bytes are known.

- **The dots.** An unmarked dot with no white within the rim distance takes the pattern, and every
  other dot stays as it is. So a white dot never turns black, and the rim is always kept. A stroke is
  untouched wherever it's at most two rims thick, though a thicker spot where strokes merge can lose
  dots.
- **The marks.** A page gets just the marks that name it. A marked dot never changes, and every other
  dot comes out as it would with no marks.
- **The counts.** A page's black, saved and spared dots are counted exactly, and the total is their sum.
- **Blank pages.** A page is left out exactly when `--skip-blank` is given, it has no black dot, and no
  `--keep-pages` names it.
- **Failures.** If a page's rows are cut short, or a read, a write or the save reports a failure, the
  job gets no total and doesn't exit with 0. A page gets no line if one of its writes has reported a
  failure. With an ordinary `--out` file, though, a failure may not show until after the page's line.
  No input can crash the code that parses a header or a mark.

On several cores, each page is cut into bands of rows. Each band's dots and counts are proved, if the
file doesn't change meanwhile, but whole pages are only tested. No proof shows that a good job finishes.

## What's only tested
`stet test --scripts` compares the program with two slow models, on generated pages and on full-size
ones. These things are tested, and not proved:

- The options and each mark's text mean what this page says, and wrong ones are refused.
- The input is read in order, each page gets the right number and size, and a damaged header or a file
  that changes is noticed.
- On several cores, the bands make up whole pages in order, with the right counts and the right pages
  left out, and one core's failure fails the job.
- The pages reach the output with the right headers, and a pipe or a device gets them promptly. Except
  in an ordinary `--out` file, a page that's reported, and not left out, has already been written whole.
  The input file is never overwritten.
- The report has a line for every page, and its wording, percentages, numbers of pages and warnings
  are right. So is the exit code of each kind of failure.
- An `--out` file is all or nothing through a kill, a power cut or a failing disk. A stopped job
  removes its hidden copy, and ends in time by its signal.
- The program's memory doesn't grow with the job. That's measured on pages of 1 GB, and on jobs of
  over 200,000 pages.
