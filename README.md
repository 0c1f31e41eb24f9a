# hollow

Saves toner by hollowing out the heavy black areas of one-bit pages. The inside of a banner or a
large heading becomes a light pattern, with a solid rim along its edge and around white lettering.
Strokes up to two rims thick, such as small print, are untouched.

It reads and writes binary PBM (P4), with any number of pages in a stream, and reports the dots saved
on standard error. To build it, and try it on a black square of 200 by 200 dots:

    stet build -o tmp/hollow
    (echo P4 200 200; head -c 5000 /dev/zero | LC_ALL=C tr '\0' '\377') > tmp/square.pbm
    tmp/hollow tmp/square.pbm --out tmp/light.pbm

That prints:

    page 1: saved 24,300 of 40,000 black dots (60.7%)
    total for 1 page: saved 24,300 of 40,000 black dots (60.7%)

It also works in a pipeline:

    cat tmp/square.pbm tmp/square.pbm | tmp/hollow --rim 5 --pattern blank > tmp/outlines.pbm

| Option | Default | Meaning |
|-|-|-|
| `-r`, `--rim DOTS` | 10 | Black dots this close to white are kept. The default is 0.4 mm at 600 dots per inch, so use 5 at 300. A narrower rim saves more, and hollows smaller type. |
| `-p`, `--pattern NAME` | `quarter` | How much ink stays inside: `half`, `quarter`, `eighth` or `blank`. |
| `-o`, `--out FILE` | standard output | The file is replaced only if the whole job succeeds. It can't be the file that's named as the input. |

It exits with 0 when the job is done, 1 if the input is damaged, and 2 for a wrong option or a file
that can't be read or written.

## Speed
It works on up to 512 dots at a time, in a buffer of 256 KB, and skips the search in rows that can't
be part of a heavy area. A very wide rim or page needs more memory, about five rims' worth of rows.

These are for an office's print run of 2,000 A4 pages at 600 dots per inch (8.7 GB), on four cores
with AVX-512. The file was already in memory, and the output was thrown away.

| Command | Time | `cat` in its place | Memory |
|-|-|-|-|
| `hollow FILE` | 0.36 s | 0.46 s | 3.6 MB |
| `hollow FILE \| cat` | 2.1 s | 3.1 s | 2.3 MB |
| `cat FILE \| hollow \| cat` | 3.7 s | 3.5 s | 2.2 MB |

Times through pipes vary by a third from run to run. To measure them yourself:

    bench/print_run.py 2000 > tmp/job.pbm
    bench/compare.py tmp/job.pbm tmp/hollow cat

It uses up to four cores when it prints a large file's pages to anything but a pipe or a socket. If
other work is keeping the cores busy, one is faster, so set `STET_CORES=1`.

## What's proved
Dots are removed in one step, which takes a row and the dots that were found to be deep inside it.
For every row:
- That step never turns a white dot black.
- It changes nothing but the deep dots, and of those it leaves just the ones in the pattern.
- The saving that it counts is exactly the number of dots that it removed. The count of the black dots
  in any rows is exact too.

No input can crash the parser of a page's header.

## What's only tested
- Finding the deep dots, and so that the rim is always kept and thin strokes are untouched.
- Choosing the rows to skip, passing the others through the window, and adding up the report.
- That pages which are shared among cores come out whole and in order.
- That rows come out as they go in, and that a 1 GB page needs little memory.
- That damaged input is refused, and that `--out` is all or nothing through a kill, a power loss or a
  failing disk.

The tests compare pages and reports with a dot-by-dot model on generated pages, and with a second
model on full-size ones. Outside the header's parser, indexes and sums that the compiler can't show
to be safe are checked as the program runs.
