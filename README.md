# hollow

Saves toner by hollowing out the heavy black areas of one-bit pages. The inside of a banner or a
large heading becomes a light pattern, with a solid rim along its edge and around white lettering.
Strokes up to two rims thick, such as small print, are untouched.

It reads and writes binary PBM (P4), with any number of pages in a stream, and reports the dots saved
on standard error. To build it, and try it on a black square of 200 by 200 dots:

    stet build -o tmp/hollow
    (echo P4 200 200; head -c 5000 /dev/zero | LC_ALL=C tr '\0' '\377') > tmp/square.pbm
    tmp/hollow tmp/square.pbm --out tmp/light.pbm

That prints:

    page 1: saved 24,300 of 40,000 black dots (60.7%)
    total for 1 page: saved 24,300 of 40,000 black dots (60.7%)

It also works in a pipeline:

    cat tmp/square.pbm tmp/square.pbm | tmp/hollow --rim 5 --pattern blank > tmp/outlines.pbm

| Option | Default | Meaning |
|-|-|-|
| `-r`, `--rim DOTS` | 10 | Black dots this close to white are kept. The default is 0.4 mm at 600 dots per inch, so use 5 at 300. A narrower rim saves more, and hollows smaller type. |
| `-p`, `--pattern NAME` | `quarter` | How much ink stays inside: `half`, `quarter`, `eighth` or `blank`. |
| `-o`, `--out FILE` | standard output | The file is replaced only if the whole job succeeds. It can't be the file that's named as the input. |

It exits with 0 when the job is done, 1 if the input is damaged, and 2 for a wrong option or a file
that can't be read or written.

It works on 64 dots at a time, and holds about three rims' worth of rows. A job of 200 A4 pages at
600 dots per inch (870 MB) took half a second and under 1 MB of memory.

## What's proved
Dots are removed in one step, which takes a row and the dots that were found to be deep inside it.
For every row:
- That step never turns a white dot black.
- It changes nothing but the deep dots, and of those it leaves just the ones in the pattern.
- The saving that it counts is exactly the number of dots that it removed. The count of a row's black
  dots is exact too.

No input can crash the parser of a page's header.

## What's only tested
- Finding the deep dots, and so that the rim is always kept and thin strokes are untouched.
- Unpacking rows, passing them through the window and packing them again, and adding up the report.
- That rows come out as they go in, and that a 1 GB page needs little memory.
- That damaged input is refused, and that `--out` is all or nothing through a kill, a power loss or a
  failing disk.

The tests compare pages and reports with a dot-by-dot model on generated pages, and with a second
model on full-size ones. Outside the header's parser, indexes and sums that the compiler can't show
to be safe are checked as the program runs.
