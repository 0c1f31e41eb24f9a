#!/usr/bin/env python3
# Writes an office's print run to standard output, as A4 pages at 600 dots per inch. Of every ten
# pages, five are body text, four add a banner and bold headings, and one is a mostly black flyer.
# The system's Cairo library draws the type.
#
# Usage: print_run.py PAGES
import ctypes
import ctypes.util
import random
import sys

WIDTH, HEIGHT, MARGIN = 4960, 7016, 590
WORDS = """the of and to in that for with on as by at from this which will have been office quarterly
    meeting budget report printing customers schedule Monday review department 2,450 figures,
    approved. Management supplies invoice delivery between following""".split()

cairo = ctypes.CDLL(ctypes.util.find_library("cairo"))
rng = random.Random(1)


def call(name, *arguments):
    function = getattr(cairo, "cairo_" + name)
    function.restype = ctypes.c_void_p
    converted = (ctypes.c_double(a) if isinstance(a, float) else a for a in arguments)
    return ctypes.c_void_p(function(*converted))


class Page:
    def __init__(self):
        one_bit = 3
        self.surface = call("image_surface_create", one_bit, WIDTH, HEIGHT)
        self.pen = call("create", self.surface)

    def ink(self, is_black):
        over, clear = 2, 0
        call("set_operator", self.pen, over if is_black else clear)

    def banner(self, top, height):
        self.ink(True)
        call("rectangle", self.pen, 300.0, float(top), WIDTH - 600.0, float(height))
        call("fill", self.pen)

    def line(self, baseline, points, is_bold=False, is_black=True):
        self.ink(is_black)
        call("select_font_face", self.pen, b"sans" if is_bold else b"serif", 0, int(is_bold))
        call("set_font_size", self.pen, points * 600 / 72)
        letters = int((WIDTH - 2 * MARGIN) / (points * (5.2 if is_bold else 4.4)))
        call("move_to", self.pen, float(MARGIN), float(baseline))
        call("text_path", self.pen, " ".join(rng.choices(WORDS, k=30))[:letters].encode())
        call("fill", self.pen)

    def body(self, top, bottom):
        for baseline in range(top, bottom, 115):
            if rng.randrange(9):  # The other lines are gaps between paragraphs.
                self.line(baseline, 11)

    def pbm(self):
        call("surface_flush", self.surface)
        rows = ctypes.string_at(call("image_surface_get_data", self.surface), WIDTH // 8 * HEIGHT)
        mirrored = bytes(int(f"{byte:08b}"[::-1], 2) for byte in range(256))
        return b"P4\n%d %d\n" % (WIDTH, HEIGHT) + rows.translate(mirrored)


def text(page):
    page.body(MARGIN, HEIGHT - MARGIN)


def headed(page):
    page.banner(300, 900)
    page.line(900, 48, is_bold=True, is_black=False)
    for top in [1700, 3300, 4900]:
        page.line(top, 28, is_bold=True)
        page.body(top + 250, top + 1300)


def flyer(page):
    page.banner(300, 5000)
    for baseline, points in [(1400, 96), (2400, 72), (3300, 36), (3800, 36), (4600, 18)]:
        page.line(baseline, points, is_bold=True, is_black=False)
    page.line(5900, 48, is_bold=True)
    page.body(6150, HEIGHT - MARGIN)


def drawn(kind):
    page = Page()
    kind(page)
    return page.pbm()


pages = [drawn(kind) for kind in ([text, headed] * 4 + [text, flyer]) * 4]
for number in range(int(sys.argv[1])):
    sys.stdout.buffer.write(pages[number % len(pages)])
