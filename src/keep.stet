// The options that mark what has to stay solid.

import cli
import ./marks { Count, Mark, PageRange }
import ./mask { Area, whole_page }

// They're read as one list, which keeps the order that they were given in.
pub type Keep =
  | keep(Rectangle)    // leave a rectangle solid, in dots from 0,0 at the top left, or in mm
  | keep_pages(Pages)  // leave whole pages solid

pub Keep is cli.Cli {
  keep as "--keep [PAGES:]LEFT,TOP,WIDTH,HEIGHT[mm]", keep_pages as "--keep-pages PAGES"
}

pub type Dpi = Int where 1 <= it <= 100_000

type Number = Int where 0 <= it < 1 << 31

pub type Pages { typed: Text, ranges: List<PageRange> }

pub type Rectangle {
  typed: Text,
  ranges: List<PageRange>,
  left: Number,
  top: Number,
  width: Count,
  height: Count,
  is_in_mm: Bool,
}

// Returns none if it's in millimetres, and there's no `dpi`.
pub fn Keep.to_mark(self, dpi: Dpi?) -> Mark? {
  claim never panics

  // No rectangle keeps a blank page, however large it is.
  claim if result is some(mark) { mark.keeps_blank == (self is :keep_pages(_)) }

  match self {
    :keep(rectangle) => Mark {
      option: "--keep {rectangle}",
      pages: rectangle.ranges,
      area: try rectangle.area(dpi),
      keeps_blank: false,
    }
    :keep_pages(pages) => Mark {
      option: "--keep-pages {pages}",
      pages: pages.ranges,
      area: whole_page,
      keeps_blank: true,
    }
  }
}

fn Rectangle.area(self, dpi: Dpi?) -> Area? {
  claim (result is none) == (@is_in_mm and dpi is none)

  if not @is_in_mm {
    return Area { left: @left, top: @top, right: @left + @width, bottom: @top + @height }
  }

  (left, right) = dots_touched(@left, @width, try dpi)
  (top, bottom) = dots_touched(@top, @height, try dpi)
  Area { left, top, right, bottom }
}

// Where the dots begin and end that are even partly inside a stretch of millimetres. Ten inches
// are exactly 254 mm.
fn dots_touched(start: Number, length: Count, dpi: Dpi) -> (Size, Size) {
  // Dot `at` reaches from `at / dpi` to `(at + 1) / dpi` inches.
  claim every at: Int {
    (result.0 <= at < result.1)
      == (254 * (at + 1) > 10 * dpi * start and 254 * at < 10 * dpi * (start + length))
  }

  (start * 10 * dpi / 254, ((start + length) * 10 * dpi).ceil_div(254))
}

pub Pages is Shown {
  fn text(self) -> Text { @typed }
}

pub Pages is FromText {
  misfit = "must be like 1,3-5,8-/2, with numbers from 1 to 2,147,483,647 and no backward range"

  fn read(text: Str) -> Pages? {
    claim never panics

    Pages { typed: text, ranges: try parse_pages(text) }
  }
}

pub Rectangle is Shown {
  fn text(self) -> Text { @typed }
}

pub Rectangle is FromText {
  misfit = "must be [PAGES:]LEFT,TOP,WIDTH,HEIGHT[mm], with no number over 2,147,483,647, "
    + "no page, step, width or height of 0, and no backward range"

  fn read(text: Str) -> Rectangle? {
    claim never panics

    (pages, sides) = match text.cut(':') {
      (before, some(after)) => (before, after)
      (_, none) => ("1-", text)
    }

    [left, top, width, height] = sides.trim_suffix("mm").split(',').list() else return none
    Rectangle {
      typed: text,
      ranges: try parse_pages(pages),
      left: try parse_number(left),
      top: try parse_number(top),
      width: try parse_count(width),
      height: try parse_count(height),
      is_in_mm: sides.ends_with("mm"),
    }
  }
}

fn parse_pages(text: Str) -> List<PageRange>? {
  var ranges = List<PageRange>()
  for item in text.split(',') { ranges.push(try parse_range(item)) }
  ranges
}

// Reads N, N-M or N-. The last two may end in /STEP.
fn parse_range(text: Str) -> PageRange? {
  (start, after_dash) = text.cut('-')
  first = try parse_count(start)
  rest = after_dash else return PageRange { first, last: first }

  (end, after_slash) = rest.cut('/')
  step = try parse_count(after_slash else "1")
  if end.is_empty() { return PageRange { first, step } }

  last = try parse_count(end)
  if last < first { return none }
  PageRange { first, last, step }
}

fn parse_number(text: Str) -> Number? { Number.of(try text.parse_digits(10)) }
fn parse_count(text: Str) -> Count? { Count.of(try text.parse_digits(10)) }
