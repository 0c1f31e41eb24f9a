// What the filter has to do to a page, dot by dot, and the spec's promises that follow from that.

part proofs/rules

import ./counts { Tally }
import ./dots {
  black_dots, black_in_rows, has_dot, is_black, is_blank, page_of, row_size_of, rows_of,
}
import ./mask { Area }
import ./pattern { Pattern }
import ./style { Style }

// Whether a dot is black, and has no white within the rim distance. A diagonal step counts as one.
pub spec fn is_deep(page: [List<u8>], x: Int, y: Int, rim: Int) -> Bool {
  every near_y in y - rim..y + rim + 1 {
    every near_x in x - rim..x + rim + 1 { is_black(page, near_x, near_y) }
  }
}

pub spec fn is_in_pattern(pattern: Pattern, x: Int, y: Int) -> Bool {
  match pattern {
    :half => (x + y) % 2 == 0
    :quarter => (x + 2 * y) % 4 == 0
    :eighth => y % 2 == 0 and (x + y) % 4 == 0
    :blank => false
  }
}

pub spec fn is_marked(areas: [Area], x: Int, y: Int) -> Bool {
  any area in areas { area.left <= x < area.right and area.top <= y < area.bottom }
}

// Whether `row` is what the page's row `y` becomes.
pub spec fn is_hollowed_row(row: [u8], page: [List<u8>], y: Int, style: Style) -> Bool {
  0 <= y < page.size and row.size == page[y].size and every x in 0..8 * row.size {
    has_dot(row, x)
      == if is_deep(page, x, y, style.rim) and not is_marked(style.areas, x, y) {
        is_in_pattern(style.pattern, x, y)
      } else {
        is_black(page, x, y)
      }
  }
}

// Whether `rows` are what the page's rows become, from `top` on.
pub spec fn is_hollowed(rows: [List<u8>], page: [List<u8>], top: Int, style: Style) -> Bool {
  every k in 0..rows.size { is_hollowed_row(rows[k], page, top + k, style) }
}

// Whether a dot would have been removed, but for the marks.
pub spec fn is_spared(page: [List<u8>], x: Int, y: Int, style: Style) -> Bool {
  is_marked(style.areas, x, y)
    and is_deep(page, x, y, style.rim)
    and not is_in_pattern(style.pattern, x, y)
}

pub spec fn spared_in_row(page: [List<u8>], y: Int, style: Style) -> Int {
  opaque

  if 0 <= y < page.size {
    range_list(0, 8 * page[y].size).count(x => is_spared(page, x, y, style))
  } else {
    0
  }
}

pub spec fn spared_in_rows(page: [List<u8>], top: Int, bottom: Int, style: Style) -> Int {
  range_list(top, bottom).sum(y => spared_in_row(page, y, style))
}

// A page as it is in the input, after its header.
pub spec data Sheet { width: Int, height: Int, bytes: List<u8> }

pub spec fn Sheet.is_whole(self) -> Bool {
  @width > 0 and @bytes.size == @height * row_size_of(@width)
}

// What became of a page's rows from `top` up to `bottom`.
pub spec data Part { top: Int, bottom: Int, output: List<u8>, tally: Tally }

// Whether the part's output is what those rows of the sheet become, and its tally is exact.
pub spec fn Sheet.yields(self, style: Style, part: Part) -> Bool {
  opaque

  page = page_of(@bytes, @width)
  0 <= part.top <= part.bottom <= page.size
    and part.output.size == (part.bottom - part.top) * row_size_of(@width)
    and is_hollowed(rows_of(part.output, row_size_of(@width)), page, part.top, style)
    and part.tally.black == black_in_rows(page[part.top..part.bottom])
    and part.tally.removed == part.tally.black - black_dots(part.output)
    and part.tally.spared == spared_in_rows(page, part.top, part.bottom, style)
}

// A page may be filtered in parts, whose bytes are joined and whose tallies are added.
pub proof fn parts_add_up(sheet: Sheet, style: Style, upper: Part, lower: Part, tally: Tally) {
  require sheet.is_whole(), sheet.yields(style, upper), sheet.yields(style, lower)
  require upper.bottom == lower.top, tally.is_sum_of(upper.tally, lower.tally)

  spec output = upper.output + lower.output
  claim sheet.yields(style, Part { top: upper.top, bottom: lower.bottom, output, tally })

  (upper_rows, lower_rows) = (upper.bottom - upper.top, lower.bottom - lower.top)
  dots.rows_of_join(upper.output, lower.output, row_size_of(sheet.width), upper_rows, lower_rows)
}

// Hollowing never makes rows blank, so what they become shows whether they had a black dot.
pub proof fn only_blank_yields_blank(sheet: Sheet, style: Style, part: Part) {
  require sheet.is_whole(), sheet.yields(style, part)

  claim part.tally.black >= 0 and is_blank(part.output) == (part.tally.black == 0)

  (top, bottom, output) = (part.top, part.bottom, part.output)
  page = page_of(sheet.bytes, sheet.width)
  (before, after) = (page[top..bottom], rows_of(output, row_size_of(sheet.width)))
  dots.rows_have_all_dots(output, row_size_of(sheet.width), bottom - top)
  dots.blank_rows_have_no_dots(before)
  dots.blank_rows_have_no_dots(after)
  dots.blank_has_no_dots(output)
  prove every k in 0..after.size {
    (black_dots(after[k]) == 0) == (black_dots(before[k]) == 0)
  } by {
    row_is_as_blank(after[k], page, top + k, style)
  }
}

// The rest of this file is about harm to a page. `before` is any page, and `after` is what it
// becomes.
spec fn becomes(before: [List<u8>], after: [List<u8>], style: Style) -> Bool {
  after.size == before.size and is_hollowed(after, before, 0, style)
}

// So each of these promises holds for the bytes that a sheet yields, and for their tally.
pub proof fn promises_apply(sheet: Sheet, style: Style, output: [u8], tally: Tally) {
  require sheet.is_whole()
  require sheet.yields(style, Part { top: 0, bottom: sheet.height, output, tally })

  spec before = page_of(sheet.bytes, sheet.width)
  spec after = rows_of(output, row_size_of(sheet.width))
  claim becomes(before, after, style)
  claim tally.black == black_in_rows(before) and tally.removed == tally.black - black_in_rows(after)
  claim tally.spared == spared_in_rows(before, 0, before.size, style)

  dots.rows_have_all_dots(output, row_size_of(sheet.width), sheet.height)
}

pub proof fn white_never_turns_black(
  before: [List<u8>],
  after: [List<u8>],
  style: Style,
  x: Int,
  y: Int,
) {
  require becomes(before, after, style), not is_black(before, x, y)

  claim not is_black(after, x, y)
}

// The white dot may be on the paper around the page.
pub proof fn the_rim_is_kept(
  before: [List<u8>],
  after: [List<u8>],
  style: Style,
  white_x: Int,
  white_y: Int,
) {
  require becomes(before, after, style), not is_black(before, white_x, white_y)

  claim every y in white_y - style.rim..=white_y + style.rim {
    every x in white_x - style.rim..=white_x + style.rim {
      is_black(after, x, y) == is_black(before, x, y)
    }
  }
}

// A line crosses a stroke, from one white dot to another. It may go across, down or diagonally.
pub proof fn thin_strokes_are_untouched(
  before: [List<u8>],
  after: [List<u8>],
  style: Style,
  x: Int,
  y: Int,
  right: Int,
  down: Int,
  thickness: Int,
) {
  require becomes(before, after, style), -1 <= right <= 1, -1 <= down <= 1
  require not is_black(before, x, y)
  require not is_black(before, x + (thickness + 1) * right, y + (thickness + 1) * down)
  require thickness <= 2 * style.rim

  claim every step in 1..=thickness {
    is_black(after, x + step * right, y + step * down)
      == is_black(before, x + step * right, y + step * down)
  }
}

// The report gives the fall in the number of black dots. That's the number of dots that turned
// white.
pub proof fn the_saving_is_exact(before: [List<u8>], after: [List<u8>], style: Style) {
  require becomes(before, after, style)

  claim black_in_rows(before) - black_in_rows(after)
    == range_list(0, before.size).sum(y => removed_dots(before[y], after[y]))

  prove every y in 0..before.size {
    removed_dots(before[y], after[y]) == black_dots(before[y]) - black_dots(after[y])
  } by {
    fall_is_dots_removed(before[y], after[y])
  }
}

// A page is only left out if this count is 0, so one black dot is enough to keep it.
pub proof fn one_black_dot_counts(page: [List<u8>], x: Int, y: Int) {
  require is_black(page, x, y)

  claim black_in_rows(page) > 0

  dots.blank_has_no_dots(page[y])
}

pub proof fn a_marked_dot_never_changes(
  before: [List<u8>],
  after: [List<u8>],
  style: Style,
  area: Area,
  x: Int,
  y: Int,
) {
  require becomes(before, after, style), style.areas.has(area)
  require area.left <= x < area.right, area.top <= y < area.bottom

  claim is_black(after, x, y) == is_black(before, x, y)
}

// `plain` is what the page becomes with no marks.
pub proof fn marks_change_no_other_dot(
  before: [List<u8>],
  after: [List<u8>],
  plain: [List<u8>],
  style: Style,
  x: Int,
  y: Int,
) {
  require becomes(before, after, style), becomes(before, plain, Style { ..style, areas: [] })
  require every area in style.areas {
    x < area.left or x >= area.right or y < area.top or y >= area.bottom
  }

  claim is_black(after, x, y) == is_black(plain, x, y)
}

pub proof fn saved_and_spared_make_the_plain_saving(
  before: [List<u8>],
  after: [List<u8>],
  plain: [List<u8>],
  style: Style,
) {
  require becomes(before, after, style), becomes(before, plain, Style { ..style, areas: [] })

  spec saved = black_in_rows(before) - black_in_rows(after)
  claim saved + spared_in_rows(before, 0, before.size, style)
    == black_in_rows(before) - black_in_rows(plain)

  prove every y in 0..before.size {
    spared_in_row(before, y, style) == black_dots(after[y]) - black_dots(plain[y])
  } by {
    prove every x in 0..8 * before[y].size {
      is_spared(before, x, y, style) == (has_dot(after[y], x) and not has_dot(plain[y], x))
    }

    fall_is_dots_removed(after[y], plain[y])
  }
}

spec fn removed_dots(before: [u8], after: [u8]) -> Int {
  range_list(0, 8 * before.size).count(x => has_dot(before, x) and not has_dot(after, x))
}
