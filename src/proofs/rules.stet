part of rules

// Counting a row's set bits counts its black dots.
pub proof fn bits_are_dots(row: [u8], size: Int) {
  require 0 <= size <= row.size
  decreases size

  claim black_dots(row[..size]) == range_list(0, 8 * size).count(x => has_dot(row, x))

  if size > 0 {
    bits_are_dots(row, size - 1)
    at = 8 * size - 8
    prove row[size - 1].count_ones() == range_list(at, at + 8).count(x => has_dot(row, x))
  }
}

proof fn fall_is_dots_removed(before: [u8], after: [u8]) {
  require after.size == before.size
  require every x in 0..8 * before.size { has_dot(before, x) or not has_dot(after, x) }

  claim black_dots(before) - black_dots(after) == removed_dots(before, after)

  bits_are_dots(before, before.size)
  bits_are_dots(after, after.size)
}

// A row's first black dot has white on its left, so it's kept.
proof fn first_dot_is_kept(row: [u8], page: [List<u8>], y: Int, style: Style, x: Int) {
  require is_hollowed_row(row, page, y, style), is_black(page, x, y)
  decreases x

  claim not is_blank(row)

  if is_black(page, x - 1, y) { first_dot_is_kept(row, page, y, style, x - 1) }
}

proof fn row_is_as_blank(row: [u8], page: [List<u8>], y: Int, style: Style) {
  require is_hollowed_row(row, page, y, style)

  claim (black_dots(row) == 0) == (black_dots(page[y]) == 0)

  dots.blank_has_no_dots(row)
  dots.blank_has_no_dots(page[y])
  prove every x in 0..8 * row.size { not (has_dot(page[y], x) and is_blank(row)) } by {
    if has_dot(page[y], x) { first_dot_is_kept(row, page, y, style, x) }
  }
}
