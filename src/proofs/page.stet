part of page

spec fn Filter.rows_in(self, bytes: [u8]) -> [List<u8>] { rows_of(bytes, row_size_of(@width)) }

// What has to be true of the search between two calls. `rows` are the page's from `top` on, as they
// now are in the buffer, and no row from `settled` on has been hollowed.
spec fn Filter.is_in_step(self, rows: [List<u8>], top: Int, settled: Int) -> Bool {
  if @finder is some(finder) {
    edits_end = min(@searched, @heavy_end)
    edits_end <= settled <= @searched
      and is_caught_up(finder.rows(), @page, @style.rim, @searched, @heavy_end)
      and is_untouched(rows, @page, top, edits_end)
      and every y in settled..@searched { is_ruled_out(@page, y, @style.rim, row_size_of(@width)) }
  } else {
    is_untouched(rows, @page, top, 0)
  }
}

// In a heavy stretch, the finder has just seen the rows around the next one to search. After a
// skip, the rim of rows above that one is clear of the last heavy stretch.
spec fn is_caught_up(
  seen: [List<u8>],
  page: [List<u8>],
  rim: Int,
  searched: Int,
  heavy_end: Int,
) -> Bool {
  0 < rim <= searched
    and if searched <= heavy_end {
      searched + rim <= page.size and ends_with(seen, page[searched - rim..searched + rim])
    } else {
      heavy_end + rim <= searched and (heavy_end == 0 or heavy_end + rim <= page.size)
    }
}

spec fn ends_with(rows: [List<u8>], last: [List<u8>]) -> Bool {
  last.size <= rows.size and rows[rows.size - last.size..] == last
}

// Whether the page's rows from `from` on are as they came, in a buffer that starts at row `top`.
spec fn is_untouched(rows: [List<u8>], page: [List<u8>], top: Int, from: Int) -> Bool {
  top >= 0
    and rows.size == page.size - top
    and every y in max(from, top)..page.size { rows[y - top] == page[y] }
}

// Whether the rows so far show that row `y` has no deep dot, whatever rows come after them.
spec fn is_ruled_out(page: [List<u8>], y: Int, rim: Int, size: Int) -> Bool {
  opaque

  y < rim or every x in 0..8 * size {
    any near in max(y - rim, 0)..min(y + rim + 1, page.size) { not has_center(page[near], x, rim) }
  }
}

spec fn fits_width(page: [List<u8>], width: Int) -> Bool {
  opaque

  every y in 0..page.size {
    every x in width..8 * page[y].size { not has_dot(page[y], x) }
  }
}

proof fn chunk_is_row(bytes: [u8], size: Int, count: Int, y: Int) {
  require size > 0, bytes.size == count * size, 0 <= y < count

  claim 0 <= y * size and (y + 1) * size <= bytes.size and rows_of(bytes, size).size == count
  claim rows_of(bytes, size)[y] == bytes[y * size..(y + 1) * size]
}

proof fn three_rows_rule_out(page: [List<u8>], top: Int, y: Int, rim: Int, size: Int) {
  require 0 <= top <= y <= top + rim < page.size
  require every x in 0..8 * size {
    not (has_center(page[top], x, rim)
      and has_center(page[top + rim / 2], x, rim)
      and has_center(page[top + rim], x, rim))
  }

  claim is_ruled_out(page, y, rim, size)
}

proof fn ruled_out_is_kept(page: [List<u8>], y: Int, style: Style, size: Int) {
  require 0 <= y < page.size, page[y].size == size, is_ruled_out(page, y, style.rim, size)

  claim is_hollowed_row(page[y], page, y, style) and spared_in_row(page, y, style) == 0

  shallow_is_kept(page, y, style)
}

proof fn bottom_is_kept(page: [List<u8>], y: Int, style: Style) {
  require 0 <= y < page.size <= y + style.rim

  claim is_hollowed_row(page[y], page, y, style) and spared_in_row(page, y, style) == 0
}

proof fn shallow_is_kept(page: [List<u8>], y: Int, style: Style) {
  require 0 <= y < page.size, every x in 0..8 * page[y].size { not is_deep(page, x, y, style.rim) }

  claim is_hollowed_row(page[y], page, y, style) and spared_in_row(page, y, style) == 0
}

proof fn small_page_has_no_depth(page: [List<u8>], width: Int, x: Int, y: Int, rim: Int) {
  require fits_width(page, width), rim > 0, 2 * rim + 1 > min(width, page.size)

  claim not is_deep(page, x, y, rim)
}

// Only the rows within the rim distance decide whether a dot is deep.
proof fn deep_alike(a: [List<u8>], a_y: Int, b: [List<u8>], b_y: Int, x: Int, rim: Int) {
  require every k in -rim..rim + 1 { a.get(a_y + k) == b.get(b_y + k) }

  claim is_deep(a, x, a_y, rim) == is_deep(b, x, b_y, rim)
}

spec fn is_lightened(row: [u8], was: [u8], interior: [u8], marked: [u8], kept: u8) -> Bool {
  row.size == was.size
    and interior.size == was.size
    and (marked.size == 0 or marked.size == was.size)
    and every i in 0..row.size {
      row[i] == was[i] & (~interior[i] | (marked.get(i) else 0) | kept)
    }
}

proof fn lightened_is_hollowed(
  row: [u8],
  interior: [u8],
  marked: [u8],
  kept: u8,
  page: [List<u8>],
  y: Int,
  style: Style,
) {
  require 0 <= y < page.size, is_lightened(row, page[y], interior, marked, kept)
  require every x in 0..8 { byte_has_dot(kept, x) == is_in_pattern(style.pattern, x, y) }

  require every x in 0..8 * row.size { has_dot(interior, x) == is_deep(page, x, y, style.rim) }
  require is_drawn(marked, row.size, style.areas, y)

  claim is_hollowed_row(row, page, y, style)
  claim spared_in_row(page, y, style)
    == if marked.size == 0 { 0 } else { black_dots(spared_dots(page[y], interior, marked, kept)) }

  prove every x in 0..8 * row.size {
    has_dot(row, x)
      == if is_deep(page, x, y, style.rim) and not is_marked(style.areas, x, y) {
        is_in_pattern(style.pattern, x, y)
      } else {
        is_black(page, x, y)
      }
  } by {
    prove is_in_pattern(style.pattern, x, y) == is_in_pattern(style.pattern, x % 8, y)
  }

  if marked.size > 0 {
    spared = spared_dots(page[y], interior, marked, kept)
    prove every x in 0..8 * row.size { has_dot(spared, x) == is_spared(page, x, y, style) } by {
      prove is_in_pattern(style.pattern, x, y) == is_in_pattern(style.pattern, x % 8, y)
    }

    rules.bits_are_dots(spared, spared.size)
  }
}

spec fn Filter.has_waiting(self, waiting: [u8]) -> Bool {
  opaque

  @is_in_step(rows_of(waiting, row_size_of(@width)), @first_needed(), @finished)
}

// Whether `page` is `first_row` empty rows, and then the rows of `input`.
spec fn is_record_of(page: [List<u8>], first_row: Int, input: [u8], width: Int) -> Bool {
  opaque

  0 <= first_row <= page.size
    and input.size == (page.size - first_row) * row_size_of(width)
    and page[first_row..] == page_of(input, width)
    and fits_width(page, width)
}

proof fn more_is_recorded(
  page: [List<u8>],
  first_row: Int,
  input: [u8],
  width: Dots,
  more: [u8],
  count: Int,
) {
  require is_record_of(page, first_row, input, width), more.size == count * row_size_of(width)

  claim page_of(more, width).size == count
  claim is_record_of(page + page_of(more, width), first_row, input + more, width)

  dots.rows_of_join(input, more, row_size_of(width), page.size - first_row, count)
}

// If only the rows from `top` up to `bottom` have changed, they've lost all the dots that were
// lost.
proof fn slice_is_tallied(before: [u8], after: [u8], size: Int, count: Int, top: Int, bottom: Int) {
  require size > 0,
    before.size == count * size,
    after.size == before.size,
    0 <= top <= bottom <= count
  require every y in 0..count {
    top <= y < bottom or rows_of(after, size).get(y) == rows_of(before, size).get(y)
  }

  claim 0 <= top * size <= bottom * size <= before.size
  claim rows_of(before, size).size == count
  claim rows_of(after[top * size..bottom * size], size) == rows_of(after, size)[top..bottom]
  claim black_dots(before[top * size..bottom * size])
    == black_in_rows(rows_of(before, size)[top..bottom])
  claim black_in_rows(rows_of(before, size)) - black_in_rows(rows_of(after, size))
    == black_dots(before[top * size..bottom * size]) - black_dots(after[top * size..bottom * size])

  dots.rows_of_slice(before, size, top, bottom)
  dots.rows_of_slice(after, size, top, bottom)
  dots.rows_have_all_dots(before[top * size..bottom * size], size, bottom - top)
  dots.rows_have_all_dots(after[top * size..bottom * size], size, bottom - top)
  (a, b) = (rows_of(before, size), rows_of(after, size))
  prove a[..top] == b[..top] and a[bottom..] == b[bottom..]
  prove a == a[..top] + a[top..bottom] + a[bottom..]
    and b == b[..top] + b[top..bottom] + b[bottom..]
}

// The rows that haven't come in can't change those that are finished.
proof fn rows_are_final(filter: Filter, sheet: Sheet, part: Part) {
  spec (top, bottom, output, tally) = (part.top, part.bottom, part.output, part.tally)
  spec size = row_size_of(filter.width)

  require filter.has_read(sheet), top == filter.finished, top <= bottom <= filter.taken
  require bottom == top or min(bottom + filter.delay(), filter.height) <= filter.taken
  require output.size == (bottom - top) * size
  require is_hollowed(rows_of(output, size), filter.page, top, filter.style)
  require tally.black == black_in_rows(filter.page[top..bottom])
  require tally.removed == tally.black - black_dots(output)
  require tally.spared == spared_in_rows(filter.page, top, bottom, filter.style)

  claim sheet.yields(filter.style, part)

  (width, rim) = (filter.width, filter.style.rim)
  whole = page_of(sheet.bytes, width)
  mul_monotonic(filter.taken, filter.height, size)
  dots.rows_of_slice(sheet.bytes, size, filter.first_row, filter.taken)
  prove whole.size == filter.height and rows_of(output, size).size == bottom - top
  prove whole[filter.first_row..filter.taken] == filter.page[filter.first_row..]
  prove every y in top..bottom {
    is_hollowed_row(rows_of(output, size)[y - top], whole, y, filter.style)
      and spared_in_row(whole, y, filter.style) == spared_in_row(filter.page, y, filter.style)
  } by {
    prove every x in 0..8 * size {
      is_deep(whole, x, y, rim) == is_deep(filter.page, x, y, rim)
    } by {
      if filter.finder is none { small_page_has_no_depth(whole, width, x, y, rim) }
    }
  }
}

// `before` is `after`, but for the rows that have just been finished.
proof fn the_rest_waits(before: Filter, after: Filter, rows: [u8]) {
  spec top = before.first_needed()
  spec size = row_size_of(before.width)

  require identical(after, Filter { ..before, finished: after.finished })
  require after.finished == max(before.taken - before.delay(), before.finished)
  require rows.size == (before.taken - top) * size
  require before.is_in_step(
    rows_of(rows, size),
    top,
    max(before.taken - before.style.rim, before.finished),
  )

  claim 0 <= (after.first_needed() - top) * size <= rows.size
  claim after.has_waiting(rows[(after.first_needed() - top) * size..])

  dots.rows_of_slice(rows, size, after.first_needed() - top, before.taken - top)
}
