part of dots

pub proof fn row_is_slice(bytes: [u8], size: Int, y: Int) {
  require size > 0, 0 <= y, (y + 1) * size <= bytes.size

  claim y < rows_of(bytes, size).size and rows_of(bytes, size)[y] == bytes[y * size..(y + 1) * size]
}

// An edit inside one row leaves the other rows alone.
pub proof fn one_row_edited(before: [u8], after: [u8], size: Int, y: Int) {
  require size > 0, 0 <= y, (y + 1) * size <= before.size, after.size == before.size
  require after[..y * size] == before[..y * size],
    after[(y + 1) * size..] == before[(y + 1) * size..]

  claim y < rows_of(before, size).size
  claim rows_of(after, size)
    == rows_of(before, size).with_item_at(y, after[y * size..(y + 1) * size])

  row_is_slice(after, size, y)
}

pub proof fn rows_of_slice(bytes: [u8], size: Int, top: Int, bottom: Int) {
  require size > 0, 0 <= top <= bottom, bottom * size <= bytes.size

  claim 0 <= top * size <= bottom * size and bottom <= rows_of(bytes, size).size
  claim rows_of(bytes[top * size..bottom * size], size) == rows_of(bytes, size)[top..bottom]
}

pub proof fn rows_of_join(a: [u8], b: [u8], size: Int, a_rows: Int, b_rows: Int) {
  require size > 0, a.size == a_rows * size, b.size == b_rows * size

  claim rows_of(a, size).size == a_rows and rows_of(b, size).size == b_rows
  claim rows_of(a + b, size) == rows_of(a, size) + rows_of(b, size)

  rows_of_slice(a + b, size, 0, a_rows)
  rows_of_slice(a + b, size, a_rows, a_rows + b_rows)
}

pub proof fn rows_have_all_dots(bytes: [u8], size: Int, count: Int) {
  require size > 0, count >= 0, bytes.size == count * size
  decreases count

  claim black_in_rows(rows_of(bytes, size)) == black_dots(bytes)

  prove rows_of(bytes, size).size == count

  if count > 0 {
    above = bytes[..(count - 1) * size]
    rows_have_all_dots(above, size, count - 1)
    rows_of_slice(bytes, size, 0, count - 1)
    row_is_slice(bytes, size, count - 1)
  }
}

// The bytes, the count of black dots and the dots themselves all agree on what's blank.
pub proof fn blank_has_no_dots(bytes: [u8]) {
  claim black_dots(bytes) >= 0 and is_blank(bytes) == (black_dots(bytes) == 0)
  claim is_blank(bytes) == every x in 0..8 * bytes.size { not has_dot(bytes, x) }
}

pub proof fn blank_rows_have_no_dots(rows: [List<u8>]) {
  claim black_in_rows(rows) >= 0
  claim (black_in_rows(rows) == 0) == every k in 0..rows.size { black_dots(rows[k]) == 0 }

  if rows.size > 0 { blank_rows_have_no_dots(rows[..rows.size - 1]) }
}
