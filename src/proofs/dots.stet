part of dots

pub proof fn row_is_slice(bytes: [u8], size: Int, y: Int) {
  require size > 0, 0 <= y, (y + 1) * size <= bytes.size

  claim y < rows_of(bytes, size).size and rows_of(bytes, size)[y] == bytes[y * size..(y + 1) * size]

  unfold rows_of(bytes, size)
}

// An edit inside one row leaves the other rows alone.
pub proof fn one_row_edited(before: [u8], after: [u8], size: Int, y: Int) {
  require size > 0, 0 <= y, (y + 1) * size <= before.size, after.size == before.size
  require after[..y * size] == before[..y * size],
    after[(y + 1) * size..] == before[(y + 1) * size..]

  claim y < rows_of(before, size).size
  claim rows_of(after, size)
    == rows_of(before, size).with_item_at(y, after[y * size..(y + 1) * size])

  row_is_slice(after, size, y)
  prove every other in 0..before.size / size {
    other == y or rows_of(after, size)[other] == rows_of(before, size)[other]
  } by {
    row_is_slice(after, size, other)
    row_is_slice(before, size, other)
    if other < y { mul_monotonic(other + 1, y, size) }
    if other > y { mul_monotonic(y + 1, other, size) }
  }
}
