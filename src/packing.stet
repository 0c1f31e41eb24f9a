// A row as it's stored, 8 dots to a byte.

import ./dots { page_of, row_size_of, rows_of, trimmed }
import ./units { Dots }

pub fn byte_count(width: Size) -> Size { width.ceil_div(8) }

// The spare bits of a row's last byte may hold anything. They aren't dots, so they're made white.
pub fn clear_spare_bits(edit rows: [u8], width: Dots) {
  proved require rows.size % row_size_of(width) == 0
  claim rows_of(rows, row_size_of(width)) == page_of(old rows, width)

  spec source = rows_of(rows, row_size_of(width))
  prove every row in source {
    trimmed(row, width) == row.with_item_at(
      row.size - 1,
      row[row.size - 1] & dots.first_dots(width + 8 - 8 * row.size),
    )
  }

  if width % 8 == 0 { return }

  row_size = byte_count(width)
  mask = ~(u8(0xff) >> (width % 8))
  for y in 0..rows.size / row_size {
    invariant every k in 0..source.size {
      rows_of(rows, row_size)[k] == if k < y { trimmed(source[k], width) } else { source[k] }
    }

    spec earlier = rows
    rows[(y + 1) * row_size - 1] &= mask
    proof dots.row_is_slice(earlier, row_size, y)
    proof dots.one_row_edited(earlier, rows, row_size, y)
  }
}
