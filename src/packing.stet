// A row as it's stored, 8 dots to a byte.

import cpu/simd512
import ./dots { black_dots, is_blank, page_of, row_size_of, rows_of, trimmed }
import ./units { Dots }

pub fn byte_count(width: Size) -> Size { width.ceil_div(8) }

// The spare bits of a row's last byte may hold anything. They aren't dots, so they're made white.
pub fn clear_spare_bits(edit rows: [u8], width: Dots) {
  proved require rows.size % row_size_of(width) == 0
  claim rows_of(rows, row_size_of(width)) == page_of(old rows, width)

  spec source = rows_of(rows, row_size_of(width))
  prove every row in source {
    trimmed(row, width) == row.with_item_at(
      row.size - 1,
      row[row.size - 1] & dots.first_dots(width + 8 - 8 * row.size),
    )
  }

  if width % 8 == 0 { return }

  row_size = byte_count(width)
  mask = ~(u8(0xff) >> (width % 8))
  for y in 0..rows.size / row_size {
    invariant every k in 0..source.size {
      rows_of(rows, row_size)[k] == if k < y { trimmed(source[k], width) } else { source[k] }
    }

    spec earlier = rows
    rows[(y + 1) * row_size - 1] &= mask
    proof dots.row_is_slice(earlier, row_size, y)
    proof dots.one_row_edited(earlier, rows, row_size, y)
  }
}

pub fn is_white(bytes: [u8]) -> Bool {
  claim result == is_blank(bytes)

  count_black(bytes) == 0
}

pub simd fn count_black(row: [u8]) -> Int {
  claim result == black_dots(row)

  simd512.enable()
  words = row.size / 8
  var count = 0
  for i in 0..words {
    invariant count == black_dots(row[..8 * i])

    proof word_has_its_bytes_dots(row, 8 * i)
    count += row.load_le64(8 * i).count_ones()
  }

  for i in 8 * words..row.size {
    invariant count == black_dots(row[..i])

    count += row[i].count_ones()
  }

  count
}

proof fn word_has_its_bytes_dots(row: [u8], at: Size) {
  require at + 8 <= row.size

  claim black_dots(row[..at + 8]) == black_dots(row[..at]) + row.load_le64(at).count_ones()

  word = row.load_le64(at)
  prove word.count_ones()
    == byte_of(word, 0).count_ones()
      + byte_of(word, 1).count_ones()
      + byte_of(word, 2).count_ones()
      + byte_of(word, 3).count_ones()
      + byte_of(word, 4).count_ones()
      + byte_of(word, 5).count_ones()
      + byte_of(word, 6).count_ones()
      + byte_of(word, 7).count_ones() by bits
}

spec fn byte_of(word: u64, k: Int) -> u8 {
  require 0 <= k < 8

  u8.wrap(word >> (8 * k))
}
