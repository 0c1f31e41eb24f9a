// The light patterns that replace an interior, and the one place where dots are removed.

import cpu/simd512

// A pattern is a tile of 8 by 4 dots, repeated from the page's top left corner. Each byte of `tile`
// is a row, starting with the highest, and a set bit is a dot that stays.
pub table Pattern | tile: u32 {
  half            | 0xaa_55_aa_55
  quarter         | 0x88_22_88_22
  eighth          | 0x88_00_22_00
  blank           | 0x00_00_00_00
}

// The dots that stay, in any byte of row `y`.
pub fn Pattern.kept_in_row(self, y: Size) -> u8 { @tile.be_bytes()[y % 4] }

// Whitens the dots of `row` that are in `interior` and not in `kept`. Returns how many it removed.
pub simd fn lighten(edit row: [u8], interior: [u8], kept: u8) -> Int {
  require interior.size == row.size

  // No white dot turns black.
  tested claim every i in 0..row.size { row[i] & ~(old row)[i] == 0 }

  // Nothing changes outside the interior, and inside it only the pattern is left.
  tested claim every i in 0..row.size { row[i] & ~interior[i] == (old row)[i] & ~interior[i] }
  tested claim every i in 0..row.size { row[i] & interior[i] == (old row)[i] & interior[i] & kept }

  // The saving is exact.
  tested claim result == black_dots(old row) - black_dots(row)

  simd512.enable()
  var removed = 0
  for i in 0..row.size {
    dropped = row[i] & interior[i] & ~kept
    row[i] ^= dropped
    removed += dropped.count_ones()
  }

  removed
}

pub simd fn count_black(row: [u8]) -> Int {
  tested claim result == black_dots(row)

  simd512.enable()
  words = row.size / 8
  var count = 0
  for i in 0..words { count += row.load_le64(8 * i).count_ones() }
  for i in 8 * words..row.size { count += row[i].count_ones() }
  count
}

spec fn black_dots(row: [u8]) -> Int { row.sum(byte => byte.count_ones()) }
