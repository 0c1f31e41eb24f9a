// The light patterns that replace an interior, and the one place where dots are removed.

// A pattern is a tile of 8 by 4 dots, repeated from the page's top left corner. Each byte of `tile`
// is a row, starting with the highest, and a set bit is a dot that stays.
pub table Pattern | tile: u32 {
  half            | 0xaa_55_aa_55
  quarter         | 0x88_22_88_22
  eighth          | 0x88_00_22_00
  blank           | 0x00_00_00_00
}

// The dots that stay, in any word of row `y`.
pub fn Pattern.kept_in_row(self, y: Size) -> u64 {
  u64(@tile.be_bytes()[y % 4]) * 0x0101_0101_0101_0101
}

// Whitens the dots of `row` that are in `interior` and not in `kept`. Returns how many it removed.
pub simd fn lighten(edit row: [u64], interior: [u64], kept: u64) -> Int {
  require interior.size == row.size

  // No white dot turns black.
  claim every i in 0..row.size { row[i] & ~(old row)[i] == 0 }

  // Nothing changes outside the interior, and inside it only the pattern is left.
  claim every i in 0..row.size { row[i] & ~interior[i] == (old row)[i] & ~interior[i] }
  claim every i in 0..row.size { row[i] & interior[i] == (old row)[i] & interior[i] & kept }

  // The saving is exact.
  claim result == black_dots(old row) - black_dots(row)

  var removed = 0
  for i in 0..row.size {
    dropped = row[i] & interior[i] & ~kept
    row[i] ^= dropped
    removed += dropped.count_ones()
  }

  removed
}

pub simd fn count_black(row: [u64]) -> Int {
  claim result == black_dots(row)

  var count = 0
  for word in row { count += word.count_ones() }
  count
}

spec fn black_dots(row: [u64]) -> Int { row.sum(word => word.count_ones()) }
