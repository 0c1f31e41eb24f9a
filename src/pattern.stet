// The light patterns that replace an interior, and the only code that removes dots.

import cpu/simd512
import ./dots { black_dots, byte_has_dot }
import ./rules { is_in_pattern }

// A pattern is a tile of 8 by 4 dots, repeated from the page's top left corner. Each byte of `tile`
// is a row, starting with the highest, and a set bit is a dot that stays.
pub table Pattern | tile: u32 {
  half            | 0xaa_55_aa_55
  quarter         | 0x88_22_88_22
  eighth          | 0x88_00_22_00
  blank           | 0x00_00_00_00
}

// The dots that stay, in any byte of row `y`.
pub fn Pattern.kept_in_row(self, y: Size) -> u8 {
  claim every x in 0..8 { byte_has_dot(result, x) == is_in_pattern(self, x, y) }

  @tile.be_bytes()[y % 4]
}

// Whitens the dots of `row` that are in `interior` and not in `kept`. Returns how many it removed.
pub simd fn lighten(edit row: [u8], interior: [u8], kept: u8) -> Int {
  require interior.size == row.size

  // No white dot turns black.
  claim every i in 0..row.size { row[i] & ~(old row)[i] == 0 }

  // Nothing changes outside the interior, and inside it only the pattern is left.
  claim every i in 0..row.size { row[i] & ~interior[i] == (old row)[i] & ~interior[i] }
  claim every i in 0..row.size { row[i] & interior[i] == (old row)[i] & interior[i] & kept }

  // The saving is exact.
  claim result == black_dots(old row) - black_dots(row)

  simd512.enable()
  var removed = 0
  for i in 0..row.size {
    dropped = row[i] & interior[i] & ~kept
    row[i] ^= dropped
    removed += dropped.count_ones()
  }

  removed
}

// Like `lighten`, but leaves alone the dots that are in `marked`. Returns how many it removed, and
// how many more it would have.
pub simd fn lighten_unmarked(edit row: [u8], interior: [u8], marked: [u8], kept: u8) -> (Int, Int) {
  require interior.size == row.size, marked.size == row.size

  claim every i in 0..row.size { row[i] == (old row)[i] & (~interior[i] | marked[i] | kept) }
  claim result.0 == black_dots(old row) - black_dots(row)
  claim result.1 == black_dots(spared_dots(old row, interior, marked, kept))

  simd512.enable()
  var removed = 0, spared = 0
  for i in 0..row.size {
    invariant spared == black_dots(spared_dots(old row, interior, marked, kept)[..i])

    unwanted = row[i] & interior[i] & ~kept
    dropped = unwanted & ~marked[i]
    row[i] ^= dropped
    removed += dropped.count_ones()
    spared += (unwanted & marked[i]).count_ones()
  }

  (removed, spared)
}

pub spec fn spared_dots(row: [u8], interior: [u8], marked: [u8], kept: u8) -> [u8] {
  require interior.size == row.size, marked.size == row.size

  range_list(0, row.size).map(i => row[i] & interior[i] & marked[i] & ~kept)
}
