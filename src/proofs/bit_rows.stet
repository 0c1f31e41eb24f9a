part of bit_rows

// The leftmost dot of a word is its highest bit.
spec fn word_has_dot(word: u64, x: Int) -> Bool { 0 <= x < 64 and (word >> (63 - x)) & 1 == 1 }

spec fn word_has_center(word: u64, x: Int, reach: Int) -> Bool {
  every near in x - reach..x + reach + 1 { word_has_dot(word, near) }
}

proof fn loaded_dot(row: [u8], at: Size, x: Int) {
  require at + 8 <= row.size, 0 <= x < 64

  claim word_has_dot(row.load_be64(at), x) == has_dot(row, 8 * at + x)
}

proof fn loaded_center(row: [u8], at: Size, x: Int, reach: Int) {
  require at + 8 <= row.size, 0 <= x - reach, x + reach < 64, reach >= 0

  claim word_has_center(row.load_be64(at), x, reach) == has_center(row, 8 * at + x, reach)

  prove every k in 0..64 {
    word_has_dot(row.load_be64(at), k) == has_dot(row, 8 * at + k)
  }
}
