// What packed bytes mean, dot by dot. Claims are written in these terms, and no code uses them.

part proofs/dots

// Whether dot `x` of a row is black. The leftmost is the highest bit of the first byte, and
// everything beyond either end is white.
pub spec fn has_dot(row: [u8], x: Int) -> Bool {
  0 <= x < 8 * row.size and byte_has_dot(row[x / 8], x % 8)
}

pub spec fn byte_has_dot(byte: u8, x: Int) -> Bool { 0 <= x < 8 and (byte >> (7 - x)) & 1 == 1 }

// Whether dot `x` is black, and so are `reach` dots on each side of it.
pub spec fn has_center(row: [u8], x: Int, reach: Int) -> Bool {
  every near in x - reach..x + reach + 1 { has_dot(row, near) }
}

pub spec fn is_blank(row: [u8]) -> Bool {
  every i in 0..row.size { row[i] == 0 }
}

pub spec fn white_bytes(size: Int) -> [u8] { range_list(0, size).map(_ => u8(0)) }

// Cuts bytes into rows of `size` bytes each.
pub spec fn rows_of(bytes: [u8], size: Int) -> [List<u8>] {
  opaque

  claim if size > 0 { result.size == bytes.size / size }
  claim every row in result { row.size == size }

  if size <= 0 { return [] }
  range_list(0, bytes.size / size).map(y => bytes[y * size..(y + 1) * size])
}

// Whether the dot in column `x` of row `y` is black. The paper above and below the rows is white.
pub spec fn is_black(rows: [List<u8>], x: Int, y: Int) -> Bool {
  0 <= y < rows.size and has_dot(rows[y], x)
}

// Whether column `x` is black in every row from `top` up to `bottom`.
pub spec fn has_column(rows: [List<u8>], x: Int, top: Int, bottom: Int) -> Bool {
  every y in top..bottom { is_black(rows, x, y) }
}

// A page's rows, from its bytes in a file. The spare bits that end a row aren't dots, so they're
// white.
pub spec fn page_of(bytes: [u8], width: Int) -> [List<u8>] {
  rows_of(bytes, row_size_of(width)).map(row => trimmed(row, width))
}

pub spec fn row_size_of(width: Int) -> Int { (width + 7) / 8 }

pub spec fn trimmed(row: [u8], width: Int) -> [u8] {
  opaque

  claim result.size == row.size
  claim every x in 0..8 * row.size { has_dot(result, x) == (x < width and has_dot(row, x)) }

  range_list(0, row.size).map(i => row[i] & first_dots(width - 8 * i))
}

pub spec fn first_dots(count: Int) -> u8 {
  if count <= 0 { 0 } else if count >= 8 { 0xff } else { ~(u8(0xff) >> count) }
}

pub spec fn black_dots(bytes: [u8]) -> Int { bytes.sum(byte => byte.count_ones()) }

pub spec fn black_in_rows(rows: [List<u8>]) -> Int { rows.sum(row => black_dots(row)) }
