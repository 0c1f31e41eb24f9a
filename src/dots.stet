// What packed bytes mean, dot by dot. Claims are written in these terms, and no code uses them.

// Whether dot `x` of a row is black. The leftmost is the highest bit of the first byte, and
// everything beyond either end is white.
pub spec fn has_dot(row: [u8], x: Int) -> Bool {
  0 <= x < 8 * row.size and byte_has_dot(row[x / 8], x % 8)
}

pub spec fn byte_has_dot(byte: u8, x: Int) -> Bool { 0 <= x < 8 and (byte >> (7 - x)) & 1 == 1 }

// Whether dot `x` is black, and so are `reach` dots on each side of it.
pub spec fn has_center(row: [u8], x: Int, reach: Int) -> Bool {
  every near in x - reach..x + reach + 1 { has_dot(row, near) }
}

pub spec fn is_blank(row: [u8]) -> Bool {
  every i in 0..row.size { row[i] == 0 }
}
