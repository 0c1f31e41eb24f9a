// A row as it's stored, 8 dots to a byte.

import ./units { Dots }

pub fn byte_count(width: Size) -> Size { width.ceil_div(8) }

// The spare bits of a row's last byte may hold anything. They aren't dots, so they're made white.
pub fn clear_spare_bits(edit rows: [u8], width: Dots) {
  if width % 8 == 0 { return }

  row_size = byte_count(width)
  dots = ~(u8(0xff) >> (width % 8))
  for y in 1..=rows.size / row_size { rows[y * row_size - 1] &= dots }
}
