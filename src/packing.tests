test "the spare bits of each row are dropped" {
  var rows: List<u8> = [9, 0xff, 0xff, 0x7f]
  clear_spare_bits(edit rows, 11)
  expect rows == [9, 0xe0, 0xff, 0x60]
}

test "a row of any width stays as it was, with white spare bits" (source: [u8; 25]) {
  for width in 1..=200 {
    var expected = List.filled(byte_count(width), u8(0))
    for x in 0..width { expected[x / 8] |= source[x / 8] & (u8(0x80) >> (x % 8)) }

    var bytes = copy source[..byte_count(width)]
    clear_spare_bits(edit bytes, width)
    expect bytes == expected
  }
}
