test "the first byte is the highest, and spare bits are dropped" {
  var words = [u64(0); 2]
  to_words([1, 2, 3, 4, 5, 6, 7, 8, 9, 0xff], 75, edit words)
  expect words == [0x0102_0304_0506_0708, 0x09e0_0000_0000_0000]
}

test "a row of any width comes back as it was, with white spare bits" (source: [u8; 25]) {
  for width in 1..=200 {
    var expected = List.filled(byte_count(width), u8(0))
    for x in 0..width { expected[x / 8] |= source[x / 8] & (u8(0x80) >> (x % 8)) }

    var words = List.filled(word_count(width), u64.max_value())
    var bytes = List.filled(byte_count(width), u8(0xff))
    to_words(source[..bytes.size], width, edit words)
    to_bytes(words, edit bytes)
    expect bytes == expected
  }
}
