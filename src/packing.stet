// Converts between a row as it's stored, 8 dots to a byte, and a row of words.

pub fn byte_count(width: Size) -> Size { width.ceil_div(8) }
pub fn word_count(width: Size) -> Size { width.ceil_div(64) }

// The spare bits of the last byte may hold anything. They aren't dots, so they're read as white.
pub simd fn to_words(bytes: [u8], width: Size, edit words: [u64]) {
  require bytes.size == byte_count(width), words.size == word_count(width)

  whole = width / 64
  for i in 0..whole { words[i] = bytes.load_be64(8 * i) }

  if whole < words.size {
    var last = u64(0)
    for i, byte in bytes[8 * whole..] { last |= u64(byte) << (56 - 8 * i) }
    words[whole] = last & ~(u64.max_value() >> (width % 64))
  }
}

pub simd fn to_bytes(words: [u64], edit bytes: [u8]) {
  require words.size == bytes.size.ceil_div(8)

  whole = bytes.size / 8
  for i in 0..whole { bytes.store_be64(8 * i, words[i]) }
  for i in 8 * whole..bytes.size { bytes[i] = u8.wrap(words[whole] >> (56 - 8 * (i % 8))) }
}
