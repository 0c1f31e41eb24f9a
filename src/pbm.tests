// Returns the width, the height and the bytes that follow the header.
fn parse(text: Str) -> (Int, Int, Text)? {
  var parser = HeaderParser()
  for at, byte in text.bytes {
    if parser.push(byte) is some(header) {
      return (header.width, header.height, text.bytes[at + 1..].utf8_lossy())
    }
  }

  none
}

test "white space and comments" {
  expect parse("P4\n12 34\nrows") == (12, 34, "rows")
  expect parse("\n P4 \t\r\n012\n\n34 rows") == (12, 34, "rows")
  expect parse("P4# one\n# 5 5\r12# two\n34# three\nrows") == (12, 34, "rows")
}

test "rows may begin with bytes that look like white space or a comment" {
  expect parse("P4 8 3\n\n #") == (8, 3, "\n #")
}

test "a header isn't complete until a space follows the height" {
  expect parse(each("", "P", "P4", "P4 1", "P4 1 ", "P4 1 1", "P4 1 1#")) is none
}

test "other formats are refused" {
  expect parse(
    each("P1 1 1\n", "P5 1 1\n", "P41 1\n", "P 4", "P#\n4", "%PDF", "#\nP4")
  ) fails :not_pbm
}

test "impossible sizes are refused" {
  size = each("0", "-1", "+1", "1x", "1.5", "2147483648", "99999999999999999999999")
  expect parse("P4 {size} 1\n") fails :bad_size
  expect parse("P4 1 {size}\n") fails :bad_size
}

test "a header reads back as it was written" (width: Dots, height: Dots) {
  expect parse(Header { width, height }.text()) == (width, height, "")
}

expect parse("P4 2147483647 2147483647\n") == (2147483647, 2147483647, "")
