const header = Header { width: 8, height: 1 << 20 }

fn written_after(pieces: [List<u8>], is_released: Bool = false) -> List<u8> {
  var writer = PageWriter(header), written = List<u8>()
  if is_released { writer.release(bytes => written.extend(bytes)) }
  for rows in pieces { writer.add(rows, bytes => written.extend(bytes)) }
  written
}

test "nothing of a white page is written, unless it's released" {
  expect written_after([[0, 0], [0]]) == []
  expect written_after([[0, 0], [0]], is_released: true) == concat([header.text(), [0, 0, 0]])
}

test "the first black dot brings out the header and all the white above it, once" {
  size = each(0, 1, white_piece_size - 1, white_piece_size, 2 * white_piece_size + 1)
  white = List.filled(size, u8(0))
  expect written_after([white, [0], [0, 1], [0], [2]])
    == concat([header.text(), white, [0, 0, 1, 0, 2]])
}
