type Height = Int where 1 <= it <= 6

// Checks each push against the last `height` rows, combined one by one.
fn check_windows(words: [u64], height: Size) {
  var window = Window(height, 8), columns = [u8(0); 8]
  for y, word in words {
    var expected = u64.max_value()
    for above in 0..height {
      expected &= if above <= y { words[y - above] } else { 0 }
    }

    is_new = columns != expected.be_bytes()
    expect window.push(word.be_bytes(), edit columns) == is_new
    expect columns == expected.be_bytes()
  }
}

test "a window combines exactly its last rows" (words: List<u64>, height: Height) {
  check_windows(words, height)
}

// Each row has a white dot of its own, so one row too many or too few always shows.
test "every height, at every place in a block" {
  for height in 1..=30 {
    check_windows(List.filled_by(64, y => ~(u64(1) << y)), height)
  }
}
