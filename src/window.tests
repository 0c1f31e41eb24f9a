type Height = Int where 1 <= it <= 6

// Checks each push against the last `height` rows, combined one by one.
fn check_windows(words: [u64], height: Size) {
  var and_window = Window(height, 1), or_window = Window(height, 1)
  for y, word in words {
    var in_all = u64.max_value(), in_any = u64(0)
    for above in 0..height {
      earlier = if above <= y { words[y - above] } else { 0 }
      in_all &= earlier
      in_any |= earlier
    }

    var and_row = [word], or_row = [word]
    and_window.push_and(edit and_row)
    or_window.push_or(edit or_row)
    expect (and_row[0], or_row[0]) == (in_all, in_any)
  }
}

test "a window combines exactly its last rows" (words: List<u64>, height: Height) {
  check_windows(words, height)
}

// Each row has a bit of its own, so one row too many or too few always shows.
test "every height, at every place in a block" {
  for height in 1..=30 {
    check_windows(List.filled_by(64, y => u64(1) << y), height)
    check_windows(List.filled_by(64, y => ~(u64(1) << y)), height)
  }
}
