type Row = List<u8> where 4 <= it.size <= 80
type Reach = Int where 0 <= it <= 15

fn is_black(row: [u8], x: Int) -> Bool {
  0 <= x < 8 * row.size and (row[x / 8] >> (7 - x % 8)) & 1 == 1
}

fn is_center(row: [u8], x: Int, reach: Int) -> Bool {
  for near in x - reach..=x + reach {
    if not is_black(row, near) { return false }
  }

  true
}

fn check_runs(row: [u8], reach: Size) {
  var runs = Runs(reach, row.size)

  // An earlier search has to leave no trace.
  runs.row().fill(0xff)
  expect runs.search()

  runs.row().copy_from(row)
  expected = List.filled_by(8 * row.size, x => is_center(row, x, reach))
  expect runs.search() == expected.has(true)
  expect List.filled_by(8 * row.size, x => is_black(runs.centers(), x)) == expected
}

test "a run that crosses two words, worked by hand" {
  row: List<u8> = [0, 0, 0, 0, 0, 0, 0, 0b0000_1111, 0b1100_0000]
  var runs = Runs(2, row.size), longer_runs = Runs(3, row.size)
  runs.row().copy_from(row)
  longer_runs.row().copy_from(row)
  expect runs.search()
  expect runs.centers() == [0, 0, 0, 0, 0, 0, 0, 0b0000_0011, 0]
  expect not longer_runs.search()
}

test "centers agree with a look at single dots" (row: Row, reach: Reach) { check_runs(row, reach) }

// Generated bytes seldom have long runs.
test "every reach, on long runs" {
  for reach in 0..=100 {
    check_runs(concat([[0, 0x07], List.filled(22, u8(0xff)), [0xf0, 0]]), reach)
    check_runs(List.filled(26, u8(0xff)), reach)
  }
}

test "one white dot is never missed, wherever it is in a word" {
  for reach in [1, 4, 5, 10, 13, 14, 21, 22, 46] {
    for x in 64..128 {
      var row = List.filled(24, u8(0xff))
      row[x / 8] ^= u8(0x80) >> (x % 8)
      check_runs(row, reach)
    }
  }
}
