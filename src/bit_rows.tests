type Row = List<u64> where 1 <= it.size <= 4
type Length = Int where 1 <= it <= 200

fn is_black(row: [u64], x: Int) -> Bool {
  0 <= x < 64 * row.size and (row[x / 64] >> (63 - x % 64)) & 1 == 1
}

fn dots_of(row: [u64]) -> List<Bool> { List.filled_by(64 * row.size, x => is_black(row, x)) }

fn black_count(row: [u64], from: Int, length: Int) -> Int {
  var count = 0
  for x in from..from + length { count += Int(is_black(row, x)) }
  count
}

fn check_runs(row: [u64], length: Length) {
  var starts = copy row
  if not keep_run_starts(edit starts, length) { expect starts.all(word => word == 0) }
  expect dots_of(starts)
    == List.filled_by(64 * row.size, x => black_count(row, x, length) == length)
}

test "a run that crosses two words, worked by hand" {
  var row: List<u64> = [0b111, 0b11 << 62]
  expect keep_run_starts(edit row, 4)
  expect row == [0b110, 0]
  expect not keep_run_starts(edit row, 3)
}

test "runs agree with a count of single dots" (row: Row, length: Length) { check_runs(row, length) }

// Generated words seldom have long runs.
test "every length, on long runs" {
  all_black = u64.max_value()
  for length in 1..=200 {
    check_runs([0xff, all_black, all_black, all_black <<% 20], length)
  }
}

test "a shift moves every dot by its distance" (row: Row) {
  var shifted = List.filled(row.size, u64.max_value())
  for distance in 0..64 * row.size {
    shift_right(row, distance, edit shifted)
    expect dots_of(shifted) == List.filled_by(64 * row.size, x => is_black(row, x - distance))
  }
}
