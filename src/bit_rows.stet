// Operations along one row of dots, 64 dots at a time.
//
// A row is a slice of words. Its leftmost dot is the highest bit of its first word, and a set bit
// is a black dot. Everything beyond either end counts as white.

// How far a dot can move while it stays in the same word or the one next to it.
type Step = Int where 0 <= it < 64

// Keeps a dot only if it's the left end of `length` black dots in a row.
// Each pass combines two runs that touch or overlap, which doubles the length that's been checked,
// so a length of 32 takes five passes. It stops early and returns false once no dot is left.
pub simd fn keep_run_starts(edit row: [u64], length: Size) -> Bool {
  require not row.is_empty()

  last = row.size - 1
  var checked = 1
  while checked < length {
    step: Step = min(min(checked, length - checked), 63)
    var remaining = u64(0)
    for i in 0..last {
      row[i] &= dots_from(row[i], row[i + 1], step)
      remaining |= row[i]
    }

    row[last] &= dots_from(row[last], 0, step)
    if remaining | row[last] == 0 { return false }
    checked += step
  }

  true
}

// Writes `row` to `shifted`, with each dot `distance` further to the right.
pub simd fn shift_right(row: [u64], distance: Size, edit shifted: [u64]) {
  require shifted.size == row.size, distance / 64 < row.size

  whole_words = distance / 64
  step: Step = distance % 64
  shifted[..whole_words].fill(0)
  edit rest = shifted[whole_words..]
  rest[0] = dots_before(0, row[0], step)
  for i in 1..rest.size { rest[i] = dots_before(row[i - 1], row[i], step) }
}

// Returns the 64 dots that start `step` dots into `word`.
inline fn dots_from(word: u64, next: u64, step: Step) -> u64 {
  (word <<% step) | ((next >> 1) >> (63 - step))
}

// Returns the 64 dots that start `step` dots before `word`.
inline fn dots_before(previous: u64, word: u64, step: Step) -> u64 {
  ((previous <<% 1) <<% (63 - step)) | (word >> step)
}
