// Finds the columns that are black in each of the last few rows of a stream.
//
// The work for a row doesn't depend on the window's height (van Herk's method). Rows come in blocks
// as tall as the window, so the window always covers the end of one block and the start of the
// next. Both parts are kept already combined.

pub type Window {
  // The slots before `next_slot` hold this block's rows. Each of the others holds the previous
  // block's rows from that slot on, combined.
  slots: List<List<u64>>,
  next_slot: Size,
  block_so_far: List<u64>,  // This block's rows, combined.
}

// The window starts full of white rows.
pub fn Window.new(height: Size, words: Size) -> Window {
  require height >= 1

  white = List.filled(words, u64(0))
  Window { slots: List.filled(height, white), next_slot: 0, block_so_far: white }
}

// Takes in `row`, and writes to `columns` the dots that are black in every row of the window.
pub simd fn Window.push(edit self, row: [u64], edit columns: [u64]) {
  @slots[@next_slot].copy_from(row)
  if @next_slot == 0 { @block_so_far.copy_from(row) } else { intersect(edit @block_so_far, row) }

  columns.copy_from(@block_so_far)
  @next_slot += 1
  if @next_slot < @slots.size {
    intersect(edit columns, @slots[@next_slot])
  } else {
    // The block is complete. Its first slot is about to be reused, so that one is left alone.
    for slot in reverse 2..@slots.size { intersect(edit @slots[slot - 1], @slots[slot]) }
    @next_slot = 0
  }
}

inline fn intersect(edit target: [u64], other: [u64]) {
  require other.size == target.size

  for i in 0..target.size { target[i] &= other[i] }
}
