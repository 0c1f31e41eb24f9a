// Combines the last few rows of a stream, word by word.
//
// The work for a row doesn't depend on the window's height (van Herk's method). Rows come in blocks
// as tall as the window, so the window always covers the end of one block and the start of the
// next. Both parts are kept already combined.

// Use only one of the two kinds of push on a window.
pub type Window {
  // The slots before `next_slot` hold this block's rows. Each of the others holds the previous
  // block's rows from that slot on, combined.
  slots: List<List<u64>>,
  next_slot: Size,
  block_so_far: List<u64>,  // This block's rows, combined.
}

// The window starts full of white rows.
pub fn Window.new(height: Size, words: Size) -> Window {
  require height >= 1

  white = List.filled(words, u64(0))
  Window { slots: List.filled(height, white), next_slot: 0, block_so_far: white }
}

// Takes in `row`, and leaves in it the dots that are black in every row of the window.
pub simd fn Window.push_and(edit self, edit row: [u64]) { @push(edit row, (a, b) => a & b) }

// Takes in `row`, and leaves in it the dots that are black in any row of the window.
pub simd fn Window.push_or(edit self, edit row: [u64]) { @push(edit row, (a, b) => a | b) }

inline fn Window.push(edit self, edit row: [u64], combine: fn(u64, u64) -> u64) {
  @slots[@next_slot].copy_from(row)
  if @next_slot == 0 {
    @block_so_far.copy_from(row)
  } else {
    combine_into(edit @block_so_far, row, combine)
  }

  row.copy_from(@block_so_far)
  @next_slot += 1
  if @next_slot < @slots.size {
    combine_into(edit row, @slots[@next_slot], combine)
  } else {
    // The block is complete. Its first slot is about to be reused, so that one is left alone.
    for slot in reverse 2..@slots.size {
      combine_into(edit @slots[slot - 1], @slots[slot], combine)
    }

    @next_slot = 0
  }
}

inline fn combine_into(edit target: [u64], other: [u64], combine: fn(u64, u64) -> u64) {
  require other.size == target.size

  for i in 0..target.size { target[i] = combine(target[i], other[i]) }
}
