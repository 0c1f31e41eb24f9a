// Finds the columns that are black in each of the last few rows of a stream.
//
// The work for a row doesn't depend on the window's height (van Herk's method). Rows come in blocks
// as tall as the window, so the window always covers the end of one block and the start of the
// next. Both parts are kept already combined.

import cpu/simd512

pub type Window {
  height: Size,

  // There's a slot for each row. The slots before `next_slot` hold this block's rows. Each of the
  // others holds the previous block's rows from that slot on, combined.
  slots: List<u8>,
  next_slot: Size,
  block_so_far: List<u8>,  // This block's rows, combined.
}

// The window starts full of white rows.
pub fn Window.new(height: Size, row_size: Size) -> Window {
  require height >= 1

  Window {
    height,
    slots: List.filled(height * row_size, u8(0)),
    next_slot: 0,
    block_so_far: List.filled(row_size, u8(0xff)),
  }
}

// Takes in `row`, and writes to `columns` the dots that are black in every row of the window.
// Returns whether that changed `columns`.
pub simd fn Window.push(edit self, row: [u8], edit columns: [u8]) -> Bool {
  require row.size == @block_so_far.size, columns.size == row.size

  simd512.enable()
  size = row.size
  at = @next_slot * size
  @next_slot += 1
  if @next_slot < @height {
    edit pair = @slots[at..at + 2 * size]
    return combine(row, edit pair[..size], edit @block_so_far, pair[size..], edit columns)
  }

  // The block is complete, so the window covers none of the previous one.
  has_changed = combine(row, edit @slots[at..], edit @block_so_far, row, edit columns)

  // The first slot is about to be reused, so that one is left alone.
  for slot in reverse 1..@height - 1 {
    edit pair = @slots[slot * size..(slot + 2) * size]
    intersect(edit pair[..size], pair[size..])
  }

  @block_so_far.fill(0xff)
  @next_slot = 0
  has_changed
}

inline fn combine(
  row: [u8],
  edit slot: [u8],
  edit block_so_far: [u8],
  previous_block: [u8],
  edit columns: [u8],
) -> Bool {
  require slot.size == row.size, block_so_far.size == row.size
  require previous_block.size == row.size, columns.size == row.size

  var changes = u8(0)
  for i in 0..row.size {
    slot[i] = row[i]
    block_so_far[i] &= row[i]
    solid = block_so_far[i] & previous_block[i]
    changes |= columns[i] ^ solid
    columns[i] = solid
  }

  changes != 0
}

inline fn intersect(edit target: [u8], other: [u8]) {
  require other.size == target.size

  for i in 0..target.size { target[i] &= other[i] }
}
