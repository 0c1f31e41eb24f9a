// Finds the columns that are black in each of the last few rows of a stream.
//
// The work for a row doesn't depend on the window's height (van Herk's method). Rows come in blocks
// as tall as the window, so the window always covers the end of one block and the start of the
// next. Both parts are kept already combined.

import cpu/simd512
import ./dots { has_column, has_dot, rows_of }

pub type Window {
  pub readonly height: Size,
  pub readonly rows: ProofOnly<List<List<u8>>> = proof_only([]),  // All that it has taken in.

  // There's a slot for each row. The slots before `next_slot` hold this block's rows. Each of the
  // others holds the previous block's rows from that slot on, combined. They aren't made until the
  // first row comes, so a page that's cut short doesn't pay for rows that it never had.
  slots: List<u8>,
  next_slot: Size,
  block_so_far: List<u8>,  // This block's rows, combined.
}
  claim @next_slot < @height and @next_slot <= @rows.size
  claim @block_so_far.size > 0
  claim @has_slots() or (@slots.is_empty() and @rows.is_empty())
  claim rows_of(@slots, @block_so_far.size)[..@next_slot] == @rows[@rows.size - @next_slot..]
  claim is_combined(@block_so_far, @rows, @rows.size - @next_slot, @rows.size)
  claim @slots.is_empty() or every slot in @next_slot + 1..@height {
    block_start = @rows.size - @next_slot
    is_combined(
      rows_of(@slots, @block_so_far.size)[slot],
      @rows,
      block_start - @height + slot,
      block_start,
    )
  }

// Whether `columns` has just the dots that are black in every row from `top` up to `bottom`.
pub spec fn is_combined(columns: [u8], rows: [List<u8>], top: Int, bottom: Int) -> Bool {
  every x in 0..8 * columns.size { has_dot(columns, x) == has_column(rows, x, top, bottom) }
}

// How many rows' worth of memory its slots take.
pub spec fn Window.slot_count(self) -> Int { rows_of(@slots, @block_so_far.size).size }

spec fn Window.has_slots(self) -> Bool {
  @slot_count() == @height and @slots.size == @height * @block_so_far.size
}

// The window starts full of white rows.
pub fn Window.new(height: Size, row_size: Size) -> Window {
  require height >= 1

  proved require row_size > 0
  claim result.height == height

  Window { height, slots: [], next_slot: 0, block_so_far: List.filled(row_size, u8(0xff)) }
}

fn Window.make_slots(edit self) {
  claim @has_slots()

  if @slots.is_empty() { @slots = List.filled(@height * @block_so_far.size, u8(0)) }
}

// Takes in `row`, and writes to `columns` the dots that are black in every row of the window.
// Returns whether that changed `columns`.
pub simd fn Window.push(edit self, row: [u8], edit columns: [u8]) -> Bool {
  require row.size == @block_so_far.size, columns.size == row.size

  claim @rows == old @rows + [row] and @height == old @height
  claim is_combined(columns, @rows, @rows.size - @height, @rows.size)
  claim result == (columns != old columns)

  simd512.enable()
  @make_slots()
  spec slots = @slots
  size = row.size
  at = @next_slot * size
  @next_slot += 1
  @rows = proof_only(@rows + [row])

  if @next_slot < @height {
    proof dots.row_is_slice(@slots, size, @next_slot)
    edit pair = @slots[at..at + 2 * size]
    has_changed = combine(row, edit pair[..size], edit @block_so_far, pair[size..], edit columns)
    proof dots.one_row_edited(slots, @slots, size, @next_slot - 1)
    return has_changed
  }

  // The block is complete, so the window covers none of the previous one.
  has_changed = combine(row, edit @slots[at..], edit @block_so_far, row, edit columns)
  spec block_start = @rows.size - @height
  prove rows_of(@slots, size) == @rows[block_start..]

  // The first slot is about to be reused, so that one is left alone.
  for slot in reverse 1..@height - 1 {
    invariant every k in 1..slot { rows_of(@slots, size)[k] == @rows[block_start + k] }

    // Each slot that's done holds the block's rows from there on, combined.
    invariant every k in max(slot, 1)..@height {
      is_combined(rows_of(@slots, size)[k], @rows, block_start + k, @rows.size)
    }

    spec earlier = @slots
    proof dots.row_is_slice(@slots, size, slot)
    proof dots.row_is_slice(@slots, size, slot + 1)
    edit pair = @slots[slot * size..(slot + 2) * size]
    prove pair[..size] == @rows[block_start + slot]
    prove is_combined(pair[size..], @rows, block_start + slot + 1, @rows.size)
    intersect(edit pair[..size], pair[size..])
    prove is_combined(pair[..size], @rows, block_start + slot, @rows.size)
    proof dots.one_row_edited(earlier, @slots, size, slot)
    prove is_combined(@slots[slot * size..(slot + 1) * size], @rows, block_start + slot, @rows.size)
  }

  @block_so_far.fill(0xff)
  @next_slot = 0
  has_changed
}

inline fn combine(
  row: [u8],
  edit slot: [u8],
  edit block_so_far: [u8],
  previous_block: [u8],
  edit columns: [u8],
) -> Bool {
  require slot.size == row.size, block_so_far.size == row.size
  require previous_block.size == row.size, columns.size == row.size

  claim slot == row
  claim is_overlap(block_so_far, old block_so_far, row)
  claim is_overlap(columns, block_so_far, previous_block)
  claim result == (columns != old columns)

  var changes = u8(0)
  for i in 0..row.size {
    slot[i] = row[i]
    block_so_far[i] &= row[i]
    solid = block_so_far[i] & previous_block[i]
    changes |= columns[i] ^ solid
    columns[i] = solid
  }

  changes != 0
}

inline fn intersect(edit target: [u8], other: [u8]) {
  require other.size == target.size

  claim is_overlap(target, old target, other)

  for i in 0..target.size { target[i] &= other[i] }
}

// Whether `both` has just the dots that are black in `a` and in `b`.
spec fn is_overlap(both: [u8], a: [u8], b: [u8]) -> Bool {
  every x in 0..8 * both.size { has_dot(both, x) == (has_dot(a, x) and has_dot(b, x)) }
}
