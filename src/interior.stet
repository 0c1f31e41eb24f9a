// Finds the dots that lie deep inside dark areas.
//
// An area is heavy where a solid black square of a certain size fits in it. That square without its
// rim is its core, and a page's interior is the cores of all such squares. The first half of the
// work marks where squares fit, and the second half grows each mark into a core.

import ./bit_rows
import ./units { Dots }
import ./window { Window }

pub data Shape {
  rim: Dots,   // Black dots this close to white are kept.
  thin: Dots,  // Strokes up to this thick are kept whole.
}

// The side of the smallest solid square that's hollowed.
pub fn Shape.side(self) -> Size {
  // It doesn't fit in a thin stroke, and has room for a core inside its rim.
  claim result > @thin and result > 2 * @rim

  max(@thin, 2 * @rim) + 1
}

fn Shape.core_side(self) -> Size { @side() - 2 * @rim }

// How far a square extends below the top of its core, and to the left of the core's right side. A
// row's interior isn't known until this many more rows have come.
pub fn Shape.reach(self) -> Size { @side() - 1 - @rim }

pub type Finder { shape: Shape, page_rows: Window, core_tops: Window, scratch: List<u64> }

pub fn Finder.new(shape: Shape, words: Size) -> Finder {
  require shape.side() <= 64 * words

  Finder {
    shape,
    page_rows: Window(shape.side(), words),
    core_tops: Window(shape.core_side(), words),
    scratch: List.filled(words, u64(0)),
  }
}

// Takes a page's next row, and leaves in its place the interior of the row `reach` rows above it.
pub fn Finder.push(edit self, edit row: List<u64>) {
  // Mark the bottom left corner of each solid square that ends in this row.
  @page_rows.push_and(edit row)
  bit_rows.keep_run_starts(edit row, @shape.side())

  // Move each mark to the top right corner of the square's core. The move up is just the delay.
  bit_rows.shift_right(row, @shape.reach(), edit @scratch)
  swap(edit row, edit @scratch)

  // Grow it to the left, and then down.
  bit_rows.extend_left(edit row, @shape.core_side())
  @core_tops.push_or(edit row)
}
