// Finds the dots that lie deep inside dark areas: those with no white within the rim distance.
//
// Such a dot is the center of a solid black square. A square is solid if each of its columns is, so
// the rows are combined first, and then the columns.

import ./bit_rows
import ./units { Dots }
import ./window { Window }

// The side of that square. A stroke that's thinner than this has no interior.
pub fn square_side(rim: Dots) -> Size { 2 * rim + 1 }

pub type Finder { rim: Dots, window: Window, columns: List<u64> }

pub fn Finder.new(rim: Dots, words: Size) -> Finder {
  require square_side(rim) <= 64 * words

  Finder { rim, window: Window(square_side(rim), words), columns: List.filled(words, u64(0)) }
}

// Takes a page's next row, and writes to `interior` the interior of the row that's `rim` above it.
// Most rows have none, and then it returns false and writes nothing.
pub fn Finder.push(edit self, row: [u64], edit interior: [u64]) -> Bool {
  @window.push(row, edit @columns)
  if not bit_rows.keep_run_starts(edit @columns, square_side(@rim)) { return false }

  // Each square is marked at its left side, so move the marks to the centers.
  bit_rows.shift_right(@columns, @rim, edit interior)
  true
}
