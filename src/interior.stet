// Finds the dots that lie deep inside dark areas: those with no white within the rim distance.
//
// Such a dot is the center of a solid black square. A square is solid if each of its columns is, so
// the rows are combined first, and then the columns.

import cpu/simd512
import ./bit_rows { Runs }
import ./dots { has_center, has_dot, is_blank }
import ./rules { is_deep }
import ./units { Dots }
import ./window { Window }

// The side of that square. A stroke that's thinner than this has no interior.
pub fn square_side(rim: Dots) -> Size { 2 * rim + 1 }

pub type Finder { window: Window, runs: Runs, has_interior: Bool = false }
  claim @window.height == 2 * @runs.reach + 1

  // The last search is always of the row that's in `runs`, so an unchanged row needs no other.
  claim @runs.is_searched() and (@has_interior or is_blank(@runs.centers()))

pub spec fn Finder.rim(self) -> Int { @runs.reach }

// All that `push` has taken.
pub spec fn Finder.rows(self) -> [List<u8>] { @window.rows }

pub spec fn Finder.slot_count(self) -> Int { @window.slot_count() }

pub fn Finder.new(rim: Dots, row_size: Size) -> Finder {
  require square_side(rim) <= 8 * row_size

  claim result.rim() == rim

  Finder { window: Window(square_side(rim), row_size), runs: Runs(rim, row_size) }
}

// Takes a page's next row, and returns whether the row that's `rim` above it has an interior.
pub fn Finder.push(edit self, row: [u8]) -> Bool {
  claim @rows() == (old self).rows() + [row] and @rim() == (old self).rim()

  // The interior is exactly the deep dots.
  claim every x in 0..8 * row.size {
    (result and has_dot(@interior(), x)) == is_deep(@rows(), x, @rows().size - 1 - @rim(), @rim())
  }

  // Down a plain stretch of a banner, each row's interior is the same as the last.
  if @window.push(row, edit @runs.row()) { @has_interior = @runs.search() }
  @has_interior
}

// The interior that was found by the `push` just before this call.
pub fn Finder.interior(self) -> [u8] { @runs.centers() }

// Whether these rows are all black along some stretch that's as wide as a square. If they aren't,
// no solid square crosses all three.
pub fn Finder.could_share_square(edit self, top: [u8], middle: [u8], bottom: [u8]) -> Bool {
  claim @rows() == (old self).rows() and @rim() == (old self).rim()
  claim result or every x in 0..8 * top.size {
    not (has_center(top, x, @rim())
      and has_center(middle, x, @rim())
      and has_center(bottom, x, @rim()))
  }

  if overlap(top, middle, bottom, edit @runs.row()) { @has_interior = @runs.search() }
  @has_interior
}

// Writes to `columns` the dots that are black in all three rows. Returns whether that changed it.
simd fn overlap(top: [u8], middle: [u8], bottom: [u8], edit columns: [u8]) -> Bool {
  require top.size == columns.size, middle.size == columns.size, bottom.size == columns.size

  claim every x in 0..8 * columns.size {
    has_dot(columns, x) == (has_dot(top, x) and has_dot(middle, x) and has_dot(bottom, x))
  }

  claim result == (columns != old columns)

  simd512.enable()
  var changes = u8(0)
  for i in 0..columns.size {
    solid = top[i] & middle[i] & bottom[i]
    changes |= columns[i] ^ solid
    columns[i] = solid
  }

  changes != 0
}
