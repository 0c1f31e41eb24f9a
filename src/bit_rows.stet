// Finds long runs of black along one row of dots, many dots at a time.
//
// A row is packed as it is in a file. Its leftmost dot is the highest bit of its first byte, and a
// set bit is a black dot. Everything beyond either end counts as white.

part proofs/bit_rows

import cpu/simd512
import ./dots { has_center, has_dot, is_blank }

// Three steps inside a word check this many dots on each side of a dot: 1, then 3 more, then 9.
const word_reach = 13

// That many dots fit in two bytes.
const margin = 2

// A whole number of the widest vectors leaves no words to be done one at a time.
const vector_size = 64

// Finds the *centers* in a row: the dots that are black, with `reach` black dots on each side.
pub type Runs {
  pub readonly reach: Size,
  pub readonly row_size: Size,
  padded_row: List<u8>,  // The row has white on both sides, so its ends need no special care.
  found: List<u8>,
  spare: List<u8>,
}
  claim @row_size <= @found.size and @padded_row.size == @found.size + 2 * margin
  claim every i in 0..@padded_row.size { margin <= i < margin + @row_size or @padded_row[i] == 0 }

pub fn Runs.new(reach: Size, row_size: Size) -> Runs {
  require 2 * reach < 8 * row_size

  claim result.reach == reach and result.row_size == row_size
  claim is_blank(result.row()) and is_blank(result.centers())

  size = row_size.round_up(vector_size)
  Runs {
    reach,
    row_size,
    padded_row: List.filled(size + 2 * margin, u8(0)),
    found: List.filled(size, u8(0)),
    spare: List.filled(if reach > word_reach { size } else { 0 }, u8(0)),
  }
}

// The row to search, which the caller fills in.
pub fn Runs.row(self) -> edit [u8] { @padded_row[margin..margin + @row_size] }

// What the last search found.
pub fn Runs.centers(self) -> [u8] { @found[..@row_size] }

// Whether `centers` has the centers of the row as it is now, and nothing else.
pub spec fn Runs.is_searched(self) -> Bool {
  every x in 0..8 * @row_size { has_dot(@centers(), x) == has_center(@row(), x, @reach) }
}

// Returns whether the row has any centers.
pub fn Runs.search(edit self) -> Bool {
  claim @is_searched()
  claim result or is_blank(@centers())
  claim @row() == (old self).row() and @reach == old @reach and @row_size == old @row_size

  spec row = @row()
  prove every x in -16..8 * @found.size + 16 { has_dot(@padded_row, x + 16) == has_dot(row, x) }

  // Shifts check the nearest dots, and leave a whole number of bytes.
  var checked = @reach - max(@reach - word_reach, 0).round_up(8)
  var has_centers = find_near(@padded_row, checked, edit @found)

  // Each pass joins three runs that touch or overlap, which nearly triples what's been checked.
  while has_centers and checked < @reach {
    invariant every x in 0..8 * @found.size { has_dot(@found, x) == has_center(row, x, checked) }
    decreases @reach - checked

    distance = min(@reach - checked, 2 * checked + 1) / 8
    has_centers = join_runs(@found, distance, edit @spare)
    swap(edit @found, edit @spare)
    checked += 8 * distance
  }

  has_centers
}

simd fn find_near(padded_row: [u8], reach: Size, edit centers: [u8]) -> Bool {
  require reach <= word_reach, centers.size % 8 == 0, padded_row.size == centers.size + 2 * margin

  claim every x in 0..8 * centers.size {
    has_dot(centers, x) == has_center(padded_row, x + 8 * margin, reach)
  }

  claim result or is_blank(centers)

  simd512.enable()
  var any_center = u64(0)
  for i in 0..centers.size / 8 {
    invariant any_center != 0 or every k in 0..8 * i { centers[k] == 0 }

    // Only a word's middle 32 dots have all their neighbors in it, so the words overlap.
    left = centers_in(padded_row.load_be64(8 * i), reach)
    right = centers_in(padded_row.load_be64(8 * i + 4), reach)
    word = ((left <<% 16) & 0xffff_ffff_0000_0000) | ((right >> 16) & 0xffff_ffff)
    centers.store_be64(8 * i, word)
    prove every x in 0..64 {
      word_has_dot(word, x)
        == if x < 32 { word_has_dot(left, x + 16) } else { word_has_dot(right, x - 16) }
    } by bits

    prove every x in 64 * i..64 * i + 64 {
      has_dot(centers, x) == has_center(padded_row, x + 8 * margin, reach)
    } by {
      loaded_dot(centers, 8 * i, x - 64 * i)
      if x < 64 * i + 32 {
        loaded_center(padded_row, 8 * i, x - 64 * i + 16, reach)
      } else {
        loaded_center(padded_row, 8 * i + 4, x - 64 * i - 16, reach)
      }
    }

    any_center |= word
  }

  any_center != 0
}

inline fn centers_in(word: u64, reach: Size) -> u64 {
  require reach <= word_reach

  claim every x in 0..64 { word_has_dot(result, x) == word_has_center(word, x, reach) }

  near = min(reach, 1)
  middle = min(reach, 4)
  flanked(flanked(flanked(word, near), middle - near), reach - middle)
}

// Keeps the dots that have a black one at `distance` on each side.
inline fn flanked(word: u64, distance: Size) -> u64 {
  require distance < 64

  claim every x in 0..64 {
    word_has_dot(result, x)
      == (word_has_dot(word, x - distance)
        and word_has_dot(word, x)
        and word_has_dot(word, x + distance))
  }

  word & (word <<% distance) & (word >> distance)
}

// Keeps the centers that have another `distance` bytes away on each side.
simd fn join_runs(centers: [u8], distance: Size, edit joined: [u8]) -> Bool {
  require joined.size == centers.size, 2 * distance <= centers.size

  claim every x in 0..8 * joined.size {
    has_dot(joined, x)
      == (has_dot(centers, x - 8 * distance)
        and has_dot(centers, x)
        and has_dot(centers, x + 8 * distance))
  }

  claim result or is_blank(joined)

  simd512.enable()
  end = centers.size - distance
  joined[..distance].fill(0)
  joined[end..].fill(0)

  var any_center = u8(0)
  for i in distance..end {
    joined[i] = centers[i - distance] & centers[i] & centers[i + distance]
    any_center |= joined[i]
  }

  any_center != 0
}
