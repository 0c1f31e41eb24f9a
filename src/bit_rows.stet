// Finds long runs of black along one row of dots, many dots at a time.
//
// A row is packed as it is in a file. Its leftmost dot is the highest bit of its first byte, and a
// set bit is a black dot. Everything beyond either end counts as white.

import cpu/simd512

// Three steps inside a word check this many dots on each side of a dot: 1, then 3 more, then 9.
const word_reach = 13

// That many dots fit in two bytes.
const margin = 2

// A whole number of the widest vectors leaves no words to be done one at a time.
const vector_size = 64

// Finds the *centers* in a row: the dots that are black, with `reach` black dots on each side.
pub type Runs {
  reach: Size,
  row_size: Size,
  padded_row: List<u8>,  // The row has white on both sides, so its ends need no special care.
  found: List<u8>,
  spare: List<u8>,
}

pub fn Runs.new(reach: Size, row_size: Size) -> Runs {
  require 2 * reach < 8 * row_size

  size = row_size.round_up(vector_size)
  Runs {
    reach,
    row_size,
    padded_row: List.filled(size + 2 * margin, u8(0)),
    found: List.filled(size, u8(0)),
    spare: List.filled(if reach > word_reach { size } else { 0 }, u8(0)),
  }
}

// The row to search, which the caller fills in.
pub fn Runs.row(self) -> edit [u8] { @padded_row[margin..margin + @row_size] }

// What the last search found.
pub fn Runs.centers(self) -> [u8] { @found[..@row_size] }

// Returns whether the row has any centers.
pub fn Runs.search(edit self) -> Bool {
  // Shifts check the nearest dots, and leave a whole number of bytes.
  var checked = @reach - max(@reach - word_reach, 0).round_up(8)
  var has_centers = find_near(@padded_row, checked, edit @found)

  // Each pass joins three runs that touch or overlap, which nearly triples what's been checked.
  while has_centers and checked < @reach {
    decreases @reach - checked

    distance = min(@reach - checked, 2 * checked + 1) / 8
    has_centers = join_runs(@found, distance, edit @spare)
    swap(edit @found, edit @spare)
    checked += 8 * distance
  }

  has_centers
}

simd fn find_near(padded_row: [u8], reach: Size, edit centers: [u8]) -> Bool {
  require reach <= word_reach, centers.size % 8 == 0, padded_row.size == centers.size + 2 * margin

  simd512.enable()
  var any_center = u64(0)
  for i in 0..centers.size / 8 {
    // Only a word's middle 32 dots have all their neighbors in it, so the words overlap.
    left = centers_in(padded_row.load_be64(8 * i), reach)
    right = centers_in(padded_row.load_be64(8 * i + 4), reach)
    word = ((left <<% 16) & 0xffff_ffff_0000_0000) | ((right >> 16) & 0xffff_ffff)
    centers.store_be64(8 * i, word)
    any_center |= word
  }

  any_center != 0
}

inline fn centers_in(word: u64, reach: Size) -> u64 {
  require reach <= word_reach

  near = min(reach, 1)
  middle = min(reach, 4)
  flanked(flanked(flanked(word, near), middle - near), reach - middle)
}

// Keeps the dots that have a black one at `distance` on each side.
inline fn flanked(word: u64, distance: Size) -> u64 {
  require distance < 64

  word & (word <<% distance) & (word >> distance)
}

// Keeps the centers that have another `distance` bytes away on each side.
simd fn join_runs(centers: [u8], distance: Size, edit joined: [u8]) -> Bool {
  require joined.size == centers.size, 2 * distance <= centers.size

  simd512.enable()
  end = centers.size - distance
  joined[..distance].fill(0)
  joined[end..].fill(0)

  var any_center = u8(0)
  for i in distance..end {
    joined[i] = centers[i - distance] & centers[i] & centers[i + distance]
    any_center |= joined[i]
  }

  any_center != 0
}
