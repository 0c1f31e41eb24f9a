// The areas of a page that have to stay solid, as a row of dots at a time.

import ./dots { has_dot }
import ./rules { is_marked }

// The dots from `left` up to `right`, in the rows from `top` up to `bottom`. Any of them may be off
// the page.
pub data Area { left: Size, top: Size, right: Size, bottom: Size }

// This covers a page of any size.
pub const whole_page = Area { left: 0, top: 0, right: 1 << 31, bottom: 1 << 31 }

// It keeps one row, which is only drawn again where an area begins or ends.
pub type Mask {
  pub readonly areas: List<Area>,
  pub readonly row_size: Size,
  pub readonly row: List<u8> = [],  // A set bit is a marked dot. It's empty if no area crosses it.

  // The page's rows that `row` stands for.
  top: Size = 0,
  bottom: Size = 0,
}
  claim @row.size == 0 or @row.size == @row_size
  claim every y in @top..@bottom { is_drawn(@row, @row_size, @areas, y) }

pub spec fn is_drawn(row: [u8], size: Int, areas: [Area], y: Int) -> Bool {
  every x in 0..8 * size { has_dot(row, x) == is_marked(areas, x, y) }
}

pub fn Mask.new(take areas: List<Area>, row_size: Size) -> Mask {
  claim result.areas == areas and result.row_size == row_size

  Mask { areas, row_size }
}

// Makes `row` the page's row `y`.
pub fn Mask.move_to(edit self, y: Size) {
  require y < whole_page.bottom

  claim is_drawn(@row, @row_size, @areas, y)
  claim @areas == old @areas and @row_size == old @row_size

  if @top <= y < @bottom { return }

  @row.clear()
  (@top, @bottom) = (y, whole_page.bottom)
  for at, area in @areas {
    // The row is right for the areas so far, down to where the next of them begins or ends.
    invariant every below in y..@bottom { is_drawn(@row, @row_size, @areas[..at], below) }

    if y < area.top {
      @bottom = min(@bottom, area.top)
    } else if y < area.bottom {
      @bottom = min(@bottom, area.bottom)
      @row.grow_to(@row_size, 0)
      set_dots(edit @row, area.left, min(area.right, 8 * @row_size))
    }
  }
}

// Sets the dots from `left` up to `right`.
fn set_dots(edit row: [u8], left: Size, right: Size) {
  require right <= 8 * row.size

  claim every x in 0..8 * row.size {
    has_dot(row, x) == (has_dot(old row, x) or left <= x < right)
  }

  if left >= right { return }

  (first, last) = (left / 8, (right - 1) / 8)
  (head, tail) = (u8(0xff) >> (left % 8), u8(0xff) <<% (7 - (right - 1) % 8))
  if first == last {
    row[first] |= head & tail
  } else {
    row[first] |= head
    row[first + 1..last].fill(0xff)
    row[last] |= tail
  }
}
