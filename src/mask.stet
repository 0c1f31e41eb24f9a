// The areas of a page that have to stay solid, as a row of dots at a time.

// The dots from `left` up to `right`, in the rows from `top` up to `bottom`. Any of them may be off
// the page.
pub data Area { left: Size, top: Size, right: Size, bottom: Size }

// It keeps one row, which is only drawn again where an area begins or ends.
pub type Mask {
  pub readonly areas: List<Area>,
  pub readonly row_size: Size,
  pub readonly row: List<u8> = [],  // A set bit is a marked dot. It's empty if no area crosses it.

  // The page's rows that `row` stands for.
  top: Size = 0,
  bottom: Size = 0,
}

pub fn Mask.new(take areas: List<Area>, row_size: Size) -> Mask { Mask { areas, row_size } }

// Makes `row` the page's row `y`.
pub fn Mask.move_to(edit self, y: Size) {
  if @top <= y < @bottom { return }

  @row.clear()
  (@top, @bottom) = (y, 1 << 31)
  for area in @areas {
    if y < area.top {
      @bottom = min(@bottom, area.top)
    } else if y < area.bottom {
      @bottom = min(@bottom, area.bottom)
      @row.grow_to(@row_size, 0)
      set_dots(edit @row, area.left, min(area.right, 8 * @row_size))
    }
  }
}

// Sets the dots from `left` up to `right`.
fn set_dots(edit row: [u8], left: Size, right: Size) {
  require right <= 8 * row.size

  if left >= right { return }

  (first, last) = (left / 8, (right - 1) / 8)
  (head, tail) = (u8(0xff) >> (left % 8), u8(0xff) <<% (7 - (right - 1) % 8))
  if first == last {
    row[first] |= head & tail
  } else {
    row[first] |= head
    row[first + 1..last].fill(0xff)
    row[last] |= tail
  }
}
