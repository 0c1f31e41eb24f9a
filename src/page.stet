// Filters one page in the buffer that its rows were read into, so most rows are never copied.

import ./interior { Finder, square_side }
import ./packing
import ./pattern { Pattern, count_black, lighten }
import ./units { Dots }

pub data Style { rim: Dots, pattern: Pattern }

// How many black dots came in, and how many of those were removed.
pub data Tally { black: Int = 0, removed: Int = 0 }

pub fn Tally.add(edit self, other: Tally) {
  @black += other.black
  @removed += other.removed
}

pub type Filter {
  width: Dots,
  height: Dots,
  style: Style,
  finder: Finder?,  // This is none if the page is too small to have a heavy area.

  // These count rows from the top of the page.
  end: Size,            // Where this filter's part of the page ends.
  taken: Size,          // The rows that have come in.
  finished: Size,       // The rows that have gone out.
  searched: Size,       // The rows that have been hollowed, or are known to have no interior.
  heavy_end: Size = 0,  // Where the latest stretch that could have an interior ends.

  pub readonly tally: Tally = Tally {},
}

pub fn Filter.new(width: Dots, height: Dots, style: Style) -> Filter {
  Filter.for_band(width, height, style, 0, height)
}

// Filters only the rows from `top` up to `bottom`. It also has to be given the rows that decide
// them, from `first_held` on.
pub fn Filter.for_band(width: Dots, height: Dots, style: Style, top: Size, bottom: Size) -> Filter {
  require top < bottom <= height

  can_hollow = square_side(style.rim) <= min(width, height)
  finder = if can_hollow { Finder(style.rim, packing.byte_count(width)) } else { none }
  taken = if can_hollow { max(top - style.rim, 0) } else { top }
  searched = max(top, style.rim)
  Filter { width, height, style, finder, end: bottom, taken, finished: top, searched }
}

pub fn Filter.is_done(self) -> Bool { @finished == @end }

// How many bytes `push` needs: the rows that are still held, and one more.
pub fn Filter.bytes_needed(self) -> Size { (@taken + 1 - @first_held()) * @row_size() }

// Takes the page's whole rows from `bytes`, and passes `emit` those that are now finished. Returns
// how many bytes it's done with. The next call's have to begin with the rest, as this one left
// them.
pub fn Filter.push<E>(edit self, edit bytes: [u8], emit: fn([u8]) fails E) -> Size {
  require not @is_done(), bytes.size >= @bytes_needed()

  size = @row_size()
  top = @first_held()
  taken = min(top + bytes.size / size, @input_end())
  edit rows = bytes[..(taken - top) * size]
  packing.clear_spare_bits(edit rows[(@taken - top) * size..], @width)

  // The last row finishes all the rest.
  finished = if taken == @input_end() { @end } else { max(taken - @delay(), @finished) }
  (from, to) = ((@finished - top) * size, (finished - top) * size)
  (@taken, @finished) = (taken, finished)

  @tally.black += count_black(rows[from..to])
  @hollow(edit rows, top)
  if from < to { emit(rows[from..to]) }
  if @is_done() { rows.size } else { (@first_held() - top) * size }
}

fn Filter.row_size(self) -> Size { packing.byte_count(@width) }

// How many rows above and below a row decide what happens to it.
fn Filter.delay(self) -> Size {
  if @finder is none { 0 } else { @style.rim }
}

// The rows that it still needs are those from `first_held` up to `input_end`.
pub fn Filter.first_held(self) -> Size { max(@finished - @delay(), 0) }
pub fn Filter.input_end(self) -> Size { min(@end + @delay(), @height) }

// Hollows each row that has a rim of rows below it. `rows` begins with the page's row `top`.
fn Filter.hollow(edit self, edit rows: [u8], top: Size) {
  (rim, size) = (@style.rim, @row_size())
  edit finder = @finder else return

  while @searched + rim < @taken {
    y = @searched
    at = y - top
    if y >= @heavy_end {
      // A square that's centered in this row or the next `rim` crosses every one of them. So a look
      // at three rules out the whole stretch, as it does for nearly all text and blank paper.
      (middle, bottom) = (rows.chunk(at + rim / 2, size), rows.chunk(at + rim, size))
      if not finder.could_share_square(rows.chunk(at, size), middle, bottom) {
        @searched += rim + 1
        continue
      }

      // If the stretch above was skipped, the finder hasn't seen it, and it's still as it came.
      if y > @heavy_end {
        for near in at - rim..at + rim { _ = finder.push(rows.chunk(near, size)) }
      }

      @heavy_end = y + rim + 1
    }

    if finder.push(rows.chunk(at + rim, size)) {
      kept = @style.pattern.kept_in_row(y)
      @tally.removed += lighten(edit rows.chunk(at, size), finder.interior(), kept)
    }

    @searched += 1
  }
}
