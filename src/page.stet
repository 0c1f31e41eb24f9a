// Filters one page, a row at a time.

import ./interior { Finder, square_side }
import ./packing
import ./pattern { Pattern, count_black, lighten }
import ./units { Dots }

pub data Style { rim: Dots, pattern: Pattern }

// How many black dots came in, and how many of those were removed.
pub data Tally { black: Int = 0, removed: Int = 0 }

pub type Filter {
  width: Dots,
  height: Dots,
  pattern: Pattern,
  finder: Finder?,  // This is none if the page is too small to have a heavy area.

  // Rows wait here until their interior is known. Row y is at `y % waiting.size`.
  waiting: List<List<u64>>,
  rows_taken: Size = 0,
  pub readonly tally: Tally = Tally {},

  mask: List<u64>,   // The interior of the row that's going out, if it has one.
  packed: List<u8>,  // That row's bytes.
}

pub fn Filter.new(width: Dots, height: Dots, style: Style) -> Filter {
  words = packing.word_count(width)
  can_hollow = square_side(style.rim) <= min(width, height)
  delay = if can_hollow { style.rim } else { 0 }
  white = List.filled(words, u64(0))
  Filter {
    width,
    height,
    pattern: style.pattern,
    finder: if can_hollow { Finder(style.rim, words) } else { none },
    waiting: List.filled(delay + 1, white),
    mask: white,
    packed: List.filled(packing.byte_count(width), u8(0)),
  }
}

// Takes the page's next packed row, and passes `emit` each row that's finished by it. The page's
// last row finishes all the rest.
pub fn Filter.push<E>(edit self, row: [u8], emit: fn([u8]) fails E) {
  require row.size == @packed.size, @rows_taken < @height

  y = @rows_taken
  @rows_taken += 1
  edit words = @waiting[y % @waiting.size]
  packing.to_words(row, @width, edit words)
  @tally.black += count_black(words)
  @advance(y, emit)

  if @rows_taken == @height {
    // The paper below the page is white.
    for below in @height..@height + @delay() {
      @waiting[below % @waiting.size].fill(0)
      @advance(below, emit)
    }
  }
}

fn Filter.delay(self) -> Size { @waiting.size - 1 }

// Shows the finder row `newest`, and emits the row that was waiting for it.
fn Filter.advance<E>(edit self, newest: Size, emit: fn([u8]) fails E) {
  has_interior = if edit @finder is some(finder) {
    finder.push(@waiting[newest % @waiting.size], edit @mask)
  } else {
    false
  }

  y = newest - @delay()
  if y < 0 { return }

  edit words = @waiting[y % @waiting.size]
  if has_interior {
    @tally.removed += lighten(edit words, @mask, @pattern.kept_in_row(y))
  }

  packing.to_bytes(words, edit @packed)
  emit(@packed)
}
