// Filters one page in the buffer that its rows were read into, so most rows are never copied.

part proofs/page

import ./counts { Tally }
import ./dots {
  black_dots, black_in_rows, byte_has_dot, has_center, has_dot, is_black, page_of, row_size_of,
  rows_of,
}
import ./interior { Finder, square_side }
import ./mask { Area, Mask, is_drawn }
import ./packing { count_black }
import ./pattern { Pattern, lighten, lighten_unmarked, spared_dots }
import ./rules {
  Part, Sheet, is_deep, is_hollowed, is_hollowed_row, is_in_pattern, is_marked, is_spared,
  spared_in_row, spared_in_rows,
}
import ./style { Style }
import ./units { Dots }

pub type Filter {
  pub readonly width: Dots,
  pub readonly height: Dots,
  pub readonly style: Style,
  finder: Finder?,  // This is none if the page is too small to have a heavy area.
  mask: Mask,

  // These count rows from the top of the page.
  pub readonly end: Size,       // Where this filter's part of the page ends.
  pub readonly finished: Size,  // The rows that have gone out.
  taken: Size,                  // The rows that have come in.
  searched: Size,               // The rows that are hollowed, or are known to have no interior.
  heavy_end: Size = 0,          // Where the latest stretch that could have an interior ends.

  pub readonly tally: Tally = Tally {},
  pub readonly last_tally: ProofOnly<Tally> = proof_only(Tally {}),  // What the last push added.

  // For proofs, `input` has every byte as it came in, from the page's row `first_row` on. `page`
  // has them as rows, below that many empty ones.
  pub readonly first_row: ProofOnly<Size>,
  pub readonly input: ProofOnly<List<u8>> = proof_only([]),
  page: ProofOnly<List<List<u8>>>,
}
  claim if @finder is some(finder) { finder.rim() == @style.rim }
  claim (@finder is none) == (2 * @style.rim + 1 > min(@width, @height))
  claim @mask.areas == @style.areas and @mask.row_size == row_size_of(@width)
  claim @finished <= @end <= @height
  claim @first_row <= @first_needed() <= @taken <= @input_end()
  claim @finished < @end or @taken == @input_end()
  claim @page.size == @taken and is_record_of(@page, @first_row, @input, @width)

  // Whatever the header says, the window never takes more memory than the page's rows so far do.
  claim if @finder is some(finder) { finder.slot_count() <= @taken }

// Whether all the bytes that have come in are this sheet's.
pub spec fn Filter.has_read(self, sheet: Sheet) -> Bool {
  sheet.is_whole()
    and sheet.width == @width
    and sheet.height == @height
    and appears_at(sheet.bytes, @input, @first_row * row_size_of(@width))
}

// How many bytes it has taken and isn't done with.
pub spec fn Filter.waiting_size(self) -> Int {
  if @is_done() { 0 } else { (@taken - @first_needed()) * row_size_of(@width) }
}

// Whether `bytes` begin with those, as it left them.
pub spec fn Filter.can_resume(self, bytes: [u8]) -> Bool {
  0 <= @waiting_size() <= bytes.size and @has_waiting(bytes[..@waiting_size()])
}

pub fn Filter.new(width: Dots, height: Dots, style: Style) -> Filter {
  claim result.is_new(width, height, style, 0, height)

  Filter.for_band(width, height, style, 0, height)
}

// Filters only the rows from `top` up to `bottom`. It also has to be given the rows that decide
// them, from `first_needed` on.
pub fn Filter.for_band(width: Dots, height: Dots, style: Style, top: Size, bottom: Size) -> Filter {
  require top < bottom <= height

  claim result.is_new(width, height, style, top, bottom)

  can_hollow = square_side(style.rim) <= min(width, height)
  finder = if can_hollow { Finder(style.rim, packing.byte_count(width)) } else { none }
  taken = if can_hollow { max(top - style.rim, 0) } else { top }
  searched = max(top, style.rim)
  spec page = range_list(0, taken).map(_ => List<u8>())
  Filter {
    width,
    height,
    style,
    finder,
    mask: Mask(style.areas, packing.byte_count(width)),
    end: bottom,
    taken,
    finished: top,
    searched,
    first_row: proof_only(taken),
    page: proof_only(page),
  }
}

pub spec fn Filter.is_new(
  self,
  width: Dots,
  height: Dots,
  style: Style,
  top: Int,
  bottom: Int,
) -> Bool {
  (@width, @height, @style, @finished, @end) == (width, height, style, top, bottom)
    and @tally == Tally {}
    and @first_row == @first_needed()
    and @input.is_empty()
    and @waiting_size() == 0
    and @can_resume([])
}

pub fn Filter.is_done(self) -> Bool { @finished == @end }

// How many bytes `push` needs: the rows that are still waiting, and one more.
pub fn Filter.bytes_needed(self) -> Size { (@taken + 1 - @first_needed()) * @row_size() }

// Takes the page's whole rows from `bytes`, and passes `emit` those that are now finished. Returns
// how many bytes it's done with. The next call's have to begin with the rest, as this one left
// them.
pub fn Filter.push<E>(edit self, edit bytes: [u8], emit: fn([u8]) fails E) -> Size {
  proved require @can_resume(bytes)

  step = @advance(edit bytes)
  if step.from < step.to { emit(bytes[step.from..step.to]) }
  step.used
}

// Of the bytes that have been taken, up to `end`, those from `from` up to `to` are newly finished,
// and the first `used` are no longer needed.
data Step { from: Size, to: Size, used: Size, end: Size }

// This is all of `push` but its call of `emit`, which a claim can't name.
fn Filter.advance(edit self, edit bytes: [u8]) -> Step {
  require not @is_done(), bytes.size >= @bytes_needed()

  proved require @can_resume(bytes)

  // The finished bytes are what the page's next rows become, and they're tallied exactly, whatever
  // the rest of the page holds.
  claim result.from <= result.to <= bytes.size
  claim @tally.is_sum_of(old @tally, @last_tally)
  claim every sheet: Sheet {
    output = bytes[result.from..result.to]
    part = Part { top: old @finished, bottom: @finished, output, tally: @last_tally }
    if @has_read(sheet) { sheet.yields(@style, part) }
  }

  // It takes the bytes that follow those that were waiting, and leaves the rest alone.
  claim result.end == result.used + @waiting_size()
  claim (old self).waiting_size() <= result.end <= bytes.size and bytes.size == old bytes.size
  claim @input == old @input + (old bytes)[(old self).waiting_size()..result.end]
  claim bytes[result.end..] == (old bytes)[result.end..]
  claim @is_done() or @can_resume(bytes[result.used..])
  claim if @is_done() {
    @input.size == (@input_end() - @first_row) * row_size_of(@width)
  }

  // It never leaves more than two rims of rows waiting.
  claim @waiting_size() <= 2 * @style.rim * row_size_of(@width)

  // If it's given all that it needs, it finishes.
  claim if bytes.size >= (@input_end() - (old self).first_needed()) * row_size_of(@width) {
    @is_done()
  }

  size = @row_size()
  top = @first_needed()
  taken = min(top + bytes.size / size, @input_end())
  spec waiting = bytes[..(@taken - top) * size]
  prove size == row_size_of(@width) and @taken <= taken
  prove @is_in_step(rows_of(waiting, size), top, @finished)

  edit rows = bytes[..(taken - top) * size]
  spec arrived = rows[(@taken - top) * size..]
  packing.clear_spare_bits(edit rows[(@taken - top) * size..], @width)
  spec cleared = rows
  proof dots.rows_of_join(
    waiting,
    rows[(@taken - top) * size..],
    size,
    @taken - top,
    taken - @taken,
  )
  prove rows_of(cleared, size) == rows_of(waiting, size) + page_of(arrived, @width)
  proof more_is_recorded(@page, @first_row, @input, @width, arrived, taken - @taken)

  // The last row finishes all the rest.
  finished = if taken == @input_end() { @end } else { max(taken - @delay(), @finished) }
  (from, to) = ((@finished - top) * size, (finished - top) * size)
  @taken = taken
  @input = proof_only(@input + arrived)
  @page = proof_only(@page + page_of(arrived, @width))

  var tally = Tally { black: count_black(rows[from..to]) }
  tally.add(@hollow(edit rows, top))
  @tally.add(tally)
  @last_tally = proof_only(tally)
  prove every y in finished..taken { spared_in_row(@page, y, @style) == 0 } by {
    bottom_is_kept(@page, y, @style)
  }

  prove tally.spared == spared_in_rows(@page, @finished, finished, @style)
  proof slice_is_tallied(cleared, rows, size, taken - top, @finished - top, finished - top)
  spec part = Part { top: @finished, bottom: finished, output: rows[from..to], tally }
  prove every sheet: Sheet {
    if @has_read(sheet) { sheet.yields(@style, part) }
  } by {
    rows_are_final(self, sheet, part)
  }

  spec hollowed = self
  @finished = finished
  proof if finished < @end { the_rest_waits(hollowed, self, rows) }
  used = if @is_done() { rows.size } else { (@first_needed() - top) * size }
  Step { from, to, used, end: rows.size }
}

fn Filter.row_size(self) -> Size { packing.byte_count(@width) }

// How many rows above and below a row decide what happens to it.
fn Filter.delay(self) -> Size {
  if @finder is none { 0 } else { @style.rim }
}

// The rows that it still needs are those from `first_needed` up to `input_end`.
pub fn Filter.first_needed(self) -> Size { max(@finished - @delay(), 0) }
pub fn Filter.input_end(self) -> Size { min(@end + @delay(), @height) }

// Hollows each row that has a rim of rows below it. `rows` begins with the page's row `top`. The
// tally is only of the dots removed and spared.
fn Filter.hollow(edit self, edit rows: [u8], top: Size) -> Tally {
  spec source = rows_of(old rows, row_size_of(old @width))
  proved require top == @first_needed() and rows.size == (@taken - top) * row_size_of(@width)
  proved require @is_in_step(source, top, @finished) and fits_width(@page, @width)

  // The rows that were finished are left alone, and the rest are right if the page ends here.
  claim rows.size == old rows.size
  claim every y in top..min(@finished, @taken) { @rows_in(rows)[y - top] == source[y - top] }
  claim every y in @finished..@taken { is_hollowed_row(@rows_in(rows)[y - top], @page, y, @style) }
  claim @is_in_step(@rows_in(rows), top, max(@taken - @style.rim, @finished))

  claim result.black == 0
  claim result.removed == black_in_rows(source) - black_in_rows(@rows_in(rows))
  claim result.spared == spared_in_rows(@page, @finished, @taken, @style)

  (rim, size) = (@style.rim, @row_size())
  prove size == row_size_of(@width)
  proof if @finder is none {
    prove every y in @finished..@taken { spared_in_row(@page, y, @style) == 0 }
  }

  edit finder = @finder else return Tally {}
  prove every y in @finished..min(@searched, @taken) {
    is_hollowed_row(source[y - top], @page, y, @style) and spared_in_row(@page, y, @style) == 0
  }

  var tally = Tally {}
  while @searched + rim < @taken {
    spec now = rows_of(rows, size)

    invariant rows.size == old rows.size and finder.rim() == rim and @searched >= old @searched
    invariant is_caught_up(finder.rows(), @page, rim, @searched, @heavy_end)
    invariant is_untouched(now, @page, top, min(@searched, @heavy_end))
    invariant every y in @finished..min(@searched, @taken) {
      is_hollowed_row(now[y - top], @page, y, @style)
    }

    // A skip may run past the rows that can be finished, so the next call has to know why.
    invariant every y in max(@taken - rim, @finished)..@searched {
      is_ruled_out(@page, y, rim, size)
    }

    invariant tally.black == 0 and tally.removed == black_in_rows(source) - black_in_rows(now)
    invariant tally.spared == spared_in_rows(@page, @finished, min(@searched, @taken), @style)
    invariant @mask.areas == @style.areas and @mask.row_size == size

    y = @searched
    at = y - top
    proof {
      chunk_is_row(rows, size, @taken - top, at)
      chunk_is_row(rows, size, @taken - top, at + rim / 2)
      chunk_is_row(rows, size, @taken - top, at + rim)
    }

    if y >= @heavy_end {
      // A square that's centered in this row or the next `rim` crosses every one of them. So a look
      // at three rules out the whole stretch, as it does for nearly all text and blank paper.
      (middle, bottom) = (rows.chunk(at + rim / 2, size), rows.chunk(at + rim, size))
      if not finder.could_share_square(rows.chunk(at, size), middle, bottom) {
        prove every near in y..y + rim + 1 { is_ruled_out(@page, near, rim, size) } by {
          // This is why three rows are enough.
          three_rows_rule_out(@page, y, near, rim, size)
        }

        prove every near in y..y + rim + 1 { spared_in_row(@page, near, @style) == 0 } by {
          ruled_out_is_kept(@page, near, @style, size)
        }

        @searched += rim + 1
        continue
      }

      // If the stretch above was skipped, the finder hasn't seen it, and it's still as it came.
      if y > @heavy_end {
        spec seen = finder.rows()
        for near in at - rim..at + rim {
          invariant finder.rim() == rim and finder.rows() == seen + @page[y - rim..top + near]

          proof chunk_is_row(rows, size, @taken - top, near)
          _ = finder.push(rows.chunk(near, size))
        }
      }

      @heavy_end = y + rim + 1
    }

    prove ends_with(finder.rows(), @page[y - rim..y + rim])
    spec earlier = rows
    has_interior = finder.push(rows.chunk(at + rim, size))
    prove every x in 0..8 * size {
      (has_interior and has_dot(finder.interior(), x)) == is_deep(@page, x, y, rim)
    } by {
      deep_alike(finder.rows(), finder.rows().size - 1 - rim, @page, y, x, rim)
    }

    if has_interior {
      kept = @style.pattern.kept_in_row(y)
      @mask.move_to(y)
      tally.add(hollow_row(edit rows.chunk(at, size), finder.interior(), @mask.row, kept))
      proof dots.one_row_edited(earlier, rows, size, at)
      proof lightened_is_hollowed(
        rows[at * size..(at + 1) * size],
        finder.interior(),
        @mask.row,
        kept,
        @page,
        y,
        @style,
      )
    }

    proof if not has_interior { shallow_is_kept(@page, y, @style) }
    @searched += 1
  }

  prove every y in @searched..@taken {
    is_hollowed_row(rows_of(rows, size)[y - top], @page, y, @style)
      and spared_in_row(@page, y, @style) == 0
  } by {
    bottom_is_kept(@page, y, @style)
  }

  tally
}

// `marked` is empty if no area crosses the row, and then marks cost nothing.
fn hollow_row(edit row: [u8], interior: [u8], marked: [u8], kept: u8) -> Tally {
  claim is_lightened(row, old row, interior, marked, kept)
  claim result.black == 0 and result.removed == black_dots(old row) - black_dots(row)
  claim result.spared
    == if marked.is_empty() { 0 } else { black_dots(spared_dots(old row, interior, marked, kept)) }

  if marked.is_empty() { return Tally { removed: lighten(edit row, interior, kept) } }

  (removed, spared) = lighten_unmarked(edit row, interior, marked, kept)
  Tally { removed, spared }
}
