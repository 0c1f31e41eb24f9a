// Filters the large pages of a file on several cores, and prints them.
//
// A *band* is as many of a page's rows as fit in one buffer, along with a rim of rows above and
// below. Each core reads a band for itself, filters it, and waits for its turn to print it, so the
// bytes never leave that core's cache.

import cores
import io
import tasks
import ./counts { Tally, Totals }
import ./destination
import ./dots { is_blank, white_bytes }
import ./file_info { has_changed, stat_stream }
import ./input { piece_size }
import ./output
import ./packing
import ./page { Filter }
import ./pbm { Header, HeaderParser }
import ./report
import ./rules { Part, Sheet }
import ./style { JobStyle }

// Each core needs a buffer, and the memory's speed soon limits what another one adds.
const max_cores = 4

// Pages are listed in batches, so that a longer job takes no more memory.
const max_batch_pages = 512

// A batch with fewer bands isn't worth starting the cores for.
const min_batch_bands = 32

// A longer header ends the batch, and is left to the caller.
const usual_header_size = 128

// `start` is where the page's rows begin in the file.
pub data Page { number: Int, header: Header, start: Size }

fn Page.row_size(self) -> Size { packing.byte_count(@header.width) }

pub fn Page.end(self) -> Int { @start + @header.height * @row_size() }

// The page, in a file that has these contents.
spec fn Page.sheet(self, contents: [u8]) -> Sheet {
  require 0 <= @start <= @end() <= contents.size

  Sheet { width: @header.width, height: @header.height, bytes: contents[@start..@end()] }
}

pub data Plan { style: JobStyle, cores: Size, buffer_size: Size }

// Returns none if one core would be as fast.
pub fn plan(style: JobStyle, file_size: Size) -> Plan? {
  // The buffers take at most 1 MB in all, however large the file is.
  claim if result is some(chosen) {
    chosen.style == style and chosen.cores * chosen.buffer_size <= 1024 * 1024
  }

  if file_size < min_batch_bands * piece_size { return none }

  // A pipe takes far longer than the filter does, and longer still if cores take turns to fill it.
  // An output that can't be looked at may be one too.
  stdout = try stat_stream("/dev/stdout")
  if stdout.kind is :pipe | :socket or cores.count() == 1 { return none }
  Plan { style, cores: min(cores.count(), max_cores), buffer_size: piece_size }
}

// Whether a page fills a buffer, and the rows that are read twice are only a small part of one.
fn Plan.suits(self, page: Page) -> Bool {
  rows = @buffer_size / page.row_size()
  page.header.height >= rows and 2 * @style.rim <= rows / 3
}

fn Plan.band_height(self, page: Page) -> Size { @buffer_size / page.row_size() - 2 * @style.rim }

// Lists `first` and the pages after it, for as long as they're whole and worth sharing out. Damage
// only ends the list, and is reported when the caller reads on from there.
pub fn Plan.batch(self, file: io.File, file_size: Size, first: Page) -> List<Page> {
  claim if succeeds {
    result.size <= max_batch_pages
      and (result.is_empty() or result[0] == first)
      and every at, page in result { page.number == first.number + at and page.end() <= file_size }
  }

  var pages = List<Page>(), page = first
  while pages.size < max_batch_pages and @suits(page) and page.end() <= file_size {
    pages.push(page)
    page = page_after(page, file) else break
  }

  size = pages.sum(listed => listed.end() - listed.start)
  if size < min_batch_bands * @buffer_size { pages.clear() }
  pages
}

fn page_after(page: Page, file: io.File) -> Page? {
  var bytes = [u8(0); usual_header_size], parser = HeaderParser()
  count = file.read_at(page.end(), edit bytes)
  for at, byte in bytes[..count] {
    parsed = parser.push(byte) catch _ { return none }
    if parsed is some(header) {
      return Page { number: page.number + 1, header, start: page.end() + at + 1 }
    }
  }

  none
}

// Prints the pages and their lines of the report, and returns their totals. `original` is the file
// as it was when the job began.
pub fn Plan.print(self, file: io.File, original: io.Stat, pages: [Page]) -> Totals {
  claim before print_band(_, was, _, style, buffer) {
    was == original and style == @style and buffer.size == @buffer_size
  }

  with Turns = Progress {} {
    cores.each(@cores, _ => {
      var buffer = List.filled(@buffer_size, u8(0))
      while Turns.next_band(self, pages) is some(band) {
        print_band(file, original, band, @style, edit buffer)
      }
    })

    Turns.totals_so_far()
  }
}

fn print_band(file: io.File, original: io.Stat, band: Band, style: JobStyle, edit buffer: [u8]) {
  // Nothing is printed unless the read filled its part of the buffer, so no stale row goes out.
  claim before Stdout.write(_) {
    any io.File.read_at(_, _, into) returned count { count == into.size }
  }

  claim io.File.read_at.calls.size <= 1

  // Nor is anything printed unless the file still had its first size and time after that read.
  claim before io.File.stat(_) { io.File.read_at returned _ }
  claim before Stdout.write(_) {
    last io.File.stat returned now
      and now.size == original.size
      and now.modified == original.modified
  }

  // It prints what the band's rows in the file become, after any header, and counts their tally.
  claim never uses files except [files.read]
  claim every contents: List<u8> {
    if succeeds and io.holds(file.name, contents) and band.page.end() <= contents.size {
      io.printed() is some(printed) and any print_rows(_, rows, is_held_back) returned _ {
        band.prints(rows, is_held_back, printed)
          and any Turns.count_band(counted, tally) returned _ {
            part = Part { top: band.top, bottom: band.bottom, output: rows, tally }
            counted == band
              and band.page.sheet(contents).yields(style.for_page(band.page.number), part)
          }
      }
    }
  }

  // Its page is held back just if it may be left out, and is white so far.
  claim before print_rows(_, _, is_held_back) {
    is_held_back
      == (style.may_leave_out(band.page.number) and last Turns.is_white_above(band) returned true)
  }

  claim Turns.count_band.calls.size <= 1

  // A page's line has the sum of its bands' tallies, and only comes after the last of them.
  claim before report.page_line(number, is_left_out, tally, has_marks) {
    number == band.page.number
      and is_left_out == (style.may_leave_out(number) and tally.black == 0)
      and has_marks == style.has_marks()
      and band.bottom == band.page.header.height
      and last Turns.count_band returned tally
  }

  // That page is then counted once, as it was reported.
  claim before Turns.count_page(totals) { last report.end_page returned totals }
  claim if succeeds {
    Turns.count_page.calls.size == (if band.bottom == band.page.header.height { 1 } else { 0 })
  }

  (page, header) = (band.page, band.page.header)
  page_style = style.for_page(page.number)
  may_leave_out = style.may_leave_out(page.number)
  var filter = Filter.for_band(header.width, header.height, page_style, band.top, band.bottom)
  edit bytes = buffer[..(filter.input_end() - filter.first_needed()) * page.row_size()]
  count = file.read_at(page.start + filter.first_needed() * page.row_size(), edit bytes)
  if count < bytes.size or has_changed(original, file.stat()) { fail file.error(:changed) }

  spec var hollowed = List<u8>()

  // The filter has all that it needs, so the band comes out in one piece.
  _ = filter.push(edit bytes, rows => {
    // The wait ends early if another core has failed.
    has_turn = turn_came(band.turn).wait_until(() => Turns.is_up(band.turn))
    if not has_turn { fail file.error(:canceled) }

    spec hollowed = rows
    print_rows(band, rows, may_leave_out and Turns.is_white_above(band))
  })

  prove every contents: List<u8> {
    if io.holds(file.name, contents) and page.end() <= contents.size {
      filter.has_read(page.sheet(contents))
    }
  }

  prove io.printed() is some(printed) and any print_rows(_, rows, is_held_back) returned _ {
    rows == hollowed and band.prints(rows, is_held_back, printed)
  }

  page_tally = Turns.count_band(band, filter.tally)
  if band.bottom == header.height {
    Turns.count_page(report.end_page(page.number, page_tally, may_leave_out, style.has_marks()))
  }

  Turns.end_turn()
}

// `is_held_back` says that the page may yet be left out, so none of it has been printed. Then the
// first band with a black dot also prints all that's above it.
fn print_rows(band: Band, rows: [u8], is_held_back: Bool) {
  claim if succeeds {
    io.printed() is some(printed) and band.prints(rows, is_held_back, printed)
  }

  if is_held_back and packing.is_white(rows) { return }

  if is_held_back or band.top == 0 {
    _ = output.write_top(band.page.header, band.top * band.page.row_size(), destination.print)
  }

  destination.print(rows)
}

// Whether `printed` is all that's owed for a band that became these rows.
spec fn Band.prints(self, rows: [u8], is_held_back: Bool, printed: [u8]) -> Bool {
  opaque

  if is_held_back and is_blank(rows) { return printed.is_empty() }
  if not is_held_back and @top > 0 { return printed == rows }
  printed == @page.header.text().bytes + white_bytes(@top * @page.row_size()) + rows
}

// All that's been printed of a page, once the bands that became `rows` have had their turns.
spec fn Page.printed(self, rows: [u8], may_leave_out: Bool) -> [u8] {
  if rows.is_empty() or (may_leave_out and is_blank(rows)) {
    []
  } else {
    @header.text().bytes + rows
  }
}

// Holding bands back loses no row, and prints none twice.
pub proof fn bands_add_up(band: Band, may_leave_out: Bool, above: [u8], rows: [u8], printed: [u8]) {
  require above.size == band.top * band.page.row_size(), rows.size > 0
  require band.prints(rows, may_leave_out and is_blank(above), printed)

  claim band.page.printed(above, may_leave_out) + printed
    == band.page.printed(above + rows, may_leave_out)
}

data Band { turn: Size, page: Page, top: Size, bottom: Size }

type Progress {
  // Where the next band begins.
  page: Size = 0,
  top: Size = 0,

  bands_dealt: Size = 0,
  bands_printed: Size = 0,
  page_tally: Tally = Tally {},  // Of the latest page's bands so far.
  totals: Totals = Totals {},    // Of the pages that have ended.
}

locked port Turns = Progress {
  next_band,
  is_up,
  is_white_above,
  count_band,
  count_page,
  end_turn,
  totals_so_far,
}

const turns = tasks.Notify.new()

fn turn_came(turn: Size) -> tasks.Notify { turns.derive(turn) }

fn Progress.next_band(edit self, plan: Plan, pages: [Page]) -> Band? {
  // Each band begins where the last one ended, so every row of every page is dealt once, in order.
  claim (result is none) == (old @page >= pages.size)
  claim if result is some(band) {
    band.page == pages[old @page]
      and band.top == old @top
      and band.bottom <= band.page.header.height
      and (@page, @top)
        == if band.bottom == band.page.header.height {
          (old @page + 1, 0)
        } else {
          (old @page, band.bottom)
        }
  }

  claim if result is some(band) {
    band.turn == old @bands_dealt and @bands_dealt == band.turn + 1
  }

  page = try pages.get(@page)
  bottom = min(@top + plan.band_height(page), page.header.height)
  band = Band { turn: @bands_dealt, page, top: @top, bottom }

  @bands_dealt += 1
  (@page, @top) = if bottom == page.header.height { (@page + 1, 0) } else { (@page, bottom) }
  band
}

fn Progress.is_up(self, turn: Size) -> Bool { @bands_printed == turn }

// Whether the page has no black dot above the band whose turn it is.
fn Progress.is_white_above(self, band: Band) -> Bool { band.top == 0 or @page_tally.black == 0 }

// Adds the tally of the band whose turn it is, and returns its page's so far.
fn Progress.count_band(edit self, band: Band, tally: Tally) -> Tally {
  claim result == @page_tally
    and result.is_sum_of(if band.top == 0 { Tally {} } else { old @page_tally }, tally)

  if band.top == 0 { @page_tally = Tally {} }
  @page_tally.add(tally)
  @page_tally
}

fn Progress.count_page(edit self, page: Totals) {
  claim @totals.tally.is_sum_of(old @totals.tally, page.tally)

  @totals.add(page)
}

fn Progress.end_turn(edit self) {
  @bands_printed += 1
  turn_came(@bands_printed).wake_all()
}

fn Progress.totals_so_far(self) -> Totals { @totals }
