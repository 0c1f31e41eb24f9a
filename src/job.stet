// Runs a stream of PBM pages through the filter.

import io
import ./input { Input }
import ./packing
import ./page { Filter, Style, Tally }
import ./pbm { Damage, Header, HeaderParser }

pub data BadPage { number: Int, damage: Damage }

pub data Totals { pages: Int = 0, tally: Tally = Tally {} }

// Calls `on_page` with each page's number and tally, once all of its rows have gone to `write`.
pub fn filter_pages(
  edit input: Input,
  style: Style,
  write: fn([u8]) fails io.Error,
  on_page: fn(Int, Tally),
) -> Totals {
  var totals = Totals {}
  {
    while read_header(edit input) is some(header) {
      tally = filter_page(edit input, header, style, write)
      totals.pages += 1
      totals.tally.black += tally.black
      totals.tally.removed += tally.removed
      on_page(totals.pages, tally)
    }

    if totals.pages == 0 { fail Damage.no_pages }
  } catch Damage(damage) {
    fail BadPage { number: totals.pages + 1, damage }
  }

  totals
}

// Returns none if the input ends between pages.
fn read_header(edit input: Input) -> Header? {
  var parser = HeaderParser()
  while input.fill(1) {
    byte = input.buffered()[0]
    input.skip(1)
    if parser.push(byte) is some(header) { return header }
  }

  if parser.has_begun() { fail Damage.cut_short }
  none
}

fn filter_page(
  edit input: Input,
  header: Header,
  style: Style,
  write: fn([u8]) fails io.Error,
) -> Tally {
  // The window isn't made until a row has really come, so a false width can't use up the memory.
  if not input.fill(packing.byte_count(header.width)) { fail Damage.cut_short }
  var filter = Filter(header.width, header.height, style)

  write(header.text())
  while not filter.is_done() {
    if not input.fill(filter.bytes_needed()) { fail Damage.cut_short }
    used = filter.push(edit input.buffered(), write)
    input.skip(used)
  }

  filter.tally
}
