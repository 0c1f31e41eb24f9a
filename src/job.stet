// Runs a stream of PBM pages through the filter.

import io
import ./bands { Page, Plan }
import ./input { Input }
import ./packing
import ./page { Filter, Style, Tally }
import ./pbm { Damage, Header, HeaderParser }
import ./report

pub data BadPage { number: Int, damage: Damage }

pub data Totals { pages: Int = 0, tally: Tally = Tally {} }

// Reports each page once all of its rows have been written. `sharing` says how to share a file's
// pages among the cores. They print them, so it's none unless `write` does too.
pub fn filter_pages(
  edit input: Input,
  style: Style,
  sharing: Plan?,
  write: fn([u8]) fails io.Error,
) -> Totals {
  var totals = Totals {}
  {
    while read_header(edit input) is some(header) {
      if sharing is some(plan) and print_batch(edit input, header, plan, edit totals) { continue }

      tally = filter_page(edit input, header, style, write)
      totals.pages += 1
      totals.tally.add(tally)
      io.print_error(report.page_line(totals.pages, tally))
    }

    if totals.pages == 0 { fail Damage.no_pages }
  } catch Damage(damage) {
    fail BadPage { number: totals.pages + 1, damage }
  }

  totals
}

// Returns none if the input ends between pages.
fn read_header(edit input: Input) -> Header? {
  var parser = HeaderParser()
  while input.fill(1) {
    byte = input.buffered()[0]
    input.skip(1)
    if parser.push(byte) is some(header) { return header }
  }

  if parser.has_begun() { fail Damage.cut_short }
  none
}

// Prints the page whose header has just been read, and some that follow it, on several cores.
// Returns false, and does nothing, if they're better done in order.
fn print_batch(edit input: Input, header: Header, plan: Plan, edit totals: Totals) -> Bool {
  file = input.file else return false
  file_size = input.file_size else return false
  first = Page { number: totals.pages + 1, header, start: input.position() }
  pages = plan.batch(file, file_size, first)
  last = pages.last() else return false

  totals.tally.add(plan.print(file, pages))
  totals.pages = last.number
  input.seek(last.end())
  true
}

fn filter_page(
  edit input: Input,
  header: Header,
  style: Style,
  write: fn([u8]) fails io.Error,
) -> Tally {
  // The window isn't made until a row has really come, so a false width can't use up the memory.
  if not input.fill(packing.byte_count(header.width)) { fail Damage.cut_short }
  var filter = Filter(header.width, header.height, style)

  write(header.text())
  while not filter.is_done() {
    invariant filter.is_done() or filter.can_resume(input.buffered())

    if not input.fill(filter.bytes_needed()) { fail Damage.cut_short }
    used = filter.push(edit input.buffered(), write)
    input.skip(used)
  }

  filter.tally
}
