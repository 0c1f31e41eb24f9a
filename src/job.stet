// Runs a stream of PBM pages through the filter.

part proofs/job

import io
import ./bands { Page, Plan }
import ./counts { Tally, Totals }
import ./dots { is_blank, row_size_of }
import ./input { Input }
import ./marks { Mark }
import ./output { PageWriter }
import ./packing
import ./page { Filter }
import ./pbm { Damage, Header, HeaderParser }
import ./report
import ./rules { Part, Sheet }
import ./stop { Watch }
import ./style { JobStyle, Style }

// One read can bring enough tiny pages to take seconds, so a job also asks between pages whether it
// has been stopped. Asking for each one would slow them.
const pages_between_checks = 32

pub data BadPage { number: Int, damage: Damage }

// What the end of the report needs to know about the pages so far.
pub data Summary {
  totals: Totals = Totals {},
  unused: List<Mark> = [],  // The marks that are on none of those pages.
}

fn Summary.use_marks_on(edit self, number: Int, header: Header) {
  @unused.retain(mark => not mark.is_on(number, header))
}

// Reports each page once `write` has taken all of its rows, which a save may not have stored yet.
// `sharing` says how to share a file's pages among the cores. They print them, so it's none unless
// `write` does too.
pub fn filter_pages(
  edit input: Input,
  style: JobStyle,
  sharing: Plan?,
  write: fn([u8]) fails io.Error,
  watch: Watch,
) -> Summary {
  claim before write_page(style: used) { used == style }
  claim if succeeds { result.totals.tally.is_total_of(tallies_so_far()) }

  // The job only succeeds if every page did, and the input then ended between pages.
  claim if succeeds {
    filter_page never failed and Plan.print never failed and last read_header returned none
  }

  claim if succeeds { Input.fill never failed }

  // Each write is part of a page or a batch, and `filter_page` fails if one of its writes does.
  claim never uses output.pass_on except [filter_page, Plan.print]

  var summary = Summary { unused: style.marks }
  {
    while read_header(edit input, watch) is some(header) {
      invariant summary.totals.tally.is_total_of(tallies_so_far())
      invariant filter_page never failed and Plan.print never failed

      if summary.totals.pages % pages_between_checks == 0 { watch.fail_if_stopped() }
      if sharing is some(plan) and print_batch(edit input, header, plan, edit summary) { continue }
      write_page(edit input, header, style, write, watch, edit summary)
    }

    if summary.totals.pages == 0 { fail Damage.no_pages }
  } catch Damage(damage) {
    fail BadPage { number: summary.totals.pages + 1, damage }
  }

  summary
}

// The tally of each page that has been filtered on this core, and of each batch.
spec fn tallies_so_far() -> [Tally] {
  filter_page.calls.map(call => call.result else Tally {})
    + Plan.print.calls.map(call => call.result?.tally else Tally {})
}

// Returns none if the input ends between pages.
fn read_header(edit input: Input, watch: Watch) -> Header? {
  claim if succeeds { Input.fill never failed }

  var parser = HeaderParser()
  while input.fill(1, watch) {
    while input.buffered().first() is some(byte) {
      input.skip(1)
      if parser.push(byte) is some(header) { return header }
    }
  }

  if parser.has_begun() { fail Damage.cut_short }
  none
}

// Prints the page whose header has just been read, and some that follow it, on several cores.
// Returns false, and does nothing, if they're better done in order.
fn print_batch(edit input: Input, header: Header, plan: Plan, edit summary: Summary) -> Bool {
  claim if succeeds {
    summary.totals.left_out
      == old summary.totals.left_out + Plan.print.calls.sum(call => call.result?.left_out else 0)
  }

  file = input.file else return false
  file_size = input.file_size else return false
  original = input.original else panic("an open file can always be looked at")
  first = Page { number: summary.totals.pages + 1, header, start: input.position() }
  pages = plan.batch(file, file_size, first)
  last = pages.last() else return false

  summary.totals.add(plan.print(file, original, pages))
  for page in pages { summary.use_marks_on(page.number, page.header) }
  input.seek(last.end())
  true
}

// Writes the page whose header has just been read, on this core, and reports it.
fn write_page(
  edit input: Input,
  header: Header,
  style: JobStyle,
  write: fn([u8]) fails io.Error,
  watch: Watch,
  edit summary: Summary,
) {
  claim before filter_page(style: used, may_leave_out: may) {
    used == style.for_page(old summary.totals.pages + 1)
      and may == style.may_leave_out(old summary.totals.pages + 1)
  }

  claim before report.page_line(number, is_left_out, tally, has_marks) {
    number == old summary.totals.pages + 1
      and is_left_out == (style.may_leave_out(number) and tally.black == 0)
      and has_marks == style.has_marks()
      and last filter_page returned tally
  }

  // A page gets no line if any of its writes failed.
  claim before report.page_line(_, _, _, _) { output.pass_on never failed }

  // It's counted as left out just if its line says so.
  claim if succeeds {
    summary.totals.left_out
      == old summary.totals.left_out + report.page_line(is_left_out: true).calls.size
  }

  number = summary.totals.pages + 1
  page_style = style.for_page(number)
  may_leave_out = style.may_leave_out(number)
  var writer = PageWriter(header)
  tally = filter_page(edit input, header, page_style, may_leave_out, write, watch, edit writer)

  summary.use_marks_on(number, header)
  summary.totals.add(report.end_page(number, tally, may_leave_out, style.has_marks()))
}

// `writer` is a new one. It's a parameter so that the claims can say what it wrote.
fn filter_page(
  edit input: Input,
  header: Header,
  style: Style,
  may_leave_out: Bool,
  write: fn([u8]) fails io.Error,
  watch: Watch,
  edit writer: PageWriter,
) -> Tally {
  proved require writer.header == header and writer.is_held_back and writer.rows.is_empty()
  proved require writer.is_intact()
  claim if succeeds { Input.fill never failed }
  claim if succeeds { output.pass_on never failed }

  // The page is left out just if it may be, and has no black dot.
  claim if succeeds { writer.is_held_back == (may_leave_out and result.black == 0) }

  // It takes exactly one page's bytes from the input. It writes the header and what that page
  // becomes, or nothing if it's left out, and returns their tally.
  claim if succeeds {
    stream = (old input).buffered() + input.received[old input.received.size..]
    size = header.height * row_size_of(header.width)
    size <= stream.size
      and input.buffered() == stream[size..]
      and writer.written
        == (if writer.is_held_back { [] } else { header.text().bytes + writer.rows })
      and Sheet { width: header.width, height: header.height, bytes: stream[..size] }.yields(
        style,
        Part { top: 0, bottom: header.height, output: writer.rows, tally: result },
      )
  }

  // The filter isn't made until a row has really come, so a false width can't use up the memory.
  if not input.fill(packing.byte_count(header.width), watch) { fail Damage.cut_short }
  var filter = Filter(header.width, header.height, style)

  if not may_leave_out { writer.release(write) }
  while not filter.is_done() {
    spec stream = (old input).buffered() + input.received[old input.received.size..]

    invariant filter.is_done() or filter.can_resume(input.buffered())
    invariant (filter.width, filter.height, filter.style, filter.end)
      == (header.width, header.height, style, header.height)
    invariant filter.first_row == 0 and writer.header == header and writer.is_intact()
    invariant writer.is_held_back == (may_leave_out and is_blank(writer.rows))
    invariant stream == filter.input + input.buffered()[filter.waiting_size()..]
    invariant if filter.is_done() {
      filter.input.size == header.height * row_size_of(header.width)
    }

    invariant has_yielded(filter, finished_part(filter, writer.rows))

    if not input.fill(filter.bytes_needed(), watch) {
      // A black dot counts even in a row that will never be finished. The filter has cleared the
      // spare bits of the whole rows, and a part of a row has none.
      if not packing.is_white(input.buffered()) { writer.release(write) }
      fail Damage.cut_short
    }

    spec was = filter
    spec above = writer.rows
    used = filter.push(edit input.buffered(), rows => writer.add(rows, write))
    proof one_more_push(was, filter, above, writer.rows[above.size..])
    input.skip(used)
  }

  proof rules.only_blank_yields_blank(
    Sheet { width: header.width, height: header.height, bytes: filter.input },
    style,
    finished_part(filter, writer.rows),
  )

  filter.tally
}
