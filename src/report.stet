// The lines that tell the user what was saved.

import io
import ./counts { Tally, Totals }
import ./marks { Mark }

// Prints the line of a page that has ended, and returns what that page adds to the totals.
pub fn end_page(number: Int, tally: Tally, may_leave_out: Bool, has_marks: Bool) -> Totals {
  claim (result.pages, result.tally) == (1, tally)

  // It's counted as left out just if its line says so.
  claim result.left_out == page_line(is_left_out: true).calls.size

  is_left_out = may_leave_out and tally.black == 0
  io.print_error(page_line(number, is_left_out, tally, has_marks))
  Totals { pages: 1, left_out: if is_left_out { 1 } else { 0 }, tally }
}

fn page_line(number: Int, is_left_out: Bool, tally: Tally, has_marks: Bool) -> Text {
  claim result.ends_with(describe(tally, has_marks))
  claim result.starts_with("page {number}".bytes + if is_left_out { " (left out): " } else { ": " })

  note = if is_left_out { " (left out)" } else { "" }
  "page {number}{note}: {describe(tally, has_marks)}"
}

pub fn warning_line(unused: Mark) -> Text { "warning: {unused.option} is on no page" }

pub fn total_line(totals: Totals, skips_blank: Bool, has_marks: Bool) -> Text {
  spec counts = describe(totals.tally, has_marks)
  claim result.ends_with(counts)
  claim if skips_blank {
    result.ends_with(" (".bytes + decimal_with_commas(totals.left_out) + " left out): " + counts)
  }

  note = if skips_blank { " ({totals.left_out.with_commas()} left out)" } else { "" }
  "total for {totals.pages.with_noun("page", "pages")}{note}: {describe(totals.tally, has_marks)}"
}

fn describe(tally: Tally, has_marks: Bool) -> Text {
  claim result.starts_with(saving(tally))
  claim if has_marks {
    result.ends_with(", spared ".bytes + decimal_with_commas(tally.spared))
  } else {
    result == saving(tally)
  }

  if has_marks { "{saving(tally)}, spared {tally.spared.with_commas()}" } else { saving(tally) }
}

fn saving(tally: Tally) -> Text {
  claim result.starts_with(
    "saved ".bytes
      + decimal_with_commas(tally.removed)
      + " of "
      + decimal_with_commas(tally.black)
      + " black dots"
  )

  counts = "saved {tally.removed.with_commas()} of {tally.black.with_commas()} black dots"
  if tally.black == 0 { return counts }

  // The share is rounded down, so that it never overstates the saving.
  tenths = Int(i128(tally.removed) * 1000 / i128(tally.black))
  "{counts} ({tenths / 10}.{tenths % 10}%)"
}
