// The lines that tell the user what was saved.

import ./marks { Mark }
import ./page { Tally }

pub fn page_line(number: Int, is_left_out: Bool, tally: Tally, has_marks: Bool) -> Text {
  claim result.ends_with(describe(tally, has_marks))
  claim result.starts_with("page {number}".bytes + if is_left_out { " (left out): " } else { ": " })

  note = if is_left_out { " (left out)" } else { "" }
  "page {number}{note}: {describe(tally, has_marks)}"
}

pub fn warning_line(unused: Mark) -> Text { "warning: {unused.option} is on no page" }

// `left_out` is none unless blank pages are being left out.
pub fn total_line(pages: Int, left_out: Int?, tally: Tally, has_marks: Bool) -> Text {
  claim result.ends_with(describe(tally, has_marks))
  claim if left_out is some(count) {
    result.ends_with(
      " (".bytes + decimal_with_commas(count) + " left out): " + describe(tally, has_marks)
    )
  }

  note = if left_out is some(count) { " ({count.with_commas()} left out)" } else { "" }
  "total for {pages.with_noun("page", "pages")}{note}: {describe(tally, has_marks)}"
}

fn describe(tally: Tally, has_marks: Bool) -> Text {
  claim result.starts_with(saving(tally))
  claim if has_marks {
    result.ends_with(", spared ".bytes + decimal_with_commas(tally.spared))
  } else {
    result == saving(tally)
  }

  if has_marks { "{saving(tally)}, spared {tally.spared.with_commas()}" } else { saving(tally) }
}

fn saving(tally: Tally) -> Text {
  claim result.starts_with(
    "saved ".bytes
      + decimal_with_commas(tally.removed)
      + " of "
      + decimal_with_commas(tally.black)
      + " black dots"
  )

  counts = "saved {tally.removed.with_commas()} of {tally.black.with_commas()} black dots"
  if tally.black == 0 { return counts }

  // The share is rounded down, so that it never overstates the saving.
  tenths = Int(i128(tally.removed) * 1000 / i128(tally.black))
  "{counts} ({tenths / 10}.{tenths % 10}%)"
}
