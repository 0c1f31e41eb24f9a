part of job

// The rows that a filter has finished, if they became `output`.
spec fn finished_part(filter: Filter, output: [u8]) -> Part {
  Part { top: 0, bottom: filter.finished, output, tally: filter.tally }
}

// Whether that part is right, whatever the filter has yet to read.
spec fn has_yielded(filter: Filter, part: Part) -> Bool {
  every sheet: Sheet {
    if filter.has_read(sheet) { sheet.yields(filter.style, part) }
  }
}

proof fn one_more_push(was: Filter, now: Filter, above: [u8], rows: [u8]) {
  spec upper = finished_part(was, above)
  spec lower = Part { top: was.finished, bottom: now.finished, output: rows, tally: now.last_tally }

  require (now.width, now.height, now.style) == (was.width, was.height, was.style)
  require now.first_row == was.first_row, was.input.is_prefix_of(now.input)
  require has_yielded(was, upper), has_yielded(now, lower)
  require now.tally.is_sum_of(upper.tally, lower.tally)

  claim has_yielded(now, finished_part(now, above + rows))

  prove every sheet: Sheet {
    if now.has_read(sheet) { sheet.yields(now.style, finished_part(now, above + rows)) }
  } by {
    rules.parts_add_up(sheet, now.style, upper, lower, now.tally)
  }
}
