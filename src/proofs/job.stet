part of job

// Whether `output` and the tally are right for the finished rows, whatever the rest of the page is.
spec fn has_yielded(filter: Filter, output: [u8]) -> Bool {
  every sheet: Sheet {
    if filter.has_read(sheet) {
      sheet.yields(
        0,
        filter.finished,
        filter.style,
        output,
        filter.tally.black,
        filter.tally.removed,
        filter.tally.spared,
      )
    }
  }
}

proof fn one_more_push(was: Filter, now: Filter, above: [u8], rows: [u8]) {
  spec black = now.tally.black - was.tally.black
  spec removed = now.tally.removed - was.tally.removed
  spec spared = now.tally.spared - was.tally.spared

  require (now.width, now.height, now.style) == (was.width, was.height, was.style)
  require now.first_row == was.first_row, was.input.is_prefix_of(now.input), has_yielded(was, above)
  require every sheet: Sheet {
    if now.has_read(sheet) {
      sheet.yields(was.finished, now.finished, now.style, rows, black, removed, spared)
    }
  }

  claim has_yielded(now, above + rows)

  prove every sheet: Sheet {
    if now.has_read(sheet) {
      sheet.yields(
        0,
        now.finished,
        now.style,
        above + rows,
        now.tally.black,
        now.tally.removed,
        now.tally.spared,
      )
    }
  } by {
    rules.parts_add_up(
      sheet,
      now.style,
      0,
      was.finished,
      now.finished,
      above,
      was.tally.black,
      was.tally.removed,
      was.tally.spared,
      rows,
      black,
      removed,
      spared,
    )
  }
}
