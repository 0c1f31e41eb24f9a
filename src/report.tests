test saving {
  Tally { black: 0, removed: 0 }       => "saved 0 of 0 black dots"
  Tally { black: 5, removed: 0 }       => "saved 0 of 5 black dots (0.0%)"
  Tally { black: 3000, removed: 2000 } => "saved 2,000 of 3,000 black dots (66.6%)"
}

test describe {
  Tally { black: 4, removed: 1 }, false     => "saved 1 of 4 black dots (25.0%)"
  Tally {}, true                            => "saved 0 of 0 black dots, spared 0"
  Tally { black: 3000, spared: 2000 }, true => "saved 0 of 3,000 black dots (0.0%), spared 2,000"
}

test "the largest page doesn't overflow" {
  expect saving(Tally { black: 1 << 62, removed: (1 << 62) - 1 }).ends_with("(99.9%)")
}

test "the total only says how many pages were left out if blank ones are skipped" {
  expect total_line(Totals { pages: 1 }, skips_blank: false, has_marks: false)
    == "total for 1 page: saved 0 of 0 black dots"
  expect total_line(Totals { pages: 1 }, skips_blank: true, has_marks: true)
    == "total for 1 page (0 left out): saved 0 of 0 black dots, spared 0"
  expect total_line(Totals { pages: 2000, left_out: 1000 }, skips_blank: true, has_marks: false)
    == "total for 2,000 pages (1,000 left out): saved 0 of 0 black dots"
}
