// Jobs whose pages are shared among three cores.

import server/scenarios
import ../main { hollow, with_cores }
import ../plain { Grid, grid_of }
import ../plain_job { Outcome, PlainMark, is_inside, model_outcome, options_for }
import ../samples { job_of, solid, tall_page }

fn white(height: Int) -> Grid { grid_of(19, height, (_, _) => false) }
fn dot_in_row(row: Int) -> Grid { grid_of(19, 30, (x, y) => (x, y) == (18, row)) }

fn rectangle_on(
  typed_pages: Str,
  pages: [Int],
  left: Int,
  top: Int,
  width: Int,
  height: Int,
) -> PlainMark {
  option = "--keep {typed_pages}:{left},{top},{width},{height}"
  PlainMark { option, pages, covers: is_inside(_, _, left, top, width, height) }
}

fn check_skipping(pages: [Grid], run_job: fn(Str) -> Outcome) {
  marks = [
    PlainMark { option: "--keep-pages 4", pages: [4], covers: is_inside(_, _, 0, 0, 999, 999) },
    rectangle_on("1", [1], 0, 0, 99, 99),
  ]
  expected = model_outcome(pages, 2, :quarter, marks, skips_blank: true)
  with_cores(job_of(pages), () => {
    expect run_job("-r 2 --skip-blank {options_for(marks)} in.pbm") == expected
  })
}

test "however the cores are timed, pages come out in order" with scenarios {
  pages = [tall_page(230), tall_page(201), solid(7, 7), tall_page(430), solid(70, 5)]
  expected = model_outcome(pages, 2, :quarter)
  with_cores(job_of(pages), () => {
    simulate(only: [], () => { expect hollow("-r 2 in.pbm") == expected })
  })
}

test "marks find their pages and rows, whichever core has them" with scenarios {
  pages = [tall_page(230), tall_page(201), solid(7, 7), tall_page(430), solid(70, 5)]
  marks = [
    rectangle_on("2-", [2, 3, 4, 5], 3, 2, 8, 98),
    rectangle_on("1-3", [1, 2, 3], 0, 230, 5, 5),
    rectangle_on("1-/3", [1, 4], 9, 80, 21, 220),
    rectangle_on("2", [2], 18, 200, 1, 1),
  ]
  expected = model_outcome(pages, 2, :quarter, marks)
  with_cores(job_of(pages), () => {
    simulate(only: [], () => {
      expect hollow("-r 2 {options_for(marks)} in.pbm") == expected
    })
  })
}

test "however the cores are timed, just the blank pages are left out" with scenarios {
  // The eighth page is too short to share, so it comes between two batches.
  pages = [
    white(40),
    dot_in_row(29),
    white(300),
    white(30),
    tall_page(40),
    dot_in_row(0),
    white(30),
    white(3),
    white(400),
    dot_in_row(14),
  ]
  check_skipping(pages, arguments => simulate(only: [], () => hollow(arguments)))
}

test "one black dot in any row keeps its page, whether it's shared or read in order"
    with scenarios {
  last_height = each(3, 400)  // Only the longer job is worth sharing.
  pages = [white(30), dot_in_row(each(0..30)), white(last_height)]
  check_skipping(pages, arguments => hollow(arguments))
}

test "a long comment after pages that were shared is still read" with scenarios {
  page = tall_page(430)
  input = concat([page.pbm(), "\nP4 #{"x".repeat(200)}", page.pbm()[2..], "\n"])
  with_cores(input, () => {
    expect hollow("-r 2 in.pbm") == model_outcome([page, page], 2, :quarter)
  })
}

test "damage after pages that were shared is reported for its own page" with scenarios {
  page = tall_page(430)
  (ending, message) = each(
    (copy page.pbm()[..1000], "the input ends before the page does"),
    (copy "P5".bytes, "this isn't a binary PBM page, which starts with P4"),
  )
  expected = model_outcome([page], 2, :quarter)
  with_cores(page.pbm() + ending, () => {
    outcome = hollow("-r 2 in.pbm")
    expect outcome.exit_code == 1 and outcome.stdout.starts_with(expected.stdout)
    expect outcome.stderr.lines() == [expected.stderr.lines()[0], "hollow: page 2: {message}"]
  })
}
