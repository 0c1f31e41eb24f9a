// Jobs whose input file changes while the cores are reading it.

import sim
import server/scenarios { main_host, wait, write_file }
import ../main { hollow, with_cores }
import ../plain { Grid, grid_of }
import ../plain_job { Outcome, model_outcome }
import ../samples { job_of, solid, tall_page }

// Runs the job, and saves `contents` in its file just before the given file operation. Returns none
// if the job ends before that operation.
fn outcome_if_changed(contents: [u8], operation: Int) -> Outcome? {
  wait(1s)  // The disk's clock moves on from when the file was written.
  (outcome, change) = sim.pause_at_file_operation(
    operation,
    1m,
    () => hollow("-r 2 in.pbm"),
    _ => {
      main_host().edit_disk(disk => disk.write_file("in.pbm", contents))
    },
  )

  if change is none { none } else { outcome }
}

// How many of the pages fit wholly in the first `size` bytes of their job.
fn pages_within(size: Int, pages: [Grid]) -> Int {
  var end = 0
  for index, page in pages {
    end += page.pbm().size
    if end > size { return index }
  }

  pages.size
}

// The job has to fail, whichever of its file operations the change comes before.
fn check_changed_file(pages: [Grid], contents: [u8]) {
  input = job_of(pages)
  expected = model_outcome(pages, 2, :quarter)
  failure = "hollow: \"in.pbm\": it has changed since it was read"
  with_cores(input, () => {
    var operation = 3  // The first two open the file, and take its size.
    while outcome_if_changed(contents, operation) is some(outcome) {
      expect outcome.exit_code == 2 and expected.stdout.starts_with(outcome.stdout)

      // Only the pages that came out whole are reported, and there's no total.
      whole = pages_within(outcome.stdout.size, pages)
      expect outcome.stderr.lines() == expected.stderr.lines()[..whole] + [failure]

      write_file("in.pbm", input)
      operation += 1
    }

    expect operation > 48  // It was changed before the read of each of its 48 bands.
  })
}

test "a file that shrinks while it's shared fails, and prints no stale row" with scenarios {
  pages = [tall_page(230), tall_page(201)]
  input = job_of(pages)

  // It loses everything, most of the first page, exactly the second page, or only its last byte.
  size = each(0, 300, pages[0].pbm().size, input.size - 1)
  check_changed_file(pages, input[..size])
}

test "a file that changes in any way, at any time, fails, and no new row is printed"
    with scenarios {
  // The tall page is shared among the cores, and the others are read in order.
  pages = [solid(70, 5), tall_page(430), solid(7, 7), solid(70, 9)]
  input = job_of(pages)
  stripes = job_of(pages.map(page => grid_of(page.width, page.height, (x, _) => x % 2 == 0)))

  // It gets other dots, more pages, both, or bytes that aren't pages at all.
  contents = each(stripes, input + input, stripes + input, input.map(_ => u8('x')))
  check_changed_file(pages, contents)
}
