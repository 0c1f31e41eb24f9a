// Compares the command with the model, on generated pages and marks.

import server/scenarios
import ../main { hollow, with_tool }
import ../pattern { Pattern }
import ../plain { Sketch, SmallRim, grid_of }
import ../plain_job { PlainMark, is_inside, is_partly_inside, model_outcome, options_for }
import ../samples { job_of }

type Sketches = List<Sketch> where 1 <= it.size <= 3

// A page that's white above `top`, and so is often blank.
data LowSketch { sketch: Sketch, top: Place }
type LowSketches = List<LowSketch> where 1 <= it.size <= 3

// A mark to type. With no rectangle it's for whole pages, and with no spans for every page.
data DrawnMark { spans: Spans, rectangle: (Place, Place, Length, Length)?, is_in_mm: Bool }
type Span = only(Few) | between(Few, more: Few, step: Few) | onward(Few, step: Few)
type Spans = List<Span> where it.size <= 2
type DrawnMarks = List<DrawnMark> where it.size <= 4
type Few = Int where 1 <= it <= 4
type Place = Int where 0 <= it <= 20
type Length = Int where 1 <= it <= 40
type LowDpi = Int where 1 <= it <= 130

// Returns it as it's typed, and its pages, as far as a generated job goes.
fn Span.spelled_out(self) -> (Text, List<Int>) {
  (text, first, last, step) = match self {
    :only(page) => ("{page}", page, page, 1)
    :between(first, more, step) =>
      ("{first}-{first + more - 1}/{step}", first, first + more - 1, step)
    :onward(first, step) => ("{first}-/{step}", first, 9, step)
  }

  var pages = List<Int>(), page: Int = first
  while page <= last {
    pages.push(page)
    page += step
  }

  (text, pages)
}

fn DrawnMark.plain(self, dpi: Int) -> PlainMark {
  list = @spans.map(span => span.spelled_out().0).join(",")
  pages: List<Int> = if @spans.is_empty() {
    [1, 2, 3]
  } else {
    @spans.flat_map(span => span.spelled_out().1)
  }

  (left, top, width, height) = @rectangle else {
    option = "--keep-pages {if list.is_empty() { "1-" } else { list }}"
    return PlainMark { option, pages, covers: is_inside(_, _, 0, 0, 999, 999) }
  }

  option = "--keep {list}{if list.is_empty() { "" } else { ":" }}{left},{top},{width},{height}"
  if not @is_in_mm {
    return PlainMark { option, pages, covers: is_inside(_, _, left, top, width, height) }
  }

  PlainMark {
    option: "{option}mm",
    pages,
    covers: is_partly_inside(_, _, left, top, width, height, dpi),
  }
}

test "a job's pages and report are the model's" (
  sketches: Sketches,
  rim: SmallRim,
  pattern: Pattern,
) with scenarios {
  pages = sketches.map(sketch => sketch.draw())
  input = job_of(pages)
  with_tool(() => {
    expect hollow("--rim {rim} --pattern {pattern.name}", input)
      == model_outcome(pages, rim, pattern)
  })
}

test "a marked job's pages, report and warnings are the model's" (
  sketches: Sketches,
  rim: Few,
  pattern: Pattern,
  drawn: DrawnMarks,
  dpi: LowDpi,
) with scenarios {
  pages = sketches.map(sketch => sketch.draw())
  marks = drawn.map(mark => mark.plain(dpi))
  arguments = "-r {rim} -p {pattern.name} {options_for(marks)} --dpi {dpi}"
  with_tool(() => {
    expect hollow(arguments, job_of(pages)) == model_outcome(pages, rim, pattern, marks)
  })
}

test "a job without its blank pages is the model's" (
  sketches: LowSketches,
  rim: Few,
  pattern: Pattern,
  drawn: DrawnMarks,
) with scenarios {
  pages = sketches.map(low => {
    whole = low.sketch.draw()
    grid_of(whole.width, whole.height, (x, y) => y >= low.top and whole.is_black(x, y))
  })

  marks = drawn.map(mark => mark.plain(50))
  arguments = "--skip-blank -r {rim} -p {pattern.name} {options_for(marks)} --dpi 50"
  with_tool(() => {
    expect hollow(arguments, job_of(pages))
      == model_outcome(pages, rim, pattern, marks, skips_blank: true)
  })
}
