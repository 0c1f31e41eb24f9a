// A slow model of a whole job, with its marks and its report. It shares no code with the program.

import ./pattern { Pattern }
import ./plain { Grid, grid_of }

// Like a CommandResult, for output that isn't text.
pub data Outcome { exit_code: Int? = 0, stdout: List<u8> = [], stderr: Text = "" }

// A mark as the model has it, with each of its pages listed.
pub data PlainMark { option: Text, pages: List<Int>, covers: fn(Int, Int) -> Bool }

pub fn options_for(marks: [PlainMark]) -> Text { marks.map(mark => mark.option).join(" ") }

pub fn is_inside(x: Int, y: Int, left: Int, top: Int, width: Int, height: Int) -> Bool {
  0 <= x - left < width and 0 <= y - top < height
}

// In a unit that's small enough, a dot is 254 long, and a millimetre is 10 times the resolution.
pub fn is_partly_inside(
  x: Int,
  y: Int,
  left: Int,
  top: Int,
  width: Int,
  height: Int,
  dpi: Int,
) -> Bool {
  mm = 10 * dpi
  max(254 * x, left * mm) < min(254 * (x + 1), (left + width) * mm)
    and max(254 * y, top * mm) < min(254 * (y + 1), (top + height) * mm)
}

// What a run should print, with the counts taken from the model's pages.
pub fn model_outcome(
  pages: [Grid],
  rim: Int,
  pattern: Pattern,
  marks: [PlainMark] = [],
  skips_blank: Bool = false,
) -> Outcome {
  var outcome = Outcome {}, all_before = 0, all_after = 0, all_spared = 0, left_out = 0
  for index, page in pages {
    output = page.hollowed_around(rim, pattern, (x, y) => {
      marks.any(mark => mark.pages.has(index + 1) and mark.covers(x, y))
    })

    is_named =
      marks.any(mark => mark.option.starts_with("--keep-pages") and mark.pages.has(index + 1))
    outcome.stderr += "page {index + 1}"
    if skips_blank and page.black_count() == 0 and not is_named {
      outcome.stderr += " (left out)"
      left_out += 1
    } else {
      outcome.stdout.append(output.pbm())
    }

    outcome.stderr += ": {saving(page.black_count(), output.black_count())}"
    if not marks.is_empty() {
      spared = output.black_count() - page.hollowed(rim, pattern).black_count()
      outcome.stderr += ", spared {spared.with_commas()}"
      all_spared += spared
    }

    outcome.stderr += "\n"
    all_before += page.black_count()
    all_after += output.black_count()
  }

  for mark in marks {
    is_on_a_page = mark.pages.any(number => {
      pages.get(number - 1) is some(page)
        and grid_of(page.width, page.height, mark.covers).black_count() > 0
    })

    if not is_on_a_page { outcome.stderr += "warning: {mark.option} is on no page\n" }
  }

  noun = if pages.size == 1 { "page" } else { "pages" }
  outcome.stderr += "total for {pages.size} {noun}"
  if skips_blank { outcome.stderr += " ({left_out} left out)" }
  outcome.stderr += ": {saving(all_before, all_after)}"
  if not marks.is_empty() { outcome.stderr += ", spared {all_spared.with_commas()}" }
  outcome.stderr += "\n"
  outcome
}

fn saving(before: Int, after: Int) -> Text {
  if before == 0 { return "saved 0 of 0 black dots" }
  saved = before - after
  percent = "{100 * saved / before}.{1000 * saved / before % 10}%"
  "saved {saved.with_commas()} of {before.with_commas()} black dots ({percent})"
}
