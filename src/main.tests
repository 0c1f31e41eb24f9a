// These tests run the real main on a simulated machine.
import server/scenarios {
  CommandResult, becomes_true, check_all_or_nothing, main_host, read_file_bytes, run_command,
  start_command, wait, write_file,
}
import sim
import unix
import ./plain { Grid, Sketch, SmallRim, grid_of }

fn with_tool(scene: fn()) { scenarios.run(main, autostart: false, scene) }

// Like a CommandResult, for output that isn't text.
data Outcome { exit_code: Int? = 0, stdout: List<u8> = [], stderr: Text = "" }

fn hollow(arguments: Str, input: [u8] = []) -> Outcome {
  process = start_command(arguments)
  process.type_bytes(input)
  process.close_input()
  exit_code = process.wait_for_exit(1m)
  Outcome { exit_code, stdout: process.stdout_bytes(), stderr: process.stderr() }
}

fn solid(width: Int, height: Int) -> Grid { grid_of(width, height, (_, _) => true) }

fn job_of(pages: [Grid]) -> List<u8> { pages.flat_map(page => page.pbm()) }

// A mark as the model has it, with each of its pages listed.
data PlainMark { option: Text, pages: List<Int>, covers: fn(Int, Int) -> Bool }

fn options_for(marks: [PlainMark]) -> Text { marks.map(mark => mark.option).join(" ") }

fn is_inside(x: Int, y: Int, left: Int, top: Int, width: Int, height: Int) -> Bool {
  0 <= x - left < width and 0 <= y - top < height
}

// What a run should print, with the counts taken from the model's pages.
fn model_outcome(
  pages: [Grid],
  rim: Int,
  pattern: Pattern,
  marks: [PlainMark] = [],
  skips_blank: Bool = false,
) -> Outcome {
  var outcome = Outcome {}, all_before = 0, all_after = 0, all_spared = 0, left_out = 0
  for index, page in pages {
    output = page.hollowed_around(rim, pattern, (x, y) => {
      marks.any(mark => mark.pages.has(index + 1) and mark.covers(x, y))
    })

    is_named =
      marks.any(mark => mark.option.starts_with("--keep-pages") and mark.pages.has(index + 1))
    outcome.stderr += "page {index + 1}"
    if skips_blank and page.black_count() == 0 and not is_named {
      outcome.stderr += " (left out)"
      left_out += 1
    } else {
      outcome.stdout.append(output.pbm())
    }

    outcome.stderr += ": {saving(page.black_count(), output.black_count())}"
    if not marks.is_empty() {
      spared = output.black_count() - page.hollowed(rim, pattern).black_count()
      outcome.stderr += ", spared {spared.with_commas()}"
      all_spared += spared
    }

    outcome.stderr += "\n"
    all_before += page.black_count()
    all_after += output.black_count()
  }

  for mark in marks {
    is_on_a_page = mark.pages.any(number => {
      pages.get(number - 1) is some(page)
        and grid_of(page.width, page.height, mark.covers).black_count() > 0
    })

    if not is_on_a_page { outcome.stderr += "warning: {mark.option} is on no page\n" }
  }

  noun = if pages.size == 1 { "page" } else { "pages" }
  outcome.stderr += "total for {pages.size} {noun}"
  if skips_blank { outcome.stderr += " ({left_out} left out)" }
  outcome.stderr += ": {saving(all_before, all_after)}"
  if not marks.is_empty() { outcome.stderr += ", spared {all_spared.with_commas()}" }
  outcome.stderr += "\n"
  outcome
}

fn saving(before: Int, after: Int) -> Text {
  if before == 0 { return "saved 0 of 0 black dots" }
  saved = before - after
  percent = "{100 * saved / before}.{1000 * saved / before % 10}%"
  "saved {saved.with_commas()} of {before.with_commas()} black dots ({percent})"
}

type Sketches = List<Sketch> where 1 <= it.size <= 3

test "a job's pages and report are the model's" (
  sketches: Sketches,
  rim: SmallRim,
  pattern: Pattern,
) with scenarios {
  pages = sketches.map(sketch => sketch.draw())
  input = job_of(pages)
  with_tool(() => {
    expect hollow("--rim {rim} --pattern {pattern.name}", input)
      == model_outcome(pages, rim, pattern)
  })
}

// A mark to type. With no rectangle it's for whole pages, and with no spans for every page.
data DrawnMark { spans: Spans, rectangle: (Place, Place, Length, Length)?, is_in_mm: Bool }
type Span = only(Few) | between(Few, more: Few, step: Few) | onward(Few, step: Few)
type Spans = List<Span> where it.size <= 2
type DrawnMarks = List<DrawnMark> where it.size <= 4
type Few = Int where 1 <= it <= 4
type Place = Int where 0 <= it <= 20
type Length = Int where 1 <= it <= 40
type LowDpi = Int where 1 <= it <= 130

// Returns it as it's typed, and its pages, as far as a generated job goes.
fn Span.spelled_out(self) -> (Text, List<Int>) {
  (text, first, last, step) = match self {
    :only(page) => ("{page}", page, page, 1)
    :between(first, more, step) =>
      ("{first}-{first + more - 1}/{step}", first, first + more - 1, step)
    :onward(first, step) => ("{first}-/{step}", first, 9, step)
  }

  var pages = List<Int>(), page: Int = first
  while page <= last {
    pages.push(page)
    page += step
  }

  (text, pages)
}

fn DrawnMark.plain(self, dpi: Int) -> PlainMark {
  list = @spans.map(span => span.spelled_out().0).join(",")
  pages: List<Int> = if @spans.is_empty() {
    [1, 2, 3]
  } else {
    @spans.flat_map(span => span.spelled_out().1)
  }

  (left, top, width, height) = @rectangle else {
    option = "--keep-pages {if list.is_empty() { "1-" } else { list }}"
    return PlainMark { option, pages, covers: is_inside(_, _, 0, 0, 999, 999) }
  }

  option = "--keep {list}{if list.is_empty() { "" } else { ":" }}{left},{top},{width},{height}"
  if not @is_in_mm {
    return PlainMark { option, pages, covers: is_inside(_, _, left, top, width, height) }
  }

  PlainMark {
    option: "{option}mm",
    pages,
    covers: is_partly_inside(_, _, left, top, width, height, dpi),
  }
}

// In a unit that's small enough, a dot is 254 long, and a millimetre is 10 times the resolution.
fn is_partly_inside(
  x: Int,
  y: Int,
  left: Int,
  top: Int,
  width: Int,
  height: Int,
  dpi: Int,
) -> Bool {
  mm = 10 * dpi
  max(254 * x, left * mm) < min(254 * (x + 1), (left + width) * mm)
    and max(254 * y, top * mm) < min(254 * (y + 1), (top + height) * mm)
}

test "a marked job's pages, report and warnings are the model's" (
  sketches: Sketches,
  rim: Few,
  pattern: Pattern,
  drawn: DrawnMarks,
  dpi: LowDpi,
) with scenarios {
  pages = sketches.map(sketch => sketch.draw())
  marks = drawn.map(mark => mark.plain(dpi))
  arguments = "-r {rim} -p {pattern.name} {options_for(marks)} --dpi {dpi}"
  with_tool(() => {
    expect hollow(arguments, job_of(pages)) == model_outcome(pages, rim, pattern, marks)
  })
}

// A page that's white above `top`, and so is often blank.
data LowSketch { sketch: Sketch, top: Place }
type LowSketches = List<LowSketch> where 1 <= it.size <= 3

test "a job without its blank pages is the model's" (
  sketches: LowSketches,
  rim: Few,
  pattern: Pattern,
  drawn: DrawnMarks,
) with scenarios {
  pages = sketches.map(low => {
    whole = low.sketch.draw()
    grid_of(whole.width, whole.height, (x, y) => y >= low.top and whole.is_black(x, y))
  })

  marks = drawn.map(mark => mark.plain(50))
  arguments = "--skip-blank -r {rim} -p {pattern.name} {options_for(marks)} --dpi 50"
  with_tool(() => {
    expect hollow(arguments, job_of(pages))
      == model_outcome(pages, rim, pattern, marks, skips_blank: true)
  })
}

// Each byte of `rows` is a row of a page that's 8 dots wide.
fn narrow_page(rows: Str) -> Text { "P4\n8 {rows.size}\n{rows}" }

// A page that's black, but for its first column.
fn block(height: Int) -> Text { narrow_page("\u{7f}".repeat(height)) }

test "a rectangle stays solid, and its dots are reported as spared" with scenarios {
  stderr = """
    page 1: saved 19 of 49 black dots (38.7%), spared 6
    total for 1 page: saved 19 of 49 black dots (38.7%), spared 6

    """
  with_tool(() => {
    expect run_command("--rim 1 --pattern blank --keep 3,2,2,3", input: block(7))
      == CommandResult { stdout: narrow_page("\u{7f}AYYYA\u{7f}"), stderr }
  })
}

test "marks may overlap and run off the page, and a dot is spared once" with scenarios {
  with_tool(() => {
    outcome =
      run_command("-r 1 -p quarter --keep 4,3,2147483647,100 --keep 3,2,3,2", input: block(7))
    expect outcome.exit_code == 0 and outcome.stdout == narrow_page("\u{7f}c]\u{7f}Oo\u{7f}")
    expect outcome.stderr.ends_with(
      "total for 1 page: saved 8 of 49 black dots (16.3%), spared 9\n"
    )
  })
}

test "marks are on the pages that they name, whose headers and spare bits are as usual"
    with scenarios {
  (part, plain) = (narrow_page("\u{7f}q\u{7f}"), narrow_page("\u{7f}A\u{7f}"))
  with_tool(() => {
    write_file("job.pbm", "{block(3)}P4 # scan\n7 3\n\u{7f}\u{7f}\u{7f}{block(3).repeat(4)}")
    outcome = run_command("-r 1 -p blank --keep 1-/3,5:0,0,4,3 --keep-pages 2-5/4 job.pbm")
    expect outcome.exit_code == 0
      and outcome.stdout == "{part}P4\n7 3\n~~~{plain}{part}{part}{plain}"
    expect outcome.stderr.lines()[2].ends_with(", spared 0")
    expect outcome.stderr.ends_with(
      "total for 6 pages: saved 19 of 123 black dots (15.4%), spared 10\n"
    )
  })
}

test "a dot that's even partly inside a rectangle of millimetres is marked" with scenarios {
  with_tool(() => {
    outcome = run_command("-r 1 -p blank --keep 2,1,1,1mm --dpi 40", input: block(7))
    expect outcome.exit_code == 0 and outcome.stdout == narrow_page("\u{7f}YYYAA\u{7f}")
    expect outcome.stderr.ends_with("saved 19 of 49 black dots (38.7%), spared 6\n")
  })
}

test "a dot that only borders a rectangle of millimetres isn't marked" with scenarios {
  with_tool(() => {
    arguments = "-r 1 -p blank --keep 1:0,0,1,1mm --keep 2:1,1,1,1mm --dpi 127"
    outcome = run_command(arguments, input: block(7).repeat(2))
    expect outcome.exit_code == 0
    expect outcome.stdout == narrow_page("\u{7f}yyyyA\u{7f}") + narrow_page("\u{7f}AAAAG\u{7f}")
    expect outcome.stderr.ends_with("saved 36 of 98 black dots (36.7%), spared 14\n")
  })
}

test "--dpi changes nothing else" with scenarios {
  arguments = each("-r 1", "-r 1 --keep 3,2,2,3")
  with_tool(() => {
    expect run_command("--dpi 100000 {arguments}", input: block(7))
      == run_command(arguments, input: block(7))
  })
}

test "marks that are on no page are listed before the total, in the order given" with scenarios {
  stderr = """
    page 1: saved 5 of 21 black dots (23.8%), spared 0
    page 2: saved 5 of 21 black dots (23.8%), spared 0
    warning: --keep-pages 3- is on no page
    warning: --keep 8,0,5,5 is on no page
    total for 2 pages: saved 10 of 42 black dots (23.8%), spared 0

    """
  with_tool(() => {
    arguments = "-r 1 -p blank --keep-pages 3- --keep 0,0,1,1 --keep 8,0,5,5"
    expect run_command(arguments, input: block(3).repeat(2))
      == CommandResult { stdout: narrow_page("\u{7f}A\u{7f}").repeat(2), stderr }
  })
}

test "a warning has the value as typed, each time, and spare bits aren't dots" with scenarios {
  with_tool(() => {
    outcome =
      run_command("--keep=01:07,0,1,1 --keep-pages 02 --keep 01:07,0,1,1", input: "P4 7 1 x")
    expect outcome.stderr.lines()[1..4] == [
      "warning: --keep 01:07,0,1,1 is on no page",
      "warning: --keep-pages 02 is on no page",
      "warning: --keep 01:07,0,1,1 is on no page",
    ]
  })
}

test "damage on a marked page fails the job, which has no warnings" with scenarios {
  stderr = """
    page 1: saved 0 of 21 black dots (0.0%), spared 5
    hollow: page 2: the input ends before the page does

    """
  with_tool(() => {
    outcome =
      run_command("-r 1 -p blank --keep-pages 1- --keep-pages 9", input: "{block(3)}P4 8 3 x")
    expect outcome.exit_code == 1 and outcome.stderr == stderr
  })
}

test "a wrong mark exits with 2, writes no pages, and is named" with scenarios {
  (arguments, name) = each(
    ("--keep-pages 1,5-3", "--keep-pages "),
    ("--keep 0,0,1,1 --keep-pages 0", "--keep-pages "),
    ("--keep-pages", "--keep-pages "),
    ("--keep-pages 1 --keep 0,0,0,1", "--keep "),
    ("--keep -1,0,1,1", "--keep "),
    ("--keep 119,13,78,53mm", "--dpi "),
    ("--dpi 0", "--dpi "),
    ("--keep 1,1,1,1mm --dpi 100001", "--dpi "),
  )
  with_tool(() => {
    outcome = run_command(arguments, input: block(3))
    expect outcome.exit_code == 2 and outcome.stdout == "" and outcome.stderr.contains(name)
  })
}

const blank_page = narrow_page("\u{0}\u{0}\u{0}")

test "a blank page is left out, and is still reported" with scenarios {
  stderr = """
    page 1: saved 5 of 21 black dots (23.8%)
    page 2 (left out): saved 0 of 0 black dots
    total for 2 pages (1 left out): saved 5 of 21 black dots (23.8%)

    """
  with_tool(() => {
    expect run_command("--rim 1 --pattern blank --skip-blank", input: block(3) + blank_page)
      == CommandResult { stdout: narrow_page("\u{7f}A\u{7f}"), stderr }
  })
}

test "a blank page is written without --skip-blank" with scenarios {
  stderr = """
    page 1: saved 5 of 21 black dots (23.8%)
    page 2: saved 0 of 0 black dots
    total for 2 pages: saved 5 of 21 black dots (23.8%)

    """
  with_tool(() => {
    expect run_command("-r 1 -p blank", input: block(3) + blank_page)
      == CommandResult { stdout: narrow_page("\u{7f}A\u{7f}") + blank_page, stderr }
  })
}

test "one black dot keeps a page, and spare bits don't" with scenarios {
  stderr = """
    page 1 (left out): saved 0 of 0 black dots
    page 2: saved 0 of 1 black dots (0.0%)
    total for 2 pages (1 left out): saved 0 of 1 black dots (0.0%)

    """
  with_tool(() => {
    write_file("job.pbm", "P4\n7 2\n\u{1}\u{1}" + narrow_page("\u{1}\u{0}"))
    expect run_command("--skip-blank job.pbm")
      == CommandResult { stdout: narrow_page("\u{1}\u{0}"), stderr }
  })
}

test "if every page is left out, the output is empty, and so is --out" with scenarios {
  stderr = """
    page 1 (left out): saved 0 of 0 black dots
    total for 1 page (1 left out): saved 0 of 0 black dots

    """
  with_tool(() => {
    write_file("old.pbm", "earlier")
    for arguments in ["--skip-blank", "--skip-blank -o old.pbm", "--skip-blank -o new.pbm"] {
      expect run_command(arguments, input: blank_page) == CommandResult { stderr }
    }

    expect read_file_bytes("old.pbm") == "".bytes and read_file_bytes("new.pbm") == "".bytes
  })
}

test "the total says so when no page was left out" with scenarios {
  with_tool(() => {
    outcome = run_command("-r 1 -p blank --skip-blank", input: block(3))
    expect outcome.exit_code == 0 and outcome.stdout == narrow_page("\u{7f}A\u{7f}")
    expect outcome.stderr.ends_with(
      "total for 1 page (0 left out): saved 5 of 21 black dots (23.8%)\n"
    )
  })
}

test "marks go by the input's page numbers, and --keep-pages keeps a blank page" with scenarios {
  stdout = narrow_page("\u{7f}q\u{7f}") + blank_page + narrow_page("\u{7f}A\u{7f}")
  stderr = """
    page 1 (left out): saved 0 of 0 black dots, spared 0
    page 2: saved 3 of 21 black dots (14.2%), spared 2
    page 3: saved 0 of 0 black dots, spared 0
    page 4: saved 5 of 21 black dots (23.8%), spared 0
    total for 4 pages (1 left out): saved 8 of 42 black dots (19.0%), spared 2

    """
  with_tool(() => {
    write_file("job.pbm", (blank_page + block(3)).repeat(2))
    expect run_command("-r 1 -p blank --skip-blank --keep 2:0,0,4,3 --keep-pages 3 job.pbm")
      == CommandResult { stdout, stderr }
  })
}

test "a rectangle doesn't keep a blank page, and gets no warning for being on one" with scenarios {
  stderr = """
    page 1: saved 5 of 21 black dots (23.8%), spared 0
    page 2 (left out): saved 0 of 0 black dots, spared 0
    warning: --keep-pages 3 is on no page
    total for 2 pages (1 left out): saved 5 of 21 black dots (23.8%), spared 0

    """
  with_tool(() => {
    arguments = "-r 1 -p blank --skip-blank --keep 2:0,0,100,100 --keep-pages 3"
    expect run_command(arguments, input: block(3) + blank_page)
      == CommandResult { stdout: narrow_page("\u{7f}A\u{7f}"), stderr }
  })
}

test "a page that's cut short fails, and is written as usual if it had a black dot" with scenarios {
  white_top = concat(["P4\n9 6\n", [0, 0x7f, 0, 0x7f, 0, 0x7f]])  // Its spare bits are set.
  page = concat([white_top, [1, 0, 0, 0, 0, 0]])
  with_tool(() => {
    for size in 1..page.size {
      usual = hollow("-r 1", page[..size])
      stdout: List<u8> = if size > white_top.size { usual.stdout } else { [] }
      expect hollow("-r 1 --skip-blank", page[..size])
        == Outcome { exit_code: 1, stdout, stderr: usual.stderr }
    }
  })
}

test "a page that was held back comes out from its first black row, as it goes in" with scenarios {
  page = grid_of(8, 40, (_, y) => y == 20).pbm()
  with_tool(() => {
    process = start_command("-r 3 --skip-blank")
    process.type_bytes(page[..page.size - 20])
    wait(1s)
    expect process.stdout_bytes().is_empty()

    // The black row is finished once a rim of rows has followed it.
    process.type_bytes(page[page.size - 20..page.size - 16])
    expect becomes_true(1s, () => process.stdout_bytes() == page[..page.size - 19])
    process.type_bytes(page[page.size - 16..])
    expect becomes_true(1s, () => process.stdout_bytes() == page)
  })
}

test "the defaults, from a file or from standard input" with scenarios {
  page = grid_of(60, 30, (x, _) => x != 20 and x < 42)  // The strokes are 20 and 21 dots thick.
  expected = model_outcome([page], 10, :quarter)
  with_tool(() => {
    write_file("in.pbm", page.pbm())
    expect hollow("in.pbm") == expected
    expect hollow("-", page.pbm()) == expected
  })
}

test "comments, space between pages and spare bits are dropped" with scenarios {
  input = concat(["P4 # first\n3 3\n", [0xff, 0xff, 0xff], "\n\nP4 1 1 ", [0x7f], "\n"])
  expected = concat(["P4\n3 3\n", [0xe0, 0xa0, 0xe0], "P4\n1 1\n", [0]])
  stderr = """
    page 1: saved 1 of 9 black dots (11.1%)
    page 2: saved 0 of 0 black dots
    total for 2 pages: saved 1 of 9 black dots (11.1%)

    """
  with_tool(() => {
    expect hollow("-r 1 -p blank", input) == Outcome { stdout: expected, stderr }
  })
}

test "a dash names standard input or standard output" with scenarios {
  with_tool(() => {
    outcome = run_command("-r 1 -p half -o - -", input: block(4))
    expect outcome.exit_code == 0 and outcome.stdout == narrow_page("\u{7f}Uk\u{7f}")
    expect outcome.stderr.ends_with("total for 1 page: saved 5 of 28 black dots (17.8%)\n")
  })
}

test "the pattern starts again on each page" with scenarios {
  stderr = """
    page 1: saved 17 of 42 black dots (40.4%)
    page 2: saved 17 of 42 black dots (40.4%)
    total for 2 pages: saved 34 of 84 black dots (40.4%)

    """
  with_tool(() => {
    expect run_command("--rim 1 --pattern eighth", input: block(6).repeat(2))
      == CommandResult { stdout: narrow_page("\u{7f}AcAI\u{7f}").repeat(2), stderr }
  })
}

test "a stroke of two rims is untouched, and one that's a dot thicker isn't" with scenarios {
  (thin, thick) = (narrow_page("<<<<<"), narrow_page(">>>>>"))
  stderr = """
    page 1: saved 0 of 20 black dots (0.0%)
    page 2: saved 1 of 25 black dots (4.0%)
    total for 2 pages: saved 1 of 45 black dots (2.2%)

    """
  with_tool(() => {
    expect run_command("--rim 2 --pattern blank", input: thin + thick)
      == CommandResult { stdout: thin + narrow_page(">>6>>"), stderr }
  })
}

test "a single white dot keeps a border" with scenarios {
  input = narrow_page("\u{7f}\u{7f}\u{7f}w\u{7f}\u{7f}\u{7f}")
  with_tool(() => {
    outcome = run_command("--rim 1 --pattern blank", input: input)
    expect outcome.exit_code == 0 and outcome.stdout == narrow_page("\u{7f}A]U]A\u{7f}")
    expect outcome.stderr.ends_with("total for 1 page: saved 16 of 48 black dots (33.3%)\n")
  })
}

test "a comment counts as one space, and white space may surround the pages" with scenarios {
  input = " \nP4#a\n8\t3#b\n\u{7f}\u{7f}\u{7f}\n\nP4 8 1 U\n"
  with_tool(() => {
    outcome = run_command("--rim 1 --pattern blank", input: input)
    expect outcome.exit_code == 0
    expect outcome.stdout == narrow_page("\u{7f}A\u{7f}") + narrow_page("U")
    expect outcome.stderr.ends_with("total for 2 pages: saved 5 of 25 black dots (20.0%)\n")
  })
}

test "the LF of a header's CR LF is a row, and the byte that's left over is damage" with scenarios {
  stderr = """
    page 1: saved 0 of 6 black dots (0.0%)
    hollow: page 2: this isn't a binary PBM page, which starts with P4

    """
  with_tool(() => {
    expect run_command("", input: "P4\r\n8 2\r\nUU")
      == CommandResult { exit_code: 1, stdout: narrow_page("\nU"), stderr }
  })
}

test "input with no pages is damage, even with --skip-blank" with scenarios {
  with_tool(() => {
    expect run_command("--skip-blank", input: " \n")
      == CommandResult { exit_code: 1, stderr: "hollow: page 1: the input is empty\n" }
  })
}

test "rows come out while the input is still open" with scenarios {
  page = solid(16, 40)
  input = page.pbm()
  expected = page.hollowed(3, :quarter).pbm()
  with_tool(() => {
    process = start_command("-r 3")

    // Ten and a half rows are still to come, and three whole rows wait for them.
    process.type_bytes(input[..input.size - 21])
    expect becomes_true(1s, () => process.stdout_bytes() == expected[..expected.size - 28])
    process.type_bytes(input[input.size - 21..])
    expect becomes_true(1s, () => process.stdout_bytes() == expected)
  })
}

test "a job that's cut short inside a page fails, and gets no total" with scenarios {
  page = solid(9, 3).pbm()
  with_tool(() => {
    for size in 1..page.size {
      outcome = hollow("-r 1", page + page[..size])
      expect outcome.exit_code == 1
      expect outcome.stderr.lines() == [
        "page 1: saved 5 of 27 black dots (18.5%)",
        "hollow: page 2: the input ends before the page does",
      ]
    }
  })
}

test "a page that's cut short within a wide rim still has its header written" with scenarios {
  header = "P4\n400 2000000000\n"
  stderr = "hollow: page 1: the input ends before the page does\n"
  with_tool(() => {
    expect run_command("--rim 199", input: header + "U".repeat(50))
      == CommandResult { exit_code: 1, stdout: header, stderr }
  })
}

test "input that isn't PBM fails, and says why" with scenarios {
  (input, message) = each(
    ("", "the input is empty"),
    ("P1\n1 1\n1\n", "this isn't a binary PBM page, which starts with P4"),
    ("P4\n0 1\n", "the width and height have to be numbers from 1 to 2,147,483,647"),
    ("P4\n2147483647 2147483647\nabc", "the input ends before the page does"),
  )
  with_tool(() => {
    expect run_command("", input: input)
      == CommandResult { exit_code: 1, stderr: "hollow: page 1: {message}\n" }
  })
}

test "a wrong command line or a missing file exits with 2" with scenarios {
  with_tool(() => {
    for arguments in ["--rim 0", "--rim -1", "--rim 2147483648", "-p dark", "a b"] {
      outcome = run_command(arguments, input: "P4 1 1 x")
      expect outcome.exit_code == 2 and outcome.stdout == ""
    }

    expect run_command("x")
      == CommandResult { exit_code: 2, stderr: "hollow: \"x\": no such file or folder\n" }
  })
}

test "--out gets the pages, and the input is never overwritten" with scenarios {
  page = solid(30, 30)
  expected = model_outcome([page], 10, :quarter)
  with_tool(() => {
    write_file("in.pbm", page.pbm())
    expect hollow("in.pbm -o out.pbm") == Outcome { stderr: expected.stderr }
    expect read_file_bytes("out.pbm") == expected.stdout
    expect hollow("in.pbm -o -") == expected

    expect hollow("in.pbm --out ./in.pbm")
      == Outcome { exit_code: 2, stderr: "hollow: the output is the input file (see --help)\n" }
    expect read_file_bytes("in.pbm") == page.pbm()
  })
}

test "a damaged job leaves --out as it was" with scenarios {
  with_tool(() => {
    write_file("out.pbm", "earlier")
    expect hollow("-o out.pbm", concat([solid(30, 30).pbm(), "P4 8 2 x"])).exit_code == 1
    expect read_file_bytes("out.pbm") == "earlier".bytes
  })
}

test "whatever fails, --out is the old file or the whole new one" with scenarios {
  with_tool(() => {
    write_file("in.pbm", solid(30, 30).pbm())
    write_file("out.pbm", "earlier")
    check_all_or_nothing("in.pbm -o out.pbm")
  })
}

test "only a failure at the very end of the save leaves the new pages without a total"
    with scenarios {
  page = solid(30, 30)
  expected = model_outcome([page], 10, :quarter)

  // The first sync is of the pages, and the second is of their new name.
  (good_syncs, contents) = each((0, copy "earlier".bytes), (1, expected.stdout))
  with_tool(() => {
    write_file("out.pbm", "earlier")
    main_host().edit_disk(disk => { disk.syncs_before_failure = good_syncs })
    outcome = hollow("-o out.pbm", page.pbm())
    expect outcome.exit_code == 2 and not outcome.stderr.contains("total")
    expect read_file_bytes("out.pbm") == contents and file_names() == ["out.pbm"]
  })
}

fn file_names() -> List<Text> {
  var names = List<Text>()
  main_host().edit_disk(disk => { names = disk.files.keys().sorted() })
  names
}

test "a signal before any file operation leaves --out whole, and no copy beside it" with scenarios {
  signal = each(unix.SignalKind.int, :term, :hup)
  pages = [solid(30, 30), solid(200, 200)]  // That's more than the first read brings.
  expected = model_outcome(pages, 1, :quarter)
  with_tool(() => {
    write_file("in.pbm", job_of(pages))
    var operation = 1
    loop {
      write_file("out.pbm", "earlier")
      process = start_command("-r 1 in.pbm -o out.pbm")
      (exit_code, paused) = sim.pause_at_file_operation(
        operation,
        1m,
        () => process.wait_for_exit(1m),
        _ => {
          process.signal(signal)
          process.stderr().lines().size
        },
      )
      pages_done = paused else break

      // There's no total, and the save may only finish if the signal came after the last page.
      expect exit_code == Int(signal.exit_code()) and file_names() == ["in.pbm", "out.pbm"]
      expect process.stderr().lines().size <= 2 and expected.stderr.starts_with(process.stderr())
      expect read_file_bytes("out.pbm") == "earlier".bytes
        or (pages_done == 2 and read_file_bytes("out.pbm") == expected.stdout)

      operation += 1
    }

    expect operation > 12  // It got as far as the save's last steps.
  })
}

test "a reader that goes away ends the tool with 141" with scenarios {
  with_tool(() => {
    write_file("in.pbm", solid(8, 8).pbm())
    process = start_command("in.pbm")
    process.close_output()
    expect process.wait_for_exit(1m) == 141
  })
}

// This is the command with buffers so small that three cores share pages that the model can check.
fn main_on_cores() -> u8 {
  buffer_size = 40
  command(buffer_size, (style, _) => Plan { style, cores: 3, buffer_size })
}

// The scene starts with `input` in the file in.pbm.
fn with_cores(input: [u8], scene: fn()) {
  scenarios.run(main_on_cores, autostart: false, () => {
    write_file("in.pbm", input)
    scene()
  })
}

fn tall_page(height: Int) -> Grid { grid_of(19, height, (x, y) => y % 37 < 29 and x != y % 50) }

test "however the cores are timed, pages come out in order" with scenarios {
  pages = [tall_page(230), tall_page(201), solid(7, 7), tall_page(430), solid(70, 5)]
  expected = model_outcome(pages, 2, :quarter)
  with_cores(job_of(pages), () => {
    simulate(only: [], () => { expect hollow("-r 2 in.pbm") == expected })
  })
}

fn rectangle_on(
  typed_pages: Str,
  pages: [Int],
  left: Int,
  top: Int,
  width: Int,
  height: Int,
) -> PlainMark {
  option = "--keep {typed_pages}:{left},{top},{width},{height}"
  PlainMark { option, pages, covers: is_inside(_, _, left, top, width, height) }
}

test "marks find their pages and rows, whichever core has them" with scenarios {
  pages = [tall_page(230), tall_page(201), solid(7, 7), tall_page(430), solid(70, 5)]
  marks = [
    rectangle_on("2-", [2, 3, 4, 5], 3, 2, 8, 98),
    rectangle_on("1-3", [1, 2, 3], 0, 230, 5, 5),
    rectangle_on("1-/3", [1, 4], 9, 80, 21, 220),
    rectangle_on("2", [2], 18, 200, 1, 1),
  ]
  expected = model_outcome(pages, 2, :quarter, marks)
  with_cores(job_of(pages), () => {
    simulate(only: [], () => {
      expect hollow("-r 2 {options_for(marks)} in.pbm") == expected
    })
  })
}

fn check_skipping(pages: [Grid], run_job: fn(Str) -> Outcome) {
  marks = [
    PlainMark { option: "--keep-pages 4", pages: [4], covers: is_inside(_, _, 0, 0, 999, 999) },
    rectangle_on("1", [1], 0, 0, 99, 99),
  ]
  expected = model_outcome(pages, 2, :quarter, marks, skips_blank: true)
  with_cores(job_of(pages), () => {
    expect run_job("-r 2 --skip-blank {options_for(marks)} in.pbm") == expected
  })
}

fn white(height: Int) -> Grid { grid_of(19, height, (_, _) => false) }
fn dot_in_row(row: Int) -> Grid { grid_of(19, 30, (x, y) => (x, y) == (18, row)) }

test "however the cores are timed, just the blank pages are left out" with scenarios {
  // The eighth page is too short to share, so it comes between two batches.
  pages = [
    white(40),
    dot_in_row(29),
    white(300),
    white(30),
    tall_page(40),
    dot_in_row(0),
    white(30),
    white(3),
    white(400),
    dot_in_row(14),
  ]
  check_skipping(pages, arguments => simulate(only: [], () => hollow(arguments)))
}

test "one black dot in any row keeps its page, whether it's shared or read in order"
    with scenarios {
  last_height = each(3, 400)  // Only the longer job is worth sharing.
  pages = [white(30), dot_in_row(each(0..30)), white(last_height)]
  check_skipping(pages, arguments => hollow(arguments))
}

test "a long comment after pages that were shared is still read" with scenarios {
  page = tall_page(430)
  input = concat([page.pbm(), "\nP4 #{"x".repeat(200)}", page.pbm()[2..], "\n"])
  with_cores(input, () => {
    expect hollow("-r 2 in.pbm") == model_outcome([page, page], 2, :quarter)
  })
}

test "damage after pages that were shared is reported for its own page" with scenarios {
  page = tall_page(430)
  (ending, message) = each(
    (copy page.pbm()[..1000], "the input ends before the page does"),
    (copy "P5".bytes, "this isn't a binary PBM page, which starts with P4"),
  )
  expected = model_outcome([page], 2, :quarter)
  with_cores(page.pbm() + ending, () => {
    outcome = hollow("-r 2 in.pbm")
    expect outcome.exit_code == 1 and outcome.stdout.starts_with(expected.stdout)
    expect outcome.stderr.lines() == [expected.stderr.lines()[0], "hollow: page 2: {message}"]
  })
}

// Runs the job, and saves `contents` in its file just before the given file operation. Returns none
// if the job ends before that operation.
fn outcome_if_changed(contents: [u8], operation: Int) -> Outcome? {
  wait(1s)  // The disk's clock moves on from when the file was written.
  (outcome, change) = sim.pause_at_file_operation(
    operation,
    1m,
    () => hollow("-r 2 in.pbm"),
    _ => {
      main_host().edit_disk(disk => disk.write_file("in.pbm", contents))
    },
  )

  if change is none { none } else { outcome }
}

// How many of the pages fit wholly in the first `size` bytes of their job.
fn pages_within(size: Int, pages: [Grid]) -> Int {
  var end = 0
  for index, page in pages {
    end += page.pbm().size
    if end > size { return index }
  }

  pages.size
}

// The job has to fail, whichever of its file operations the change comes before.
fn check_changed_file(pages: [Grid], contents: [u8]) {
  input = job_of(pages)
  expected = model_outcome(pages, 2, :quarter)
  failure = "hollow: \"in.pbm\": it has changed since it was read"
  with_cores(input, () => {
    var operation = 3  // The first two open the file, and take its size.
    while outcome_if_changed(contents, operation) is some(outcome) {
      expect outcome.exit_code == 2 and expected.stdout.starts_with(outcome.stdout)

      // Only the pages that came out whole are reported, and there's no total.
      whole = pages_within(outcome.stdout.size, pages)
      expect outcome.stderr.lines() == expected.stderr.lines()[..whole] + [failure]

      write_file("in.pbm", input)
      operation += 1
    }

    expect operation > 48  // It was changed before the read of each of its 48 bands.
  })
}

test "a file that shrinks while it's shared fails, and prints no stale row" with scenarios {
  pages = [tall_page(230), tall_page(201)]
  input = job_of(pages)

  // It loses everything, most of the first page, exactly the second page, or only its last byte.
  size = each(0, 300, pages[0].pbm().size, input.size - 1)
  check_changed_file(pages, input[..size])
}

test "a file that changes in any way, at any time, fails, and no new row is printed"
    with scenarios {
  // The tall page is shared among the cores, and the others are read in order.
  pages = [solid(70, 5), tall_page(430), solid(7, 7), solid(70, 9)]
  input = job_of(pages)
  stripes = job_of(pages.map(page => grid_of(page.width, page.height, (x, _) => x % 2 == 0)))

  // It gets other dots, more pages, both, or bytes that aren't pages at all.
  contents = each(stripes, input + input, stripes + input, input.map(_ => u8('x')))
  check_changed_file(pages, contents)
}
