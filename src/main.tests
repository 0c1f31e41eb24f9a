// Runs the real command on a simulated machine, and tests how it reads its options and its input.
// The tests in scenarios/ use the same helpers, and each file there has one subject.

import server/scenarios { CommandResult, becomes_true, run_command, start_command, write_file }
import ./plain { grid_of }
import ./plain_job { Outcome, model_outcome }
import ./samples { block, narrow_page, solid }

pub fn with_tool(scene: fn()) { scenarios.run(main, autostart: false, scene) }

// This is the command with buffers so small that three cores share pages that the model can check.
fn main_on_cores() -> u8 {
  buffer_size = 40
  command(buffer_size, (style, _) => Plan { style, cores: 3, buffer_size })
}

// The scene starts with `input` in the file in.pbm.
pub fn with_cores(input: [u8], scene: fn()) {
  scenarios.run(main_on_cores, autostart: false, () => {
    write_file("in.pbm", input)
    scene()
  })
}

pub fn hollow(arguments: Str, input: [u8] = []) -> Outcome {
  process = start_command(arguments)
  process.type_bytes(input)
  process.close_input()
  exit_code = process.wait_for_exit(1m)
  Outcome { exit_code, stdout: process.stdout_bytes(), stderr: process.stderr() }
}

test "the defaults, from a file or from standard input" with scenarios {
  page = grid_of(60, 30, (x, _) => x != 20 and x < 42)  // The strokes are 20 and 21 dots thick.
  expected = model_outcome([page], 10, :quarter)
  with_tool(() => {
    write_file("in.pbm", page.pbm())
    expect hollow("in.pbm") == expected
    expect hollow("-", page.pbm()) == expected
  })
}

test "comments, space between pages and spare bits are dropped" with scenarios {
  input = concat(["P4 # first\n3 3\n", [0xff, 0xff, 0xff], "\n\nP4 1 1 ", [0x7f], "\n"])
  expected = concat(["P4\n3 3\n", [0xe0, 0xa0, 0xe0], "P4\n1 1\n", [0]])
  stderr = """
    page 1: saved 1 of 9 black dots (11.1%)
    page 2: saved 0 of 0 black dots
    total for 2 pages: saved 1 of 9 black dots (11.1%)

    """
  with_tool(() => {
    expect hollow("-r 1 -p blank", input) == Outcome { stdout: expected, stderr }
  })
}

test "a dash names standard input or standard output" with scenarios {
  with_tool(() => {
    outcome = run_command("-r 1 -p half -o - -", input: block(4))
    expect outcome.exit_code == 0 and outcome.stdout == narrow_page("\u{7f}Uk\u{7f}")
    expect outcome.stderr.ends_with("total for 1 page: saved 5 of 28 black dots (17.8%)\n")
  })
}

test "the pattern starts again on each page" with scenarios {
  stderr = """
    page 1: saved 17 of 42 black dots (40.4%)
    page 2: saved 17 of 42 black dots (40.4%)
    total for 2 pages: saved 34 of 84 black dots (40.4%)

    """
  with_tool(() => {
    expect run_command("--rim 1 --pattern eighth", input: block(6).repeat(2))
      == CommandResult { stdout: narrow_page("\u{7f}AcAI\u{7f}").repeat(2), stderr }
  })
}

test "a stroke of two rims is untouched, and one that's a dot thicker isn't" with scenarios {
  (thin, thick) = (narrow_page("<<<<<"), narrow_page(">>>>>"))
  stderr = """
    page 1: saved 0 of 20 black dots (0.0%)
    page 2: saved 1 of 25 black dots (4.0%)
    total for 2 pages: saved 1 of 45 black dots (2.2%)

    """
  with_tool(() => {
    expect run_command("--rim 2 --pattern blank", input: thin + thick)
      == CommandResult { stdout: thin + narrow_page(">>6>>"), stderr }
  })
}

test "a single white dot keeps a border" with scenarios {
  input = narrow_page("\u{7f}\u{7f}\u{7f}w\u{7f}\u{7f}\u{7f}")
  with_tool(() => {
    outcome = run_command("--rim 1 --pattern blank", input: input)
    expect outcome.exit_code == 0 and outcome.stdout == narrow_page("\u{7f}A]U]A\u{7f}")
    expect outcome.stderr.ends_with("total for 1 page: saved 16 of 48 black dots (33.3%)\n")
  })
}

test "a comment counts as one space, and white space may surround the pages" with scenarios {
  input = " \nP4#a\n8\t3#b\n\u{7f}\u{7f}\u{7f}\n\nP4 8 1 U\n"
  with_tool(() => {
    outcome = run_command("--rim 1 --pattern blank", input: input)
    expect outcome.exit_code == 0
    expect outcome.stdout == narrow_page("\u{7f}A\u{7f}") + narrow_page("U")
    expect outcome.stderr.ends_with("total for 2 pages: saved 5 of 25 black dots (20.0%)\n")
  })
}

test "the LF of a header's CR LF is a row, and the byte that's left over is damage" with scenarios {
  stderr = """
    page 1: saved 0 of 6 black dots (0.0%)
    hollow: page 2: this isn't a binary PBM page, which starts with P4

    """
  with_tool(() => {
    expect run_command("", input: "P4\r\n8 2\r\nUU")
      == CommandResult { exit_code: 1, stdout: narrow_page("\nU"), stderr }
  })
}

test "input with no pages is damage, even with --skip-blank" with scenarios {
  with_tool(() => {
    expect run_command("--skip-blank", input: " \n")
      == CommandResult { exit_code: 1, stderr: "hollow: page 1: the input is empty\n" }
  })
}

test "rows come out while the input is still open" with scenarios {
  page = solid(16, 40)
  input = page.pbm()
  expected = page.hollowed(3, :quarter).pbm()
  with_tool(() => {
    process = start_command("-r 3")

    // Ten and a half rows are still to come, and three whole rows wait for them.
    process.type_bytes(input[..input.size - 21])
    expect becomes_true(1s, () => process.stdout_bytes() == expected[..expected.size - 28])
    process.type_bytes(input[input.size - 21..])
    expect becomes_true(1s, () => process.stdout_bytes() == expected)
  })
}

test "a job that's cut short inside a page fails, and gets no total" with scenarios {
  page = solid(9, 3).pbm()
  with_tool(() => {
    for size in 1..page.size {
      outcome = hollow("-r 1", page + page[..size])
      expect outcome.exit_code == 1
      expect outcome.stderr.lines() == [
        "page 1: saved 5 of 27 black dots (18.5%)",
        "hollow: page 2: the input ends before the page does",
      ]
    }
  })
}

test "a page that's cut short within a wide rim still has its header written" with scenarios {
  header = "P4\n400 2000000000\n"
  stderr = "hollow: page 1: the input ends before the page does\n"
  with_tool(() => {
    expect run_command("--rim 199", input: header + "U".repeat(50))
      == CommandResult { exit_code: 1, stdout: header, stderr }
  })
}

test "input that isn't PBM fails, and says why" with scenarios {
  (input, message) = each(
    ("", "the input is empty"),
    ("P1\n1 1\n1\n", "this isn't a binary PBM page, which starts with P4"),
    ("P4\n0 1\n", "the width and height have to be numbers from 1 to 2,147,483,647"),
    ("P4\n2147483647 2147483647\nabc", "the input ends before the page does"),
  )
  with_tool(() => {
    expect run_command("", input: input)
      == CommandResult { exit_code: 1, stderr: "hollow: page 1: {message}\n" }
  })
}

test "a wrong command line or a missing file exits with 2" with scenarios {
  with_tool(() => {
    for arguments in ["--rim 0", "--rim -1", "--rim 2147483648", "-p dark", "a b"] {
      outcome = run_command(arguments, input: "P4 1 1 x")
      expect outcome.exit_code == 2 and outcome.stdout == ""
    }

    expect run_command("x")
      == CommandResult { exit_code: 2, stderr: "hollow: \"x\": no such file or folder\n" }
  })
}

test "a reader that goes away ends the tool with 141" with scenarios {
  with_tool(() => {
    write_file("in.pbm", solid(8, 8).pbm())
    process = start_command("in.pbm")
    process.close_output()
    expect process.wait_for_exit(1m) == 141
  })
}
