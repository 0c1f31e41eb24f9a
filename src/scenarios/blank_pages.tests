// Jobs with blank pages, worked by hand.

import server/scenarios {
  CommandResult, becomes_true, read_file_bytes, run_command, start_command, wait, write_file,
}
import ../main { hollow, with_tool }
import ../plain { grid_of }
import ../plain_job { Outcome }
import ../samples { block, narrow_page }

const blank_page = narrow_page("\u{0}\u{0}\u{0}")

test "a blank page is left out, and is still reported" with scenarios {
  stderr = """
    page 1: saved 5 of 21 black dots (23.8%)
    page 2 (left out): saved 0 of 0 black dots
    total for 2 pages (1 left out): saved 5 of 21 black dots (23.8%)

    """
  with_tool(() => {
    expect run_command("--rim 1 --pattern blank --skip-blank", input: block(3) + blank_page)
      == CommandResult { stdout: narrow_page("\u{7f}A\u{7f}"), stderr }
  })
}

test "a blank page is written without --skip-blank" with scenarios {
  stderr = """
    page 1: saved 5 of 21 black dots (23.8%)
    page 2: saved 0 of 0 black dots
    total for 2 pages: saved 5 of 21 black dots (23.8%)

    """
  with_tool(() => {
    expect run_command("-r 1 -p blank", input: block(3) + blank_page)
      == CommandResult { stdout: narrow_page("\u{7f}A\u{7f}") + blank_page, stderr }
  })
}

test "one black dot keeps a page, and spare bits don't" with scenarios {
  stderr = """
    page 1 (left out): saved 0 of 0 black dots
    page 2: saved 0 of 1 black dots (0.0%)
    total for 2 pages (1 left out): saved 0 of 1 black dots (0.0%)

    """
  with_tool(() => {
    write_file("job.pbm", "P4\n7 2\n\u{1}\u{1}" + narrow_page("\u{1}\u{0}"))
    expect run_command("--skip-blank job.pbm")
      == CommandResult { stdout: narrow_page("\u{1}\u{0}"), stderr }
  })
}

test "if every page is left out, the output is empty, and so is --out" with scenarios {
  stderr = """
    page 1 (left out): saved 0 of 0 black dots
    total for 1 page (1 left out): saved 0 of 0 black dots

    """
  with_tool(() => {
    write_file("old.pbm", "earlier")
    for arguments in ["--skip-blank", "--skip-blank -o old.pbm", "--skip-blank -o new.pbm"] {
      expect run_command(arguments, input: blank_page) == CommandResult { stderr }
    }

    expect read_file_bytes("old.pbm") == "".bytes and read_file_bytes("new.pbm") == "".bytes
  })
}

test "the total says so when no page was left out" with scenarios {
  with_tool(() => {
    outcome = run_command("-r 1 -p blank --skip-blank", input: block(3))
    expect outcome.exit_code == 0 and outcome.stdout == narrow_page("\u{7f}A\u{7f}")
    expect outcome.stderr.ends_with(
      "total for 1 page (0 left out): saved 5 of 21 black dots (23.8%)\n"
    )
  })
}

test "marks go by the input's page numbers, and --keep-pages keeps a blank page" with scenarios {
  stdout = narrow_page("\u{7f}q\u{7f}") + blank_page + narrow_page("\u{7f}A\u{7f}")
  stderr = """
    page 1 (left out): saved 0 of 0 black dots, spared 0
    page 2: saved 3 of 21 black dots (14.2%), spared 2
    page 3: saved 0 of 0 black dots, spared 0
    page 4: saved 5 of 21 black dots (23.8%), spared 0
    total for 4 pages (1 left out): saved 8 of 42 black dots (19.0%), spared 2

    """
  with_tool(() => {
    write_file("job.pbm", (blank_page + block(3)).repeat(2))
    expect run_command("-r 1 -p blank --skip-blank --keep 2:0,0,4,3 --keep-pages 3 job.pbm")
      == CommandResult { stdout, stderr }
  })
}

test "a rectangle doesn't keep a blank page, and gets no warning for being on one" with scenarios {
  stderr = """
    page 1: saved 5 of 21 black dots (23.8%), spared 0
    page 2 (left out): saved 0 of 0 black dots, spared 0
    warning: --keep-pages 3 is on no page
    total for 2 pages (1 left out): saved 5 of 21 black dots (23.8%), spared 0

    """
  with_tool(() => {
    arguments = "-r 1 -p blank --skip-blank --keep 2:0,0,100,100 --keep-pages 3"
    expect run_command(arguments, input: block(3) + blank_page)
      == CommandResult { stdout: narrow_page("\u{7f}A\u{7f}"), stderr }
  })
}

test "a page that's cut short fails, and is written as usual if it had a black dot" with scenarios {
  white_top = concat(["P4\n9 6\n", [0, 0x7f, 0, 0x7f, 0, 0x7f]])  // Its spare bits are set.
  page = concat([white_top, [1, 0, 0, 0, 0, 0]])
  with_tool(() => {
    for size in 1..page.size {
      usual = hollow("-r 1", page[..size])
      stdout: List<u8> = if size > white_top.size { usual.stdout } else { [] }
      expect hollow("-r 1 --skip-blank", page[..size])
        == Outcome { exit_code: 1, stdout, stderr: usual.stderr }
    }
  })
}

test "a page that was held back comes out from its first black row, as it goes in" with scenarios {
  page = grid_of(8, 40, (_, y) => y == 20).pbm()
  with_tool(() => {
    process = start_command("-r 3 --skip-blank")
    process.type_bytes(page[..page.size - 20])
    wait(1s)
    expect process.stdout_bytes().is_empty()

    // The black row is finished once a rim of rows has followed it.
    process.type_bytes(page[page.size - 20..page.size - 16])
    expect becomes_true(1s, () => process.stdout_bytes() == page[..page.size - 19])
    process.type_bytes(page[page.size - 16..])
    expect becomes_true(1s, () => process.stdout_bytes() == page)
  })
}
