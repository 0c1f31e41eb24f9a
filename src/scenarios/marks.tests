// Jobs with --keep and --keep-pages, worked by hand.

import server/scenarios { CommandResult, run_command, write_file }
import ../main { with_tool }
import ../samples { block, narrow_page }

test "a rectangle stays solid, and its dots are reported as spared" with scenarios {
  stderr = """
    page 1: saved 19 of 49 black dots (38.7%), spared 6
    total for 1 page: saved 19 of 49 black dots (38.7%), spared 6

    """
  with_tool(() => {
    expect run_command("--rim 1 --pattern blank --keep 3,2,2,3", input: block(7))
      == CommandResult { stdout: narrow_page("\u{7f}AYYYA\u{7f}"), stderr }
  })
}

test "marks may overlap and run off the page, and a dot is spared once" with scenarios {
  with_tool(() => {
    outcome =
      run_command("-r 1 -p quarter --keep 4,3,2147483647,100 --keep 3,2,3,2", input: block(7))
    expect outcome.exit_code == 0 and outcome.stdout == narrow_page("\u{7f}c]\u{7f}Oo\u{7f}")
    expect outcome.stderr.ends_with(
      "total for 1 page: saved 8 of 49 black dots (16.3%), spared 9\n"
    )
  })
}

test "marks are on the pages that they name, whose headers and spare bits are as usual"
    with scenarios {
  (part, plain) = (narrow_page("\u{7f}q\u{7f}"), narrow_page("\u{7f}A\u{7f}"))
  with_tool(() => {
    write_file("job.pbm", "{block(3)}P4 # scan\n7 3\n\u{7f}\u{7f}\u{7f}{block(3).repeat(4)}")
    outcome = run_command("-r 1 -p blank --keep 1-/3,5:0,0,4,3 --keep-pages 2-5/4 job.pbm")
    expect outcome.exit_code == 0
      and outcome.stdout == "{part}P4\n7 3\n~~~{plain}{part}{part}{plain}"
    expect outcome.stderr.lines()[2].ends_with(", spared 0")
    expect outcome.stderr.ends_with(
      "total for 6 pages: saved 19 of 123 black dots (15.4%), spared 10\n"
    )
  })
}

test "a dot that's even partly inside a rectangle of millimetres is marked" with scenarios {
  with_tool(() => {
    outcome = run_command("-r 1 -p blank --keep 2,1,1,1mm --dpi 40", input: block(7))
    expect outcome.exit_code == 0 and outcome.stdout == narrow_page("\u{7f}YYYAA\u{7f}")
    expect outcome.stderr.ends_with("saved 19 of 49 black dots (38.7%), spared 6\n")
  })
}

test "a dot that only borders a rectangle of millimetres isn't marked" with scenarios {
  with_tool(() => {
    arguments = "-r 1 -p blank --keep 1:0,0,1,1mm --keep 2:1,1,1,1mm --dpi 127"
    outcome = run_command(arguments, input: block(7).repeat(2))
    expect outcome.exit_code == 0
    expect outcome.stdout == narrow_page("\u{7f}yyyyA\u{7f}") + narrow_page("\u{7f}AAAAG\u{7f}")
    expect outcome.stderr.ends_with("saved 36 of 98 black dots (36.7%), spared 14\n")
  })
}

test "--dpi changes nothing else" with scenarios {
  arguments = each("-r 1", "-r 1 --keep 3,2,2,3")
  with_tool(() => {
    expect run_command("--dpi 100000 {arguments}", input: block(7))
      == run_command(arguments, input: block(7))
  })
}

test "marks that are on no page are listed before the total, in the order given" with scenarios {
  stderr = """
    page 1: saved 5 of 21 black dots (23.8%), spared 0
    page 2: saved 5 of 21 black dots (23.8%), spared 0
    warning: --keep-pages 3- is on no page
    warning: --keep 8,0,5,5 is on no page
    total for 2 pages: saved 10 of 42 black dots (23.8%), spared 0

    """
  with_tool(() => {
    arguments = "-r 1 -p blank --keep-pages 3- --keep 0,0,1,1 --keep 8,0,5,5"
    expect run_command(arguments, input: block(3).repeat(2))
      == CommandResult { stdout: narrow_page("\u{7f}A\u{7f}").repeat(2), stderr }
  })
}

test "a warning has the value as typed, each time, and spare bits aren't dots" with scenarios {
  with_tool(() => {
    outcome =
      run_command("--keep=01:07,0,1,1 --keep-pages 02 --keep 01:07,0,1,1", input: "P4 7 1 x")
    expect outcome.stderr.lines()[1..4] == [
      "warning: --keep 01:07,0,1,1 is on no page",
      "warning: --keep-pages 02 is on no page",
      "warning: --keep 01:07,0,1,1 is on no page",
    ]
  })
}

test "damage on a marked page fails the job, which has no warnings" with scenarios {
  stderr = """
    page 1: saved 0 of 21 black dots (0.0%), spared 5
    hollow: page 2: the input ends before the page does

    """
  with_tool(() => {
    outcome =
      run_command("-r 1 -p blank --keep-pages 1- --keep-pages 9", input: "{block(3)}P4 8 3 x")
    expect outcome.exit_code == 1 and outcome.stderr == stderr
  })
}

test "a wrong mark exits with 2, writes no pages, and is named" with scenarios {
  (arguments, name) = each(
    ("--keep-pages 1,5-3", "--keep-pages "),
    ("--keep 0,0,1,1 --keep-pages 0", "--keep-pages "),
    ("--keep-pages", "--keep-pages "),
    ("--keep-pages 1 --keep 0,0,0,1", "--keep "),
    ("--keep -1,0,1,1", "--keep "),
    ("--keep 119,13,78,53mm", "--dpi "),
    ("--dpi 0", "--dpi "),
    ("--keep 1,1,1,1mm --dpi 100001", "--dpi "),
  )
  with_tool(() => {
    outcome = run_command(arguments, input: block(3))
    expect outcome.exit_code == 2 and outcome.stdout == "" and outcome.stderr.contains(name)
  })
}
