// What an --out file holds after a job that succeeds, fails or is stopped.

import server/scenarios {
  CommandResult, check_all_or_nothing, main_host, read_file_bytes, run_command, start_command,
  write_file,
}
import sim
import unix
import ../main { hollow, with_tool }
import ../plain_job { Outcome, model_outcome }
import ../samples { block, job_of, narrow_page, solid }

fn file_names() -> List<Text> {
  var names = List<Text>()
  main_host().edit_disk(disk => { names = disk.files.keys().sorted() })
  names
}

test "--out gets the pages, and the input is never overwritten" with scenarios {
  page = solid(30, 30)
  expected = model_outcome([page], 10, :quarter)
  with_tool(() => {
    write_file("in.pbm", page.pbm())
    expect hollow("in.pbm -o out.pbm") == Outcome { stderr: expected.stderr }
    expect read_file_bytes("out.pbm") == expected.stdout
    expect hollow("in.pbm -o -") == expected

    expect hollow("in.pbm --out ./in.pbm")
      == Outcome { exit_code: 2, stderr: "hollow: the output is the input file (see --help)\n" }
    expect read_file_bytes("in.pbm") == page.pbm()
  })
}

test "a damaged job leaves --out as it was" with scenarios {
  with_tool(() => {
    write_file("out.pbm", "earlier")
    expect hollow("-o out.pbm", concat([solid(30, 30).pbm(), "P4 8 2 x"])).exit_code == 1
    expect read_file_bytes("out.pbm") == "earlier".bytes
  })
}

test "a total says that --out has the pages, and a page's line doesn't" with scenarios {
  save = "--rim 1 --pattern blank --out light.pbm"
  saved = narrow_page("\u{7f}AA\u{7f}") + narrow_page("~B~")
  finished = """
    page 1: saved 10 of 28 black dots (35.7%)
    page 2: saved 4 of 18 black dots (22.2%)
    total for 2 pages: saved 14 of 46 black dots (30.4%)

    """
  cut_short = """
    page 1: saved 4 of 18 black dots (22.2%)
    hollow: page 2: the input ends before the page does

    """
  with_tool(() => {
    write_file("light.pbm", narrow_page("U"))
    expect run_command(save, input: block(4) + narrow_page("~~~"))
      == CommandResult { stderr: finished }

    first = run_command("light.pbm")
    expect first.exit_code == 0 and first.stdout == saved
    expect first.stderr.ends_with("total for 2 pages: saved 0 of 32 black dots (0.0%)\n")

    // This job reports a page, but the file still has the last job's.
    expect run_command(save, input: narrow_page("~~~") + "P4\n8 4\n\u{7f}\u{7f}\u{7f}")
      == CommandResult { exit_code: 1, stderr: cut_short }

    second = run_command("--keep-pages 1- light.pbm")
    expect second.exit_code == 0 and second.stdout == saved
    expect second.stderr.ends_with("total for 2 pages: saved 0 of 32 black dots (0.0%), spared 0\n")
  })
}

test "whatever fails, --out is the old file or the whole new one" with scenarios {
  with_tool(() => {
    write_file("in.pbm", solid(30, 30).pbm())
    write_file("out.pbm", "earlier")
    check_all_or_nothing("in.pbm -o out.pbm")
  })
}

test "only a failure at the very end of the save leaves the new pages without a total"
    with scenarios {
  page = solid(30, 30)
  expected = model_outcome([page], 10, :quarter)

  // The first sync is of the pages, and the second is of their new name.
  (good_syncs, contents) = each((0, copy "earlier".bytes), (1, expected.stdout))
  with_tool(() => {
    write_file("out.pbm", "earlier")
    main_host().edit_disk(disk => { disk.syncs_before_failure = good_syncs })
    outcome = hollow("-o out.pbm", page.pbm())
    expect outcome.exit_code == 2 and not outcome.stderr.contains("total")
    expect read_file_bytes("out.pbm") == contents and file_names() == ["out.pbm"]
  })
}

test "a signal before any file operation leaves --out whole, and no copy beside it" with scenarios {
  signal = each(unix.SignalKind.int, :term, :hup)
  pages = [solid(30, 30), solid(200, 200)]  // That's more than the first read brings.
  expected = model_outcome(pages, 1, :quarter)
  with_tool(() => {
    write_file("in.pbm", job_of(pages))
    var operation = 1
    loop {
      write_file("out.pbm", "earlier")
      process = start_command("-r 1 in.pbm -o out.pbm")
      (exit_code, paused) = sim.pause_at_file_operation(
        operation,
        1m,
        () => process.wait_for_exit(1m),
        _ => {
          process.signal(signal)
          process.stderr().lines().size
        },
      )
      pages_done = paused else break

      // There's no total, and the save may only finish if the signal came after the last page.
      expect exit_code == Int(signal.exit_code()) and file_names() == ["in.pbm", "out.pbm"]
      expect process.stderr().lines().size <= 2 and expected.stderr.starts_with(process.stderr())
      expect read_file_bytes("out.pbm") == "earlier".bytes
        or (pages_done == 2 and read_file_bytes("out.pbm") == expected.stdout)

      operation += 1
    }

    expect operation > 12  // It got as far as the save's last steps.
  })
}
