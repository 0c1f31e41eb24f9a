// hollow [options] [FILE]
//
// Reads PBM pages, and writes them with their heavy black areas hollowed out. The report of
// the dots saved goes to standard error.

import cli
import io
import ./bands { Plan }
import ./destination
import ./file_info { stat_stream }
import ./input { Input, piece_size }
import ./job { BadPage, Summary }
import ./keep { Dpi, Keep }
import ./marks { Mark }
import ./pattern { Pattern }
import ./report
import ./stop { Stopped }
import ./style { JobStyle }
import ./units { Dots }

// Saves toner by hollowing out the heavy black areas of binary PBM pages.
// Strokes up to two rims thick are untouched. The default rim suits 600 dots per inch.
// PAGES is a list, with commas, of N, N-M and N- (to the end). A range may end in /STEP, so 1-/3 is
// pages 1, 4, 7 and so on. --keep without PAGES is for every page. Give as many marks as you need.
data Options {
  file: cli.FileOrDash?,        // the pages to read, in place of standard input
  out: cli.FileOrDash?,         // where to write them, in place of standard output
  rim: Dots = 10,               // keep black dots that are this close to white
  pattern: Pattern = :quarter,  // how much ink stays inside
  keeps: List<Keep>,
  dpi: Dpi?,         // the pages' dots per inch, which a --keep in mm needs
  skip_blank: Bool,  // leave out pages with no black dot, unless --keep-pages names them
}

Options is cli.Cli {
  file as "FILE",
  out as "-o --out",
  rim as "-r --rim DOTS",
  pattern as "-p --pattern",
  dpi as "--dpi N"
}

fn Options.style(self) -> JobStyle {
  // No mark is dropped, and they keep their order.
  claim if succeeds {
    result.marks.size == @keeps.size
      and every at, keep in @keeps { keep.to_mark(@dpi) == result.marks[at] }
  }

  var marks = List<Mark>()
  for keep in @keeps {
    mark = keep.to_mark(@dpi) else fail cli.invalid("hollow", "--dpi is needed for a --keep in mm")
    marks.push(mark)
  }

  JobStyle { rim: @rim, pattern: @pattern, marks, skips_blank: @skip_blank }
}

fn run(options: Options, buffer_size: Size, plan_sharing: fn(JobStyle, Size) -> Plan?) {
  claim before job.filter_pages(_, style, sharing, _, _) {
    (style.rim, style.pattern) == (options.rim, options.pattern)
      and style.skips_blank == options.skip_blank
      and last Options.style returned style
      and if sharing is some(plan) { plan.style == style }
  }

  // The total is the job's own, and only comes once the job and its output have both succeeded.
  claim before report.total_line(totals, skips_blank, has_marks) {
    last job.filter_pages returned summary
      and totals == summary.totals
      and skips_blank == options.skip_blank
      and has_marks == not options.keeps.is_empty()
      and destination.write_to returned _
  }

  // So do the warnings, which are of the marks that the job left unused.
  claim before report.warning_line(mark) {
    last job.filter_pages returned summary
      and summary.unused.has(mark)
      and destination.write_to returned _
  }

  claim if succeeds { report.total_line called }

  style = options.style()

  // The removed dots can't be put back, so the original has to survive.
  var input = Input.open(options.file?.path(), buffer_size)
  if would_overwrite(input, options.out?.path()) {
    fail cli.invalid("hollow", "the output is the input file")
  }

  sharing = if options.out?.path() is none and input.file_size is some(size) {
    plan_sharing(style, size)
  } else {
    none
  }

  var summary = Summary {}
  destination.write_to(options.out?.path(), (write, watch) => {
    summary = job.filter_pages(edit input, style, sharing, write, watch)
  })

  // The total comes only once all the output has been written, so it marks a finished job.
  for mark in summary.unused { io.print_error(report.warning_line(mark)) }
  io.print_error(report.total_line(summary.totals, style.skips_blank, style.has_marks()))
}

// Whether writing to `out`, or to standard output if it's none, would change what's being read.
fn would_overwrite(input: Input, out: Path?) -> Bool {
  source = input.original else return false
  output = if out is some(path) { io.stat(path) } else { stat_stream("/dev/stdout") }

  // A terminal or a socket keeps what's written apart from what's read.
  output is some(target)
    and target.is_same_file(source)
    and target.kind is not :char_device | :socket
}

// This is the whole command. Tests give it small buffers, so that the cores share small pages.
fn command(buffer_size: Size, plan_sharing: fn(JobStyle, Size) -> Plan?) -> u8 {
  options = cli.read<Options>("hollow") catch e { return cli.report(e) }
  run(options, buffer_size, plan_sharing) catch failure {
    return match failure {
      BadPage(bad) => io.report(1, "hollow: page {bad.number}: {bad.damage.message}")
      cli.Error(e) => cli.report(e)
      io.Error(e) => io.report(2, "hollow: {e}")
      Stopped(stopped) => {
        Signals.exit_with_signal(stopped.signal)
        stopped.signal.exit_code()
      }
    }
  }

  0
}

fn main() -> u8 {
  // A job that fails never exits with 0.
  claim if run failed _ { result != 0 }

  command(piece_size, bands.plan)
}
