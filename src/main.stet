// hollow [FILE]
//
// Reads PBM pages, and writes them with their heavy black areas hollowed out.

import cli
import io
import ./interior { Shape }
import ./job { BadPage }
import ./page { Style }
import ./pattern { Pattern }
import ./units { Dots }

// Saves toner by hollowing out the heavy black areas of binary PBM pages.
// Sizes are in dots, and the defaults suit 600 dots per inch.
data Options {
  file: cli.FileOrDash?,        // the pages to read, in place of standard input
  rim: Dots = 4,                // keep black dots that are this close to white
  thin: Dots = 24,              // leave strokes up to this thick untouched
  pattern: Pattern = :quarter,  // how much ink stays inside
}

Options is cli.Cli {
  file as "FILE", rim as "-r --rim DOTS", thin as "-t --thin DOTS", pattern as "-p --pattern"
}

fn run(options: Options) {
  style = Style { shape: Shape { rim: options.rim, thin: options.thin }, pattern: options.pattern }
  var input = io.reader_or_stdin(options.file?.path())
  io.with_stdout(write => job.filter_pages(edit input, style, write))
}

fn main() -> u8 {
  options = cli.read<Options>("hollow") catch e { return cli.report(e) }
  run(options) catch failure {
    return match failure {
      BadPage(bad) => io.report(1, "hollow: page {bad.number}: {bad.damage.message}")
      io.Error(e) => io.report(2, "hollow: {e}")
    }
  }

  0
}
