// Writes one page, and can hold it back for as long as it's blank. White rows are all alike, so
// those that are held back are only counted.

import io
import ./dots { is_blank, white_bytes }
import ./packing
import ./pbm { Header }

// A page may have gigabytes of white rows, so this many bytes are written again and again.
const white_piece_size = 64 * 1024

pub type PageWriter {
  pub readonly header: Header,
  pub readonly is_held_back: Bool = true,  // Whether nothing has been written, not even the header.
  white_size: Int = 0,                     // How many bytes of rows came while it was held back.

  pub readonly rows: ProofOnly<List<u8>> = proof_only([]),  // All that have been added.
  pub readonly written: ProofOnly<List<u8>> = proof_only([]),
}

// Only white rows are held back, and once anything has been written, everything has. That's true
// until a write fails.
pub spec fn PageWriter.is_intact(self) -> Bool {
  if @is_held_back {
    @written.is_empty() and is_blank(@rows) and @rows.size == @white_size
  } else {
    @written == @header.text().bytes + @rows
  }
}

pub fn PageWriter.new(header: Header) -> PageWriter { PageWriter { header } }

// The rows' spare bits have to be white.
pub fn PageWriter.add(edit self, rows: [u8], write: fn([u8]) fails io.Error) {
  proved require @is_intact()

  claim @header == old @header
  claim if succeeds {
    @is_intact()
      and @rows == old @rows + rows
      and @is_held_back == (old @is_held_back and is_blank(rows))
  }

  if @is_held_back and packing.is_white(rows) {
    @white_size += rows.size
  } else {
    @release(write)
    pass_on(rows, write, edit @written)
  }

  @rows = proof_only(@rows + rows)
}

// Writes whatever has been held back, and holds back no more.
pub fn PageWriter.release(edit self, write: fn([u8]) fails io.Error) {
  proved require @is_intact()

  claim @header == old @header and @rows == old @rows
  claim if succeeds { @is_intact() and not @is_held_back }
  claim if succeeds { pass_on never failed }

  if not @is_held_back { return }

  @written = write_top(@header, @white_size, write)
  @is_held_back = false
}

// Begins a page with its header and `white_size` bytes of white rows. Returns what it wrote.
pub fn write_top(
  header: Header,
  white_size: Int,
  write: fn([u8]) fails io.Error,
) -> ProofOnly<List<u8>> {
  require white_size >= 0

  var written: ProofOnly<List<u8>> = proof_only([])
  pass_on(header.text(), write, edit written)
  white = List.filled(min(white_size, white_piece_size), u8(0))
  var done = 0
  while done < white_size {
    invariant 0 <= done <= white_size and written == header.text().bytes + white_bytes(done)

    // A band's `write` prints, and its claims are about what's printed.
    invariant Stdout.write never called or io.printed() == written

    size = min(white_size - done, white.size)
    pass_on(white[..size], write, edit written)
    done += size
  }

  written
}

// A claim can't name the calls of `write`, so a page's bytes all go through here to be recorded.
fn pass_on(bytes: [u8], write: fn([u8]) fails io.Error, edit written: ProofOnly<List<u8>>) {
  write(bytes)
  written = proof_only(written + bytes)
}
