// Writes one page, and can hold it back for as long as it's blank. White rows are all alike, so
// those that are held back are only counted.

import io
import ./dots { is_blank }
import ./pattern { count_black }
import ./pbm { Header }

const white_piece_size = 64 * 1024

pub type PageWriter {
  pub readonly header: Header,
  pub readonly is_held: Bool = true,  // Whether nothing has been written, not even the header.
  white_size: Int = 0,                // How many bytes of rows came while it was held.

  pub readonly rows: ProofOnly<List<u8>> = proof_only([]),  // All that have been added.
  pub readonly written: ProofOnly<List<u8>> = proof_only([]),
}

pub fn PageWriter.new(header: Header) -> PageWriter { PageWriter { header } }

// The rows' spare bits have to be white.
pub fn PageWriter.add(edit self, rows: [u8], write: fn([u8]) fails io.Error) {
  if @is_held and is_white(rows) {
    @white_size += rows.size
  } else {
    @release(write)
    pass_on(rows, write, edit @written)
  }

  @rows = proof_only(@rows + rows)
}

// Writes whatever has been held back, and holds back no more.
pub fn PageWriter.release(edit self, write: fn([u8]) fails io.Error) {
  if not @is_held { return }

  write_top(@header, @white_size, bytes => pass_on(bytes, write, edit @written))
  @is_held = false
}

pub fn is_white(bytes: [u8]) -> Bool { count_black(bytes) == 0 }

// Writes a page's header, and then `white_size` bytes of white rows.
pub fn write_top(header: Header, white_size: Int, write: fn([u8]) fails io.Error) {
  write(header.text())

  white = List.filled(min(white_size, white_piece_size), u8(0))
  var left = white_size
  while left > 0 {
    size = min(left, white.size)
    write(white[..size])
    left -= size
  }
}

// A claim can't name the calls of `write`, so a page's bytes all go through here to be recorded.
fn pass_on(bytes: [u8], write: fn([u8]) fails io.Error, edit written: ProofOnly<List<u8>>) {
  write(bytes)
  written = proof_only(written + bytes)
}
