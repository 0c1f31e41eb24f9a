// Reads a file or standard input in large pieces, into a buffer whose bytes can be edited in place.
// An io.Reader stops at 64 KB a piece, and only lets its bytes be read.

import io
import ./file_info { has_changed, stat_stream }
import ./stop { Watch }

// This is as much as a pipe holds, and it fits in a core's own cache.
pub const piece_size = 256 * 1024

// The first read is small, since it may only be for a header.
const first_piece_size = 4096

const stdin_name = "standard input"

pub type Input {
  pub readonly file: io.File?,  // This is none for a standard input that has to be read in order.

  // The input as it was at first. This is none for a standard input that can't be looked at.
  pub readonly original: io.Stat?,

  // A regular file is read up to the size that it had at first.
  pub readonly file_size: Size?,
  bytes_read: Size = 0,

  buffer_size: Size,  // What the buffer grows to after the first read.
  buffer: List<u8>,
  start: Size = 0,
  end: Size = 0,

  pub readonly received: ProofOnly<List<u8>> = proof_only([]),  // What all the reads have given.
}
  claim @start <= @end <= @buffer.size

// Reads standard input if there's no path.
pub fn Input.open(path: Path?, buffer_size: Size = piece_size) -> Input {
  require buffer_size > 0

  file = if path is some(named) { some(io.open(named)) } else { io.open_stdin() }
  original = stat_input(file)
  file_size = if file is not none and original is some(stat) { known_size(stat) } else { none }
  Input { file, original, file_size, buffer_size, buffer: [] }
}

fn stat_input(file: io.File?) -> io.Stat? {
  if file is some(opened) { opened.stat() } else { stat_stream("/dev/stdin") }
}

// The files in /proc give 0 as their size, whatever they hold.
fn known_size(stat: io.Stat) -> Size? {
  if stat.kind is :file and stat.size > 0 { Size(stat.size) } else { none }
}

// The bytes that have been read, and not yet skipped.
pub fn Input.buffered(self) -> edit [u8] { @buffer[@start..@end] }

pub fn Input.skip(edit self, count: Size) {
  require count <= @end - @start

  claim @buffered() == (old self).buffered()[count..]

  @start += count
}

// Where the buffered bytes begin in the input.
pub fn Input.position(self) -> Size { @bytes_read - (@end - @start) }

// Drops what's buffered, and goes on from `position` in a regular file.
pub fn Input.seek(edit self, position: Size) {
  require @file_size is some(size) and position <= size

  (@bytes_read, @start, @end) = (position, 0, 0)
  @buffer = []
}

// Waits until at least `count` bytes are buffered. Returns false if the input ends first, and fails
// once `watch` says that the job is stopped.
pub fn Input.fill(edit self, count: Size, watch: Watch) -> Bool {
  // What's buffered stays as it is, with any edits, and whatever is read goes after it.
  claim if succeeds {
    (old @received).is_prefix_of(@received)
      and @buffered() == (old self).buffered() + @received[old @received.size..]
  }

  claim if succeeds { result == (@buffered().size >= count) }

  // A regular file never seems to end before the size that it had at first.
  claim if succeeds and not result and @file is not none and @file_size is some(size) {
    @bytes_read == size
  }

  // The buffer's size depends on what's asked for, and not on how much has been read.
  claim @buffer.size <= max(old @buffer.size, max(@buffer_size, count + count / 4))

  // A read that fails is never taken for the end of the input.
  claim if succeeds { Input.read_piece never failed }

  // It only succeeds if the file was looked at after each read, and hadn't changed.
  claim after Input.read_piece returned _ { Input.fail_if_changed called }
  claim if succeeds { Input.fail_if_changed never failed }

  while @end - @start < count {
    invariant (old @received).is_prefix_of(@received)
    invariant @buffered() == (old self).buffered() + @received[old @received.size..]

    @make_room(count)
    arrived = @read_piece(watch)
    @fail_if_changed()
    watch.fail_if_stopped()
    if arrived == 0 { return false }
    @received = proof_only(@received + @buffer[@end..@end + arrived])
    @end += arrived
    @bytes_read += arrived
  }

  true
}

// A pipe's or a device's time moves on as it's used, so only a regular file is compared.
fn Input.fail_if_changed(self) {
  claim if succeeds and @original is some(was) and was.kind is :file {
    last stat_input returned seen
      and if seen is some(now) { now.size == was.size and now.modified == was.modified }
  }

  was = @original else return
  if was.kind is :file and stat_input(@file) is some(now) and has_changed(was, now) {
    fail io.Error { path: @file?.name else stdin_name, reason: :changed }
  }
}

fn Input.make_room(edit self, wanted: Size) {
  claim @buffered() == (old self).buffered()
  claim @buffer.size <= max(old @buffer.size, max(@buffer_size, wanted + wanted / 4))

  // Bytes are moved to the front when that's cheap for the room that it makes, or is needed.
  waiting = @end - @start
  if @start > 0 and (waiting <= @start or @end == @buffer.size) {
    @buffer.copy_items(@start, 0, waiting)
    (@start, @end) = (0, waiting)
  }

  // The buffer only grows as bytes really come, so a false header can't use up the memory.
  usual = if @buffer.is_empty() { min(first_piece_size, @buffer_size) } else { @buffer_size }
  roomy = max(usual, min(wanted + wanted / 4, 2 * waiting))
  if roomy > @buffer.size { @buffer.grow_to(roomy, 0) }
}

// Returns how many bytes arrived, which is 0 at the end of the input.
fn Input.read_piece(edit self, watch: Watch) -> Size {
  claim @buffer.size == old @buffer.size and @buffered() == (old self).buffered()
  claim if succeeds { @end + result <= @buffer.size }
  claim if succeeds {
    read_stdin never failed and read_stream never failed and io.File.read_at never failed
  }

  edit room = @buffer[@end..]
  file = @file else return read_stdin(watch, edit room)
  size = @file_size else return read_stream(file, @bytes_read, watch, edit room)
  if @bytes_read == size { return 0 }

  count = file.read_at(@bytes_read, edit room[..min(room.size, size - @bytes_read)])
  if count == 0 { fail file.error(:changed) }  // The file has shrunk, even if it has since grown.
  count
}

// File.read_at would wait for a named pipe to fill all of `into`.
fn read_stream(file: io.File, at: Size, watch: Watch, edit into: [u8]) -> Size {
  claim if succeeds { Disk.read_at_yielding returned :ok(result) }

  match watch.interrupting(() => Disk.read_at_yielding(file.handle, at, edit into)) {
    :ok(count) => count
    :failed(reason) => fail file.error(reason)
    else => fail file.error(:busy)
  }
}

fn read_stdin(watch: Watch, edit into: [u8]) -> Size {
  claim if succeeds {
    if result == 0 {
      Stdin.read_into returned :closed
    } else {
      Stdin.read_into returned :ok(result)
    }
  }

  match watch.interrupting(() => Stdin.read_into(edit into)) {
    :ok(count) => count
    :closed => 0
    :failed(reason) => fail io.Error { path: stdin_name, reason }
    else => fail io.Error { path: stdin_name, reason: :busy }
  }
}
