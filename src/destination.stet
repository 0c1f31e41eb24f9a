// Takes a job's bytes to standard output, or to whatever --out names.
//
// An ordinary file is saved all or nothing. Anything else is a *stream*, which gets each write at
// once. A buffer there would let a page be reported while some of it could still be lost.

import file_changes
import io
import ./stop { Watch, unwatched }

// A stopped job has two seconds to end. If it's stuck, the runtime ends it about half a second
// later than this, and it doesn't clean up.
const stop_time = 1.1s

// A save asks whether it has been stopped each time that it has taken about this many bytes.
const bytes_between_checks = 1024 * 1024

type Destination = standard_output | stream(io.File) | ordinary_file(Path)

// Passes `fill` a function that writes to `out`, or to standard output if that's none. It also gets
// a Watch, which it has to heed while it reads.
pub fn write_to<E>(out: Path?, fill: fn(fn([u8]) fails io.Error, Watch) fails E | io.Error) {
  claim if succeeds { io.save_or_print never failed and io.File.close never failed }

  match take Destination.open(out) {
    :standard_output => fill(print, unwatched)
    :stream(stream) => {
      fill(bytes => stream.add(bytes), unwatched)
      stream.close()
    }
    :ordinary_file(path) => save(path, fill)
  }
}

fn Destination.open(out: Path?) -> Destination {
  path = out else return :standard_output
  if names_standard_output(path) { return :standard_output }

  target = io.stat(path) else return :ordinary_file(path)
  if target.kind is not :file { return :stream(file_changes.create(path, durable: false)) }
  if open_redirected_stream(path) is some(stream) { return :stream(stream) }

  // A descriptor's file can't be replaced. If it has contents to lose, the save refuses it.
  if names_descriptor(path) and target.size == 0 {
    return :stream(file_changes.create(path, durable: false))
  }

  :ordinary_file(path)
}

// /dev/stderr, or a link to a standard stream, looks like an ordinary file if it's redirected to
// one. Only opening it tells them apart. Returns none if `path` is any other file.
fn open_redirected_stream(path: Path) -> io.File? {
  match Disk.open(:path(path), :to_stream, :default) {
    :ok(handle) => io.File.of(handle, path.display())
    :failed(:invalid) => none  // That's how :to_stream refuses a file that isn't a stream.
    :failed(reason) => fail io.error(path, reason)
  }
}

fn names_standard_output(path: Path) -> Bool { names_in_dev(path) is ["stdout"] | ["fd", "1"] }

// A descriptor is named /dev/fd/N, or has a name right in /dev, as /dev/stdin does. A file that's
// further down, as in /dev/shm, is an ordinary one.
fn names_descriptor(path: Path) -> Bool { names_in_dev(path) is ["fd", _] | [_] }

// The names that follow /dev in `path`. There are none if it's somewhere else.
fn names_in_dev(path: Path) -> List<Text> {
  text = path.display()
  names = text.split('/').filter(name => name != "" and name != ".").map(name => copy name)
  if text.starts_with("/") and names is ["dev", ..] { names[1..] } else { [] }
}

// Unlike io.write_stdout, this ends the program quietly if the reader has gone.
pub fn print(bytes: [u8]) {
  // It only succeeds once the bytes have left the buffer.
  claim after Stdout.write(_) returned _ { Stdout.flush called }
  claim if succeeds { io.printed() == bytes and last Stdout.flush returned :done }

  io.with_stdout(add => add(bytes))
}

// The save removes its hidden copy if `fill` fails, so a signal is turned into a failure. The watch
// begins before the copy is created. Only `fill` has a time limit, since a slow disk still has to
// finish renaming or removing the copy.
fn save<E>(path: Path, fill: fn(fn([u8]) fails io.Error, Watch) fails E | io.Error) {
  stop.watching(watch => {
    io.save_or_print(path, add => {
      stop.with_time_limit(stop_time, () => {
        var unchecked = 0
        fill(bytes => add_in_pieces(bytes, watch, edit unchecked, add), watch)
      })
    })
  })
}

// With a wide rim, or after a long white top, gigabytes can be written between two reads.
fn add_in_pieces(bytes: [u8], watch: Watch, edit unchecked: Int, add: fn([u8]) fails io.Error) {
  for piece in bytes.chunks(bytes_between_checks) {
    add(piece)
    unchecked += piece.size
    if unchecked >= bytes_between_checks {
      watch.fail_if_stopped()
      unchecked = 0
    }
  }
}
