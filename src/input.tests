import system { FakeDisk, FakeStdin }
import ./stop { unwatched }

with Fs, Disk, FileInfo, FileControl = FakeDisk.new(), Stdin = FakeStdin.new("abcdefg")

type BufferSize = Int where 1 <= it <= 40

test "any fills and skips see the file's bytes in order" (
  bytes: List<u8>,
  buffer_size: BufferSize,
  steps: List<(u8, u8)>,
) {
  Fs.files["job"] = bytes
  var input = Input.open("job", buffer_size), at = 0
  for (wanted, skipped) in steps {
    count = Int(wanted % 32)
    expect input.fill(count, unwatched) == (at + count <= bytes.size)
    expect input.buffered().size >= min(count, bytes.size - at)
    expect bytes[at..].starts_with(input.buffered())

    step = Int(skipped) % (input.buffered().size + 1)
    input.skip(step)
    at += step
  }
}

test "edits last while the buffer moves and grows" {
  var input = Input.open(none, 3)
  expect input.fill(3, unwatched)
  input.buffered()[2] = 'C'
  input.skip(1)
  expect input.fill(6, unwatched) and not input.fill(7, unwatched)
  expect input.buffered() == "bCdefg".bytes
}

test "asking for far more than there is takes little memory" {
  var input = Input.open(none, 1)
  expect not input.fill(1 << 40, unwatched)
  expect input.buffer.size <= 14
}

test "a file that grows is a failure, and not a job without its last pages" {
  Fs.files["job"] = [1, 2]
  var input = Input.open("job")
  io.open_to_write("job").write_at(2, [3])
  expect input.fill(2, unwatched) fails io.Error { reason: :changed, .. }
}

test "a file that shrinks is a failure, and not a shorter job" {
  Fs.files["job"] = [1, 2]
  var input = Input.open("job")
  io.open_to_write("job").resize(1)
  expect input.fill(2, unwatched) fails io.Error { reason: :changed, .. }
}

test "a file that's emptied and at once filled again is a failure too" {
  Fs.files["job"] = [1, 2]
  var input = Input.open("job")

  // The read finds nothing, though the file has its old size by the time of any second look.
  Disk.read_at_yielding.answer_next(:ok(0))
  expect input.fill(2, unwatched) fails io.Error { reason: :changed, .. }
}

test "a read that fails isn't the end of standard input" {
  var input = Input.open(none)
  Stdin.read_into.answer_next(:failed(:other))
  expect input.fill(1, unwatched) fails io.Error { reason: :other, .. }
}

test "a read that fails isn't the end of a file or a device" {
  name = each("job", "/dev/scanner")
  Fs.files[name] = [1, 2]
  var input = Input.open(system.any_path(name))
  Disk.read_at_yielding.answer_next(:failed(:other))
  expect input.fill(1, unwatched) fails io.Error { reason: :other, .. }
}
