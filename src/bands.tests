import system { FakeDisk }

with Fs, Disk, FileInfo, FileControl = FakeDisk.new()

// Each page is one byte wide, and a buffer holds ten rows.
fn batch_size(heights: [Int], rim: Int = 1, missing_bytes: Int = 0) -> Int {
  bytes = heights.flat_map(height => concat(["P4 8 {height}\n", List.filled(height, u8(0))]))
  Fs.files["job"] = bytes[..bytes.size - missing_bytes]

  file = io.open("job")
  header = Header { width: 8, height: heights[0] }
  first = Page { number: 1, header, start: header.text().size }
  small = Plan { style: JobStyle { rim, pattern: :blank }, cores: 2, buffer_size: 10 }
  small.batch(file, file.size(), first).size
}

test "a batch ends before a page that's small or cut short" {
  expect batch_size([200, 200, 10]) == 3
  expect batch_size([200, 200, 9, 200]) == 2
  expect batch_size([200, 200, 10], missing_bytes: 1) == 2
}

test "a short job, or a rim that fills much of a buffer, isn't shared" {
  expect batch_size([200]) == 0
  expect batch_size([200, 200], rim: 2) == 0
}

test "a long job is listed a part at a time" {
  expect batch_size(List.filled(600, 10)) == max_batch_pages
}
