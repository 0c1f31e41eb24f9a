import ./plain { Grid, Patches, Sketch, SmallRim, grid_of, picture }

// The page's bytes arrive `piece_size` at a time.
fn filtered(
  page: Grid,
  rim: Dots,
  pattern: Pattern,
  piece_size: Size = 1,
  areas: [Area] = [],
) -> (Grid, Tally) {
  var filter = Filter(page.width, page.height, Style { rim, pattern, areas })
  var buffer = List<u8>(), bytes = List<u8>()
  input = List.filled_by(page.height, y => page.packed_row(y)).flatten()
  for piece in input.chunks(piece_size) {
    buffer.extend(piece)
    if buffer.size < filter.bytes_needed() { continue }
    used = filter.push(edit buffer, finished => bytes.extend(finished))
    buffer.remove_range(0, used)
  }

  expect filter.is_done() and buffer.is_empty() and bytes.size == input.size
  rows = bytes.chunks(input.size / page.height).list()
  output = grid_of(page.width, page.height, (x, y) => (rows[y][x / 8] >> (7 - x % 8)) & 1 == 1)
  (output, filter.tally)
}

test "a banner keeps its rim, and a border around a white letter" {
  banner = picture("""
    ################
    ################
    ################
    ##########.#####
    ##########.#####
    ##########..####
    ################
    ################
    ################
    """)
  (output, tally) = filtered(banner, 1, :quarter)
  expect output == picture("""
    ################
    #.#...#...#...##
    #...#...#####..#
    #.#...#..#.#..##
    #...#...##.##..#
    #.#...#..#..#.##
    #...#...#####..#
    #.#...#...#...##
    ################
    """)
  expect tally == Tally { black: 140, removed: 59 }
}

type PieceSize = Int where 1 <= it <= 600

test "a page and its saving are the model's" (
  sketch: Sketch,
  rim: SmallRim,
  pattern: Pattern,
  piece_size: PieceSize,
) {
  page = sketch.draw()
  expected = page.hollowed(rim, pattern)
  black = page.black_count()
  expect filtered(page, rim, pattern, piece_size)
    == (expected, Tally { black, removed: black - expected.black_count() })
}

test "a mark gets no rim of its own, and the pattern doesn't shift" {
  areas = [
    Area { left: 3, top: 2, right: 9, bottom: 4 },
    Area { left: 7, top: 3, right: 99, bottom: 5 },
  ]
  (output, tally) = filtered(grid_of(16, 7, (x, y) => (x, y) != (12, 4)), 1, :quarter, areas: areas)
  expect output == picture("""
    ################
    #.#...#...#...##
    #..######...#..#
    #.##############
    #...#..#####.###
    #.#...#...######
    ################
    """)
  expect tally == Tally { black: 111, removed: 30, spared: 14 }
}

// Most of these begin on the page, and many run off it.
fn areas_on(page: Grid, patches: Patches) -> List<Area> {
  patches.map(patch => {
    (left, top) = (Int(patch.left) % (page.width + 9), Int(patch.top) % (page.height + 2))
    Area { left, top, right: left + 1 + Int(patch.width), bottom: top + 1 + Int(patch.height) % 16 }
  })
}

fn model_result(page: Grid, rim: Dots, pattern: Pattern, areas: [Area]) -> (Grid, Tally) {
  output = page.hollowed_around(rim, pattern, (x, y) => {
    areas.any(area => area.left <= x < area.right and area.top <= y < area.bottom)
  })

  (black, left) = (page.black_count(), output.black_count())
  spared = left - page.hollowed(rim, pattern).black_count()
  (output, Tally { black, removed: black - left, spared })
}

test "a marked page and its counts are the model's" (
  sketch: Sketch,
  rim: SmallRim,
  pattern: Pattern,
  piece_size: PieceSize,
  patches: Patches,
) {
  page = sketch.draw()
  areas = areas_on(page, patches)
  expect filtered(page, rim, pattern, piece_size, areas) == model_result(page, rim, pattern, areas)
}

// Rows are skipped in stretches, so these meet the stretches' ends in every way.
test "two heavy areas at any height, with any gap between them" {
  for top in 0..8 {
    for gap in 1..=12 {
      for thickness in [6, 7, 8, 11] {
        second = top + thickness + gap
        page = grid_of(9, 42, (_, y) => top <= y < top + thickness or second <= y < second + 7)
        expect filtered(page, 3, :blank, 5).0 == page.hollowed(3, :blank)
      }
    }
  }
}

test "solid pages of the sizes around a square's side, and around a word" {
  for width in [1, 4, 5, 6, 63, 64, 65, 128] {
    for height in 1..=11 {
      page = grid_of(width, height, (_, _) => true)
      expect filtered(page, 2, :blank).0 == page.hollowed(2, :blank)
    }
  }
}

// The next two tests are about harm to a page, and don't depend on the model's rule.
test "around each white dot, nothing changes" (sketch: Sketch, rim: SmallRim) {
  page = sketch.draw()
  (output, _) = filtered(page, rim, :blank)
  for y in -1..=page.height {
    for x in -1..=page.width {
      if page.is_black(x, y) { continue }
      for near_y in y - rim..=y + rim {
        for near_x in x - rim..=x + rim {
          expect output.is_black(near_x, near_y) == page.is_black(near_x, near_y)
        }
      }
    }
  }
}

test "thin strokes are untouched, even where they cross" {
  for rim in 1..=6 {
    mesh = grid_of(80, 40, (x, y) => x % 29 < 2 * rim or y % 19 < 2 * rim)
    slanted = grid_of(80, 40, (x, y) => (x + y) % 30 < 4 * rim)
    for page in [mesh, slanted] {
      expect filtered(page, rim, :blank) == (page, Tally { black: page.black_count() })
    }
  }
}

test "the widest rim leaves a page alone" {
  page = grid_of(9, 9, (_, _) => true)
  expect filtered(page, (1 << 31) - 1, :blank) == (page, Tally { black: 81 })
}

test "a row comes out as soon as the rows that decide it are in" {
  var filter = Filter(64, 100, Style { rim: 10, pattern: :half })
  var buffer = List<u8>(), rows_out = 0
  for rows_in in 1..=100 {
    buffer.extend([u8(0xff); 8])
    used = filter.push(edit buffer, finished => { rows_out += finished.size / 8 })
    buffer.remove_range(0, used)
    expect buffer.size / 8 <= 20
    expect rows_out == if rows_in == 100 { 100 } else { max(rows_in - 10, 0) }
  }
}

type BandHeight = Int where 1 <= it <= 12

test "bands that are filtered apart make up the model's page" (
  sketch: Sketch,
  rim: SmallRim,
  pattern: Pattern,
  band_height: BandHeight,
  patches: Patches,
) {
  page = sketch.draw()
  style = Style { rim, pattern, areas: areas_on(page, patches) }
  var output = copy "P4\n{page.width} {page.height}\n".bytes, tally = Tally {}, top = 0
  while top < page.height {
    bottom = min(top + band_height, page.height)
    var filter = Filter.for_band(page.width, page.height, style, top, bottom)
    var bytes = List<u8>()
    for y in filter.first_needed()..filter.input_end() { bytes.append(page.packed_row(y)) }

    _ = filter.push(edit bytes, rows => output.extend(rows))
    tally.add(filter.tally)
    top = bottom
  }

  (expected, expected_tally) = model_result(page, rim, pattern, style.areas)
  expect output == expected.pbm()
  expect tally == expected_tally
}
