import ./plain { Grid, Sketch, SmallRim, SmallThin, grid_of, picture }

fn filtered(page: Grid, rim: Dots, thin: Dots, pattern: Pattern) -> (Grid, Tally) {
  var filter = Filter(page.width, page.height, Style { shape: Shape { rim, thin }, pattern })
  var rows = List<List<u8>>()
  for y in 0..page.height { filter.push(page.packed_row(y), row => rows.push(copy row)) }

  expect rows.size == page.height
  output = grid_of(page.width, page.height, (x, y) => (rows[y][x / 8] >> (7 - x % 8)) & 1 == 1)
  (output, filter.tally)
}

test "a banner keeps its rim, and a border around a white letter" {
  banner = picture("""
    ################
    ################
    ################
    ##########.#####
    ##########.#####
    ##########..####
    ################
    ################
    ################
    """)
  (output, tally) = filtered(banner, 1, 2, :quarter)
  expect output == picture("""
    ################
    #.#...#...#...##
    #...#...#####..#
    #.#...#..#.#..##
    #...#...##.##..#
    #.#...#..#..#.##
    #...#...#####..#
    #.#...#...#...##
    ################
    """)
  expect tally == Tally { black: 140, removed: 59 }
}

test "a page and its saving are the model's" (
  sketch: Sketch,
  rim: SmallRim,
  thin: SmallThin,
  pattern: Pattern,
) {
  page = sketch.draw()
  expected = page.hollowed(rim, thin, pattern)
  black = page.black_count()
  expect filtered(page, rim, thin, pattern)
    == (expected, Tally { black, removed: black - expected.black_count() })
}

test "solid pages of the sizes around a square's side, and around a word" {
  for width in [1, 4, 5, 6, 63, 64, 65, 128] {
    for height in 1..=11 {
      page = grid_of(width, height, (_, _) => true)
      expect filtered(page, 1, 4, :blank).0 == page.hollowed(1, 4, :blank)
    }
  }
}

// The next two tests are about harm to a page, and don't depend on the model's rule.
test "no dot is added, and none near white is lost" (
  sketch: Sketch,
  rim: SmallRim,
  thin: SmallThin,
) {
  page = sketch.draw()
  (output, _) = filtered(page, rim, thin, :blank)
  for y in 0..page.height {
    for x in 0..page.width {
      if output.is_black(x, y) != page.is_black(x, y) {
        expect page.is_solid(x - rim, y - rim, 2 * rim + 1)
      }
    }
  }
}

test "thin strokes are untouched, even where they cross" (rim: SmallRim, thin: SmallThin) {
  mesh = grid_of(80, 40, (x, y) => x % 29 < thin or y % 19 < thin)
  slanted = grid_of(80, 40, (x, y) => (x + y) % 30 < 2 * thin)
  for page in [mesh, slanted] {
    expect filtered(page, rim, thin, :blank) == (page, Tally { black: page.black_count() })
  }
}

test "the largest settings leave a page alone" {
  page = grid_of(9, 9, (_, _) => true)
  largest = (1 << 31) - 1
  expect filtered(page, largest, largest, :blank) == (page, Tally { black: 81 })
}

test "a row comes out as soon as the rows that decide it are in" {
  var filter = Filter(64, 100, Style { shape: Shape { rim: 4, thin: 24 }, pattern: :half })
  var rows_out = 0
  for rows_in in 1..=100 {
    filter.push([u8(0xff); 8], _ => { rows_out += 1 })
    expect rows_out == if rows_in == 100 { 100 } else { max(rows_in - 20, 0) }
  }
}
