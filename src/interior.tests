import ./plain { Grid, Sketch, SmallRim, grid_of, picture }

fn found_interior(page: Grid, rim: Dots) -> Grid {
  words = page.width.ceil_div(64)
  var finder = Finder(rim, words), masks = List<List<u64>>()
  for y in 0..page.height + rim {
    var row = List.filled(words, u64(0)), mask = List.filled(words, u64.max_value())
    for x in 0..page.width {
      if page.is_black(x, y) { row[x / 64] |= u64(1) << (63 - x % 64) }
    }

    if not finder.push(row, edit mask) { mask.fill(0) }
    if y >= rim { masks.push(mask) }
  }

  grid_of(page.width, page.height, (x, y) => (masks[y][x / 64] >> (63 - x % 64)) & 1 == 1)
}

test "only what's thicker than two rims has an interior, worked by hand" {
  page = picture("""
    #####......
    ###########
    ###########
    ###########
    #####......
    """)
  expect found_interior(page, 1) == picture("""
    ...........
    .###.......
    .#########.
    .###.......
    ...........
    """)
  expect found_interior(page, 2) == picture("""
    ...........
    ...........
    ..#........
    ...........
    ...........
    """)
}

test "the interior is the model's" (sketch: Sketch, rim: SmallRim) {
  page = sketch.draw()
  expect found_interior(page, rim) == page.interior(rim)
}

test "squares and rims that are wider than a word" {
  for rim in [32, 63, 64, 65] {
    page = grid_of(2 * rim + 20, 2 * rim + 6, (x, y) => x >= 13 and y >= 2 and (x, y) != (14, 3))
    found = found_interior(page, rim)
    expect found == page.interior(rim)
    expect found.dots.has(true)
  }
}
