import ./plain { Grid, Sketch, SmallRim, grid_of, picture }

fn found_interior(page: Grid, rim: Dots) -> Grid {
  // A row has to be as wide as a square, so the page gets more white on its right.
  paper = grid_of(max(page.width, 2 * rim + 1), page.height, (x, y) => page.is_black(x, y))
  var finder = Finder(rim, paper.width.ceil_div(8)), masks = List<List<u8>>()
  for y in 0..page.height + rim {
    has_interior = finder.push(paper.packed_row(y))
    expect has_interior == finder.interior().any(byte => byte != 0)
    if y >= rim { masks.push(copy finder.interior()) }
  }

  grid_of(page.width, page.height, (x, y) => (masks[y][x / 8] >> (7 - x % 8)) & 1 == 1)
}

test "only what's thicker than two rims has an interior, worked by hand" {
  page = picture("""
    #####......
    ###########
    ###########
    ###########
    #####......
    """)
  expect found_interior(page, 1) == picture("""
    ...........
    .###.......
    .#########.
    .###.......
    ...........
    """)
  expect found_interior(page, 2) == picture("""
    ...........
    ...........
    ..#........
    ...........
    ...........
    """)
}

test "the interior is the model's" (sketch: Sketch, rim: SmallRim) {
  page = sketch.draw()
  expect found_interior(page, rim) == page.interior(rim)
}

test "squares and rims that are wider than a word" {
  for rim in [32, 63, 64, 65] {
    page = grid_of(2 * rim + 20, 2 * rim + 6, (x, y) => x >= 13 and y >= 2 and (x, y) != (14, 3))
    found = found_interior(page, rim)
    expect found == page.interior(rim)
    expect found.dots.has(true)
  }
}

test "three rows share a square only where they all have a run as wide as one" {
  var finder = Finder(1, 1)
  expect finder.could_share_square([0b0111_1000], [0b0011_1100], [0b1011_1011])
  expect not finder.could_share_square([0b0111_1000], [0b0011_1100], [0b0001_1110])
}
