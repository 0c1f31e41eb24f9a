import ./plain { Grid, Sketch, SmallRim, SmallThin, grid_of, picture }

fn found_interior(page: Grid, shape: Shape) -> Grid {
  words = page.width.ceil_div(64)
  var finder = Finder(shape, words), masks = List<List<u64>>()
  for y in 0..page.height + shape.reach() {
    var row = List.filled(words, u64(0))
    for x in 0..page.width {
      if page.is_black(x, y) { row[x / 64] |= u64(1) << (63 - x % 64) }
    }

    finder.push(edit row)
    if y >= shape.reach() { masks.push(row) }
  }

  grid_of(page.width, page.height, (x, y) => (masks[y][x / 64] >> (63 - x % 64)) & 1 == 1)
}

test "only the heavy part has an interior, worked by hand" {
  page = picture("""
    #####......
    ###########
    ###########
    ###########
    #####......
    """)
  expect found_interior(page, Shape { rim: 1, thin: 3 }) == picture("""
    ...........
    .###.......
    .###.......
    .###.......
    ...........
    """)

  // Now the stroke on the right is thick enough too.
  expect found_interior(page, Shape { rim: 1, thin: 2 }) == picture("""
    ...........
    .###.......
    .#########.
    .###.......
    ...........
    """)
}

test "the interior is the model's" (sketch: Sketch, rim: SmallRim, thin: SmallThin) {
  page = sketch.draw()
  expect found_interior(page, Shape { rim, thin }) == page.interior(rim, thin)
}

test "squares and rims that are wider than a word" {
  page = grid_of(150, 136, (x, y) => x >= 13 and y >= 2 and (x, y) != (14, 3))
  for (rim, thin) in [(1, 128), (64, 1), (65, 131), (63, 127)] {
    found = found_interior(page, Shape { rim, thin })
    expect found == page.interior(rim, thin)
    expect found.dots.has(true)
  }
}
