import ./plain { grid_of }

test "an area may begin and end at any dot, on the row or off it" {
  for left in 0..40 {
    for right in left + 1..=40 {
      var mask = Mask([Area { left, top: 0, right, bottom: 1 }], 4)
      mask.move_to(0)
      expect mask.row == grid_of(32, 1, (x, _) => left <= x < right).packed_row(0)
    }
  }
}

test "the row follows areas that overlap, however many rows are skipped" {
  areas: List<Area> = [
    Area { left: 2, top: 3, right: 6, bottom: 6 },
    Area { left: 0, top: 1, right: 4, bottom: 4 },
  ]
  rows: List<List<u8>> = [[], [0xf0], [0xf0], [0xfc], [0x3c], [0x3c], [], []]
  for step in 1..8 {
    var mask = Mask(areas, 1)
    for y in 0..8 by step {
      mask.move_to(y)
      expect mask.row == rows[y]
    }
  }
}
