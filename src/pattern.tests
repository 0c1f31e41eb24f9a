import ./packing { count_black }

test "each pattern keeps the share of dots that its name says" {
  shares =
    Pattern.all.map(pattern => { count_black(List.filled_by(4, y => pattern.kept_in_row(y))) })

  expect shares == [32 / 2, 32 / 4, 32 / 8, 0]
}

test "lightening, worked by hand" {
  var row: List<u8> = [0b1111_1100, 0b1111]
  expect lighten(edit row, [0b0011_1111, 0], Pattern.half.kept_in_row(0)) == 2
  expect row == [0b1110_1000, 0b1111]
}
