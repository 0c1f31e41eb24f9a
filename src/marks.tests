fn pages_of(range: PageRange) -> List<Int> {
  List.filled_by(10, at => at + 1).filter(number => range.has(number))
}

test pages_of {
  PageRange { first: 3, last: 3 }          => [3]
  PageRange { first: 2, last: 4 }          => [2, 3, 4]
  PageRange { first: 8 }                   => [8, 9, 10]
  PageRange { first: 1, step: 3 }          => [1, 4, 7, 10]
  PageRange { first: 2, last: 7, step: 4 } => [2, 6]
  PageRange { first: 5, step: 2 }          => [5, 7, 9]
}

test "an open range goes on past the largest number that can be typed" {
  expect PageRange { first: 2, step: 2 }.has(1 << 40)
}
