test parse_range {
  "3"           => PageRange { first: 3, last: 3, step: 1 }
  "3-3"         => PageRange { first: 3, last: 3, step: 1 }
  "02-07/04"    => PageRange { first: 2, last: 7, step: 4 }
  "2147483647-" => PageRange { first: 2_147_483_647, last: none, step: 1 }
  "1-/3"        => PageRange { first: 1, last: none, step: 3 }
}

test "a wrong list of pages is refused, alone or before a rectangle" {
  wrong_forms = [
    "", ",", "1,", ",1", "1,,2", "-", "-3", "1-2-3", "1--2", "1-/", "1-/2/3", "5/2", "/2",
  ]
  wrong_numbers = ["0", "0-2", "1-0", "1-/0", "5-3", "1,5-3/2", "+1", "1 ", "1.0", "x", "1mm"]
  too_large = ["2147483648", "1-2147483648", "1-/2147483648", "18446744073709551617"]
  for texts in [wrong_forms[..], wrong_numbers[..], too_large[..]] {
    for text in texts {
      expect Pages.read(text) is none and Rectangle.read("{text}:0,0,1,1") is none
    }
  }
}

test "a wrong rectangle is refused" {
  text = each(
    "",
    "1:",
    "1,2,3",
    "1,2,3,4,",
    "1,2,3,4,5",
    "1,,3,4",
    "1:2:1,2,3,4",
    "1,2,3,4:1",
    "0,0,0,1",
    "0,0,1,0",
    "-1,0,1,1",
    "0,+1,1,1",
    "0, 0,1,1",
    "0,0,1,1.5",
    "0,0,1,1cm",
    "2147483648,0,1,1",
    "0,2147483648,1,1",
    "0,0,2147483648,1",
    "0,0,1,2147483648",
  )
  expect Rectangle.read(text) is none
}
