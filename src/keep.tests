import ./style { JobStyle }

test parse_range {
  "3"           => PageRange { first: 3, last: 3, step: 1 }
  "3-3"         => PageRange { first: 3, last: 3, step: 1 }
  "02-07/04"    => PageRange { first: 2, last: 7, step: 4 }
  "2147483647-" => PageRange { first: 2_147_483_647, last: none, step: 1 }
  "1-/3"        => PageRange { first: 1, last: none, step: 3 }
}

test "a wrong list of pages is refused, alone or before a rectangle" {
  wrong_forms = [
    "", ",", "1,", ",1", "1,,2", "-", "-3", "1-2-3", "1--2", "1-/", "1-/2/3", "5/2", "/2",
  ]
  wrong_numbers = ["0", "0-2", "1-0", "1-/0", "5-3", "1,5-3/2", "+1", "1 ", "1.0", "x", "1mm"]
  too_large = ["2147483648", "1-2147483648", "1-/2147483648", "18446744073709551617"]
  for texts in [wrong_forms[..], wrong_numbers[..], too_large[..]] {
    for text in texts {
      expect Pages.read(text) is none and Rectangle.read("{text}:0,0,1,1") is none
    }
  }
}

test "a wrong rectangle is refused" {
  text = each(
    "",
    "1:",
    "1,2,3",
    "1,2,3,4,",
    "1,2,3,4,5",
    "1,,3,4",
    "1:2:1,2,3,4",
    "1,2,3,4:1",
    "0,0,0,1",
    "0,0,1,0",
    "-1,0,1,1",
    "0,+1,1,1",
    "0, 0,1,1",
    "0,0,1,1.5",
    "0,0,1,1cm",
    "0,0,1,1MM",
    "0,0,1,1mmmm",
    "0,0,1,mm",
    "0mm,0,1,1mm",
    "0,0,1,0mm",
    "2147483648,0,1,1",
    "0,2147483648,1,1",
    "0,0,2147483648,1",
    "0,0,1,2147483648",
  )
  expect Rectangle.read(text) is none
}

test dots_touched {
  119, 78, 600                          => (2811, 4654)
  127, 127, 600                         => (3000, 6000)  // Both ends fall between two dots.
  0, 1, 1                               => (0, 1)
  25, 1, 1                              => (0, 2)
  2_147_483_647, 2_147_483_647, 100_000 => (8_454_660_027_559, 16_909_320_055_119)
}

test "a blank page is kept by --keep-pages, and not by a rectangle with the same area" {
  rectangle = Rectangle.read("0,0,2097926333,2097926333mm") else panic("it's well formed")
  pages = Pages.read("2-/2") else panic("it's well formed")
  keeps: List<Keep> = [:keep(rectangle), :keep_pages(pages)]
  given = keeps.filter_map(keep => keep.to_mark(26))
  expect given[0].area == given[1].area

  style = JobStyle { rim: 1, pattern: :blank, marks: given, skips_blank: true }
  expect [1, 2, 3, 4].filter(number => style.may_leave_out(number)) == [1, 3]
  expect not JobStyle { ..style, skips_blank: false }.may_leave_out(1)
}
