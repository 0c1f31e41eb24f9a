// What the user has marked to stay solid, and on which of a job's pages.

import ./mask { Area }
import ./page { Style }
import ./pattern { Pattern }
import ./pbm { Header }
import ./rules { is_marked }
import ./units { Dots }

pub type Count = Int where 1 <= it < 1 << 31

// If there's no `last`, it goes on to the job's end.
pub data PageRange { first: Count, last: Count? = none, step: Count = 1 }

fn PageRange.has(self, number: Int) -> Bool {
  // Its pages are the first, and those that are a whole number of steps later, up to any last.
  claim result
    == ((@last is not some(last) or number <= last)
      and any steps: Int { steps >= 0 and number == @first + steps * @step })

  @first <= number <= (@last else number) and (number - @first) % @step == 0
}

pub data Mark {
  option: Text,  // How the user gave it, such as "--keep-pages 3-".
  pages: List<PageRange>,
  area: Area,
  keeps_blank: Bool,  // Whether its pages are written even if they're blank.
}

fn Mark.names_page(self, number: Int) -> Bool { @pages.any(range => range.has(number)) }

// Whether it covers any dot of this page, black or white.
pub fn Mark.is_on(self, number: Int, header: Header) -> Bool {
  claim result
    == (@names_page(number) and any y in 0..header.height {
      any x in 0..header.width { is_marked([@area], x, y) }
    })

  spec (x, y) = (@area.left, @area.top)
  prove is_marked([@area], x, y) == (x < @area.right and y < @area.bottom)
  @names_page(number)
    and @area.left < min(@area.right, header.width)
    and @area.top < min(@area.bottom, header.height)
}

// What to do to a whole job.
pub data JobStyle { rim: Dots, pattern: Pattern, marks: List<Mark> = [], skips_blank: Bool = false }

pub fn JobStyle.has_marks(self) -> Bool { not @marks.is_empty() }

// Whether this page is left out if it turns out to be blank.
pub fn JobStyle.may_leave_out(self, number: Int) -> Bool {
  claim result
    == (@skips_blank and every mark in @marks {
      if mark.keeps_blank {
        every range in mark.pages { not range.has(number) }
      }
    })

  @skips_blank and not @marks.any(mark => mark.keeps_blank and mark.names_page(number))
}

pub fn JobStyle.for_page(self, number: Int) -> Style {
  claim (result.rim, result.pattern) == (@rim, @pattern)

  // The page gets the area of each mark that names it, and no other.
  claim every mark in @marks {
    if mark.names_page(number) { result.areas.has(mark.area) }
  }

  claim every area in result.areas {
    any mark in @marks { mark.names_page(number) and mark.area == area }
  }

  var areas = List<Area>()
  for mark in @marks {
    if mark.names_page(number) { areas.push(mark.area) }
  }

  Style { rim: @rim, pattern: @pattern, areas }
}
