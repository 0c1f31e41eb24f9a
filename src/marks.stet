// What the user has marked to stay solid, and on which of a job's pages.

import ./mask { Area }
import ./pbm { Header }
import ./rules { is_marked }

pub type Count = Int where 1 <= it < 1 << 31

// If there's no `last`, it goes on to the job's end.
pub data PageRange { first: Count, last: Count? = none, step: Count = 1 }

pub fn PageRange.has(self, number: Int) -> Bool {
  // Its pages are the first, and those that are a whole number of steps later, up to any last.
  claim result
    == ((@last is not some(last) or number <= last)
      and any steps: Int { steps >= 0 and number == @first + steps * @step })

  @first <= number <= (@last else number) and (number - @first) % @step == 0
}

pub data Mark {
  option: Text,  // How the user gave it, such as "--keep-pages 3-".
  pages: List<PageRange>,
  area: Area,
  keeps_blank: Bool,  // Whether its pages are written even if they're blank.
}

pub fn Mark.names_page(self, number: Int) -> Bool { @pages.any(range => range.has(number)) }

// Whether it covers any dot of this page, black or white.
pub fn Mark.is_on(self, number: Int, header: Header) -> Bool {
  claim result
    == (@names_page(number) and any y in 0..header.height {
      any x in 0..header.width { is_marked([@area], x, y) }
    })

  spec (x, y) = (@area.left, @area.top)
  prove is_marked([@area], x, y) == (x < @area.right and y < @area.bottom)
  @names_page(number)
    and @area.left < min(@area.right, header.width)
    and @area.top < min(@area.bottom, header.height)
}
