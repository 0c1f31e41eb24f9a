// What the options say to do, to a whole job and to each of its pages.

import ./marks { Mark }
import ./mask { Area }
import ./pattern { Pattern }
import ./units { Dots }

// What to do to one page. The dots in `areas` are marked, and stay as they are.
pub data Style { rim: Dots, pattern: Pattern, areas: List<Area> = [] }

// What to do to a whole job.
pub data JobStyle { rim: Dots, pattern: Pattern, marks: List<Mark> = [], skips_blank: Bool = false }

pub fn JobStyle.has_marks(self) -> Bool { not @marks.is_empty() }

// Whether this page is left out if it turns out to be blank.
pub fn JobStyle.may_leave_out(self, number: Int) -> Bool {
  claim result
    == (@skips_blank and every mark in @marks {
      if mark.keeps_blank {
        every range in mark.pages { not range.has(number) }
      }
    })

  @skips_blank and not @marks.any(mark => mark.keeps_blank and mark.names_page(number))
}

pub fn JobStyle.for_page(self, number: Int) -> Style {
  claim (result.rim, result.pattern) == (@rim, @pattern)

  // The page gets the area of each mark that names it, and no other.
  claim every mark in @marks {
    if mark.names_page(number) { result.areas.has(mark.area) }
  }

  claim every area in result.areas {
    any mark in @marks { mark.names_page(number) and mark.area == area }
  }

  var areas = List<Area>()
  for mark in @marks {
    if mark.names_page(number) { areas.push(mark.area) }
  }

  Style { rim: @rim, pattern: @pattern, areas }
}
