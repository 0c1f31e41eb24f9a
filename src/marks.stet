// What the user has marked to stay solid, and on which of a job's pages.

import ./mask { Area }
import ./page { Style }
import ./pattern { Pattern }
import ./units { Dots }

pub type Count = Int where 1 <= it < 1 << 31

// If there's no `last`, it goes on to the job's end.
pub data PageRange { first: Count, last: Count? = none, step: Count = 1 }

fn PageRange.has(self, number: Int) -> Bool {
  @first <= number <= (@last else number) and (number - @first) % @step == 0
}

pub data Mark { pages: List<PageRange>, area: Area }

fn Mark.names_page(self, number: Int) -> Bool { @pages.any(range => range.has(number)) }

// What to do to a whole job.
pub data JobStyle { rim: Dots, pattern: Pattern, marks: List<Mark> = [] }

pub fn JobStyle.has_marks(self) -> Bool { not @marks.is_empty() }

pub fn JobStyle.for_page(self, number: Int) -> Style {
  var areas = List<Area>()
  for mark in @marks {
    if mark.names_page(number) { areas.push(mark.area) }
  }

  Style { rim: @rim, pattern: @pattern, areas }
}
