// What a job counts for its report. A Tally is of dots, and Totals are of whole pages.

// How many black dots came in, how many of those were removed, and how many more would have been if
// they weren't marked.
pub data Tally { black: Int = 0, removed: Int = 0, spared: Int = 0 }

pub fn Tally.add(edit self, other: Tally) {
  claim @is_sum_of(old self, other)

  @black += other.black
  @removed += other.removed
  @spared += other.spared
}

pub spec fn Tally.is_sum_of(self, a: Tally, b: Tally) -> Bool {
  @black == a.black + b.black
    and @removed == a.removed + b.removed
    and @spared == a.spared + b.spared
}

pub spec fn Tally.is_total_of(self, tallies: [Tally]) -> Bool {
  @black == tallies.sum(tally => tally.black)
    and @removed == tallies.sum(tally => tally.removed)
    and @spared == tallies.sum(tally => tally.spared)
}

pub data Totals {
  pages: Int = 0,
  left_out: Int = 0,  // How many of those weren't written.
  tally: Tally = Tally {},
}

pub fn Totals.add(edit self, other: Totals) {
  claim @pages == old @pages + other.pages and @left_out == old @left_out + other.left_out
  claim @tally.is_sum_of(old @tally, other.tally)

  @pages += other.pages
  @left_out += other.left_out
  @tally.add(other.tally)
}
