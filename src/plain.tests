// Pages as plain grids of dots, and a slow model of the filter that shares no code with it.

import ./pattern { Pattern }

pub data Grid { width: Int, height: Int, dots: List<Bool> }

pub fn grid_of(width: Int, height: Int, is_black: fn(Int, Int) -> Bool) -> Grid {
  dots = List.filled_by(width * height, at => is_black(at % width, at / width))
  Grid { width, height, dots }
}

// Makes a page from lines in which # is a black dot.
pub fn picture(text: Str) -> Grid {
  lines = text.lines()
  grid_of(lines[0].size, lines.size, (x, y) => lines[y][x] == '#')
}

// The paper around the page is white.
pub fn Grid.is_black(self, x: Int, y: Int) -> Bool {
  0 <= x < @width and 0 <= y < @height and @dots[y * @width + x]
}

// Whether a dot is black, and has no white within the rim distance.
pub fn Grid.is_deep(self, x: Int, y: Int, rim: Int) -> Bool {
  for near_y in y - rim..=y + rim {
    for near_x in x - rim..=x + rim {
      if not @is_black(near_x, near_y) { return false }
    }
  }

  true
}

pub fn Grid.interior(self, rim: Int) -> Grid {
  grid_of(@width, @height, (x, y) => @is_deep(x, y, rim))
}

pub fn Grid.hollowed(self, rim: Int, pattern: Pattern) -> Grid {
  inside = @interior(rim)
  grid_of(@width, @height, (x, y) => {
    @is_black(x, y) and (not inside.is_black(x, y) or is_in_pattern(pattern, x, y))
  })
}

// A marked dot comes out as it went in, and any other as it would with no marks.
pub fn Grid.hollowed_around(
  self,
  rim: Int,
  pattern: Pattern,
  is_marked: fn(Int, Int) -> Bool,
) -> Grid {
  unmarked = @hollowed(rim, pattern)
  grid_of(@width, @height, (x, y) => {
    if is_marked(x, y) { @is_black(x, y) } else { unmarked.is_black(x, y) }
  })
}

fn is_in_pattern(pattern: Pattern, x: Int, y: Int) -> Bool {
  match pattern {
    :half => (x + y) % 2 == 0
    :quarter => (x + 2 * y) % 4 == 0
    :eighth => y % 2 == 0 and (x + y) % 4 == 0
    :blank => false
  }
}

pub fn Grid.black_count(self) -> Int { @dots.count(is_black => is_black) }

pub fn Grid.packed_row(self, y: Int) -> List<u8> {
  var bytes = List.filled((@width + 7) / 8, u8(0))
  for x in 0..@width {
    if @is_black(x, y) { bytes[x / 8] |= u8(0x80) >> (x % 8) }
  }

  bytes
}

pub fn Grid.pbm(self) -> List<u8> {
  var bytes = copy "P4\n{@width} {@height}\n".bytes
  for y in 0..@height { bytes.append(@packed_row(y)) }
  bytes
}

// Random dots would almost never make a heavy area, so generated pages are drawn instead: black
// patches, and then smaller white ones, which stand for lettering.
pub data Sketch { width: Width, height: Height, black: Patches, white: Patches }
pub data Patch { left: u8, top: u8, width: u8, height: u8 }
pub type Width = Int where 1 <= it <= 140
pub type Height = Int where 1 <= it <= 30
pub type Patches = List<Patch> where it.size <= 5

// With no black patches, the page starts all black.
pub fn Sketch.draw(self) -> Grid {
  grid_of(@width, @height, (x, y) => {
    is_inked = @black.is_empty() or @black.any(patch => @covers(patch, 100, x, y))
    is_inked and not @white.any(patch => @covers(patch, 4, x, y))
  })
}

fn Sketch.covers(self, patch: Patch, max_side: Int, x: Int, y: Int) -> Bool {
  across = x - Int(patch.left) % @width
  down = y - Int(patch.top) % @height
  0 <= across <= Int(patch.width) % max_side and 0 <= down <= Int(patch.height) % max_side
}

pub type SmallRim = Int where 1 <= it <= 6
