// The pages that several files of tests give the command.

import ./plain { Grid, grid_of }

pub fn solid(width: Int, height: Int) -> Grid { grid_of(width, height, (_, _) => true) }

// It has heavy stripes, which a slanted white line crosses.
pub fn tall_page(height: Int) -> Grid { grid_of(19, height, (x, y) => y % 37 < 29 and x != y % 50) }

pub fn job_of(pages: [Grid]) -> List<u8> { pages.flat_map(page => page.pbm()) }

// Each byte of `rows` is a row of a page that's 8 dots wide.
pub fn narrow_page(rows: Str) -> Text { "P4\n8 {rows.size}\n{rows}" }

// A page that's black, but for its first column.
pub fn block(height: Int) -> Text { narrow_page("\u{7f}".repeat(height)) }
