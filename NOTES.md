# Notes

## Open questions
- **Which file format?** The spec says "packed rows". This reads and writes binary PBM (P4), with any
  number of pages in a stream. Plain-text PBM (P1) isn't packed, and is refused.
- **How is the rim distance measured?** A diagonal step counts as one dot. That keeps every dot that
  a ruler would keep, and makes the rim up to 1.4 times as thick along a slanted edge.
- **Is the page's edge white?** Yes, as the paper around it is. A banner that runs off the page keeps
  its rim there.
- **What is "too thin to hollow"?** Any stroke up to two rims thick, so the rim is also what protects
  small print. Where thin strokes merge into a thicker spot, as at the point of a bold W, that spot
  can lose a few dots. A separate threshold for thickness was tried, and left headings blotchy.

## Rules that must always hold
1. A white dot never turns black.
2. A black dot within the rim distance of white is always kept.
3. Strokes too thin to hollow remain untouched.
4. The inside of a heavy area is replaced by the lighter pattern.
5. The reported saving is the exact number of dots removed.
6. A job of any length goes through in the memory of a few rows.
7. A damaged or incomplete job is never passed off as finished.
