# Notes

## Open questions
- The spec doesn't say how a room is measured. Sizes are taken as inside sizes, from wall face to
  wall face, since that's what a tape gives.
- It doesn't say which scales are standard. Metric plans use ISO 5455, and plans in feet and inches
  use the American architectural scales.
- It doesn't say which side measures a door between two rooms. No side does: its width is written
  beside it.

## Rules that must always hold
1. Every row of measurements adds up exactly to the overall length on that side, as printed.
2. The scale is the largest standard one at which my plan and its dimensions fit on my paper.
3. A door or a window that runs past the end of its wall is refused by name, and nothing is drawn.
4. Every room is drawn at the size I gave, true to the stated scale, and no two rooms overlap.
5. No measurement is left out for lack of space, or printed on top of another.
6. The walls close around every room, except where I asked for an opening or for no wall.
