# Notes

## Open questions
None.

## Rules that must always hold
1. Every row of measurements adds up exactly to the overall length on that side, as printed.
2. The scale is the largest standard one at which my plan and its dimensions fit on my paper.
3. A door or a window that runs past the end of its wall is refused by name, and nothing is drawn.
4. Every room is drawn at the size I gave, true to the stated scale, and no two rooms overlap.
5. No measurement is left out for lack of space, or printed on top of another.
6. The walls close around every room, except where I asked for an opening or for no wall.
7. No door is ever drawn swinging through a wall.
8. Every inside opening's figure for its place is the true distance to a real corner.
9. No label inside the house is under 1.5 mm without a warning that names its room or opening.
10. The old walls, less what's removed, plus what's built, are exactly the new walls, with nothing
    counted twice.
11. Every opening that changes is listed, and no other.
12. Every item of the list has the same number on the sheet, or a warning.
13. A rounded figure is a multiple of my step, and less than one step from the true length.
14. With `--round`, walls and openings are still drawn at their exact sizes, true to the stated scale.
15. No place's figure stands, without a pointer, across another place's line from its own.
16. A door whose gap and swing I left alone, and gave no `hinge`, isn't listed unless a wall is in its
    way.

## Other rules
- Rooms are given by their inside sizes, from wall face to wall face.
- The two lists of scales in README.md are complete, without 1:25 or 1:250.
- Where no thickness is listed, the plan's thinnest wall is the least.
- A length is never rounded as it's read. One that's finer than 1 mm or 1/16" is refused, even as the
  step of `--round`, and so are mixed units.
- A line of the plan ends at any of Unicode's line breaks, such as a lone carriage return.
- Something `centered` with an odd step left over sits half a step toward the north or west.
- A room has to share some of the wall that it's placed against, so a plan is one building.
- Rooms that overlap, or face each other with too little space for their wall, are refused. So are
  two whose corners are closer than the plan's thinnest wall, unless a third room is open to both.
- Where rooms end up further apart than the usual inside wall, the wall thickens to fill the space,
  up to their two outside walls together. Any more, and the space between counts as outdoors.
- A `wall` line for a wall that isn't there, or that comes out at another thickness, is refused.
- An opening may reach right to its room's inside corner. Its wall also ends where another wall meets
  the far side, or where open air comes between it and the room behind. Openings may touch but not
  overlap.
- A door sweeps a quarter circle from its hinge, with its width as the radius. That may touch a wall,
  but a door that would enter one, indoors or out, is refused by name. A window or another doorway
  counts as wall. Two swings may cross, and a door may lead into a narrow gap outdoors if it can swing.
- An opening has to stay as far from a room beside it, such as a closet in a thick wall, as the plan's
  thinnest wall is thick. It may reach the very end of a wall that stops in an open room.
- Only the first mistake is reported. Rooms' names ignore case and must differ, but openings' needn't.
- The wall row marks the corners and wall faces that are in front on that side. The opening row marks
  every outside opening that faces that way, even behind a wing. If that splits an opening's figure,
  its width is also written beside it. A side with no openings still has the row.
- A step of up to 25 mm or 1" in the outline, as it's seen from a side, isn't a corner in that side's
  wall row. Both faces of a partition behind such a straight front are marked. At a larger step, the
  face that's behind the other room's outside wall isn't. Where two rooms are open to each other, a jog
  in the inside face is still marked, however small.
- The rows' figures are 2.6 mm text at every scale. They never shrink, even if the plan is then refused.
- An opening between two rooms has a figure for its place: the distance from its edge to the nearer
  corner, along the wall's face in the room that it's listed in. Where the face runs straight on into
  an open room, so does the measurement. Other openings aren't corners. North or west wins a tie, and
  a distance of 0 gets no figure. It's drawn as a thin line with a tick at each end, and a cramped
  figure moves out on a pointer line.
- A doorway in the next wall doesn't make a room open to another, so a place still stops at that corner.
  Lines to the same corner are stacked, with the shortest nearest to the wall. Where they close up so
  far that a figure would be beyond the next line, it counts as cramped.
- Labels inside the house shrink to fit, and in a small room one may cross a door's swing. One that
  would be under 1.5 mm moves to clear floor within 20 mm, in any room, with a pointer line back.
  No pointer or dimension line inside the house runs through any text.
- A moved label is blue and 1.5 mm high, and the 20 mm is its pointer's length. Clear floor is all in
  one room, and outside the square that any door swings in. A room's label that finds some in its own
  room has no pointer.
- A label with nowhere to move to stays small, and the plan is still drawn, with exit code 0. Standard
  error gets one line for each such room or opening, with or without `--out`. A plan is refused if
  such a label would shrink to nothing.
- Places and moved labels never change the scale, the paper or the rows.
- A width goes inside its door's swing, or else in its opening's own room. If another label needs
  that place, it moves to the other side of the wall, then shrinks, and under 1.5 mm moves out on a
  pointer. At worst it goes in the opening, as does a place that has no space on its line.
- To fit, the plan, its swings and its rows must stay 10 mm from the paper's edges, and 2 mm above the
  14 mm title block. A line counts from the middle of its stroke, and a figure is 2.6 mm high.
  Landscape wins a tie. A plan that fits at no standard scale is refused.
- `--out` replaces its file only when there's a whole drawing or list, and never replaces either plan,
  even one that was piped in. So it also refuses an exact copy of one.
- A `fixed` line comes after its room, and has to be sound even in the old plan, where it doesn't count.
- A mistake in an old plan that was piped in is said to be in "standard input".
- Two gaps are only the same if they also go through the wall the same way, which matters if they're
  square. A rehung door is listed by its new name. One that only changes its `swing` keeps its old
  hinge too.
- Saving a list prints nothing. A list is never refused for the size of the house or of its labels.
- The old house's walls count toward the scale, but its doors' swings don't, as they aren't drawn.
- On the sheet, a blocked-up gap is new solid wall, and the wall that an opening is cut into goes.
  Widths and places don't move for the work, so a dashed outline passes behind any that's in its way.
- A room's label that's within 0.36 mm of dashed wall steps aside, anywhere in its own room, and may
  shrink to 1.5 mm to do so. A free place is clear of other text, of pointers, and of each place's line
  and the strip between that and its wall. It only crosses a door's swing if there's no other. An old
  doorway has no dashes, so a label may stand in it.
- A number is 2 mm high, or 1.5 mm where it's crowded. It stays inside the margins and off the rows, and
  only covers a wall or a swing as a last resort. It has a pointer if it could be taken for another
  item's. One that's left off gets a line on standard error, and the exit code is still 0.
- Rounded rows still add up (rule 1). Each tick's distance from the west or north end of its row goes to
  the nearest multiple, halves up, and a figure is the difference between two of those. So the same
  stretch reads the same in every row, but equal lengths in different places can read a step apart.
- It's the rounded figures that have to fit, so `--round` can change which are moved out, and the scale.
- The title block gives the step as the sheet would write it, so `5cm` is `50 mm`. It does so even if
  no figure changes.
- A bad step is refused with `--list` too. It's reported before any mistake in a plan, except that its
  units can only be checked once the new plan's lines have been read.
