# Notes

## Open questions
None.

## Rules that must always hold
The comments in `draw`, in src/drawing.stet, cite these by number.

1. Every row of measurements adds up exactly to the overall length on that side, as printed. A rounded
   figure is a multiple of my step, and less than one step from the true length.
2. The scale is the largest standard one at which my plan and its dimensions fit on my paper.
3. A door or a window that runs past the end of its wall is refused by name, and nothing is drawn.
4. Every room, wall and opening is drawn at its exact size, true to the stated scale, with or without
   `--round`. No two rooms overlap.
5. No measurement is left out for lack of space, or printed on top of another. No pointer or dimension
   line inside the house runs through any text.
6. The walls close around every room, except where I asked for an opening or for no wall.
7. No door is ever drawn swinging through a wall.
8. Every inside opening's figure for its place is the true distance to a real corner. It never stands,
   without a pointer, across another place's line from its own.
9. No label inside the house is under 1.5 mm without a warning that names its room or opening.
10. The old walls, less what's removed, plus what's built, are exactly the new walls, with nothing
    counted twice.
11. Every opening that changes is listed, and no other. A door whose gap and swing I left alone, and
    gave no `hinge`, isn't listed unless a wall is in its way.
12. Every item of the list has the same number on the sheet, or a warning.

## Other rules
These are the ones that neither SPEC.md nor README.md gives.

### Reading a plan
- A length is never rounded as it's read. One that's finer than 1 mm or 1/16" is refused, even as the
  step of `--round`.
- A line of the plan ends at any of Unicode's line breaks, such as a lone carriage return.
- Rooms' names ignore case and must differ, but openings' needn't.
- Only the first mistake is reported. A bad step comes before any mistake in a plan, except that its
  units can only be checked once the new plan's lines have been read. It's refused with `--list` too.

### Rooms, walls and openings
- Something that can't be exactly `centered` sits 0.5 mm or 1/32" toward the north or west.
- A room has to share some of the wall that it's placed against, so a plan is one building.
- Where rooms end up further apart than the usual inside wall, the wall thickens to fill the space,
  up to their two outside walls together. Any more, and the space between counts as outdoors.
- Where no thickness is listed, as between two rooms' corners, or between an opening and a closet in
  a thick wall, the plan's thinnest wall is the least. A plan with less is refused.
- A `wall` line for a wall that isn't there, or that comes out at another thickness, is refused.
- An opening may reach right to its room's inside corner, or to the very end of a wall that stops in
  an open room. Its wall also ends where another wall meets the far side, or where open air comes
  between it and the room behind. Two openings may touch.
- A door sweeps a quarter circle from its hinge, with its width as the radius. That may touch a wall,
  indoors or out, but not enter it. Two swings may cross, and a door may lead into a narrow gap
  outdoors if it can swing.

### The rows and the scale
- The opening row marks every outside opening that faces that way, even behind a wing. If that splits
  an opening's figure, its width is also written beside it. A side with no openings still has the row.
- The wall row marks the corners and wall faces that are in front on that side. A jog of up to 25 mm
  or 1" in the outline, as it's seen from there, isn't a corner, and both faces of a partition behind
  such a straight front are marked. At a larger jog, the face that's behind the other room's outside
  wall isn't. Where two rooms are open to each other, a jog in the inside face is marked, however small.
- The rows' figures are 2.6 mm high at every scale. They never shrink, even if the plan is then refused.
- With `--round`, each tick's distance from the west or north end of its row goes to the nearest
  multiple, halves up, and a figure is the difference between two of those. So the same stretch reads
  the same in every row.
- The title block gives the step as the sheet would write it, so `5cm` is `50 mm`. It does so even if
  no figure changes.
- To fit, the house, its swings and its rows must stay 10 mm from the paper's edges, and 2 mm above the
  14 mm title block. A line counts from the middle of its stroke. Landscape wins a tie. A plan that
  fits at no standard scale is refused.
- Nothing else counts toward the scale but an old house's walls. Its doors' swings aren't drawn, so
  they don't. It's the rounded figures that have to fit, so `--round` can change which are moved out,
  and the scale.

### Text inside the house
- An opening's place is measured from its edge, along the wall's face in the room that it's listed in.
  Where the face runs straight on into an open room, so does the measurement. Other openings aren't
  corners, and a doorway in the next wall doesn't make a room open to another.
- A place's line has a tick at each end. Lines to the same corner are stacked, with the shortest
  nearest to the wall, and close up in a shallow room.
- A width goes inside its door's swing, or else in its opening's own room. If another label needs
  that place, it moves to the other side of the wall, then shrinks, and under 1.5 mm moves out on a
  pointer. At worst it goes in the opening.
- Labels shrink to fit. A room's label only crosses a door's swing if it has no legible place off it.
- A moved label is blue and 1.5 mm high, and its pointer is 20 mm at most. Clear floor is all in one
  room, which may be any, and is outside the square that any door swings in. A room's label that finds
  some in its own room has no pointer.
- A warning, for small text or a number that's left off, is one line on standard error, with or without
  `--out`. The plan is still drawn, and the exit code is 0.

### Remodels
- A `fixed` line has to be sound even in the old plan, where it doesn't count.
- A mistake in an old plan that was piped in is said to be in "standard input".
- Two gaps are only the same if they also go through the wall the same way, which matters if they're
  square. A rehung door is listed by its new name. One that only changes its `swing` keeps its old
  hinge too.
- On the sheet, a blocked-up gap is new solid wall, and the wall that an opening is cut into goes.
  A dashed outline passes behind any width or place that's in its way.
- A room's label counts as on dashed wall if it's within 0.36 mm. A free place for it is clear of other
  text, of pointers, and of each place's line and the strip between that and its wall. An old doorway
  has no dashes, so a label may stand in it.
- A number is 2 mm high, or 1.5 mm where it's crowded. It stays inside the margins and off the rows, and
  only covers a wall or a swing as a last resort. It has a pointer if it could be taken for another
  item's.
- A list is never refused for the size of the house or of its labels.

### Saving
- `--out` replaces its file only when there's a whole drawing or list, and never replaces either plan,
  even one that was piped in. So it also refuses an exact copy of one.
- Saving a list prints nothing.
