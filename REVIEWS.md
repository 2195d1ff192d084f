# Reviews

## 2027-01-07, at 75f544e

**No bug found.** There are five things below for the owner to decide.

### What I tried
- About 13,800 runs on random houses and remodels, in both units, on five papers, with and without
  `--round`. I read each SVG back for rows that add up, multiples of the step, text on text, lines
  through text, margins, and small text with no warning. All held, and nothing panicked. I also
  looked at several sheets in a browser.
- Names and titles with markup, quotes, `#`, other scripts and invisible characters. Odd ways to write
  a length, and each limit of `--round`. Rooms from 1 mm to 10 km.
- `--out` onto either plan, by name, by a link and through a pipe. A full disk, a plan cut short, one
  in UTF-16, a folder as the plan, and the program's own SVG as the plan.
- Blocks of 100, 400 and 2,500 rooms, remodeled so that every wall moves. The largest has 24,000 items,
  and takes 3.5 s to list and 19 s to draw.

### For the owner to decide
Each of these is allowed by README.md or NOTES.md, and none gives a warning. The metric plans begin
with `walls outside 300mm inside 100mm`.

1. **A room's label can hide nearly all of a wall that's to be removed.** The old plan is

       room Living 9m x 7m
       room Bath 1.7m x 1.5m east of Living
       room WC 1.7m x 1.5m south of Bath

   and the new one has `room "Shower room" 1.7m x 3.1m east of Living` for the last two. On A4, the
   label blanks out 13 to 15 mm of the wall's 17 mm of dashes. Its number lands in Living, beside a
   wall that stays, with a pointer across that wall. So a builder could take the wrong wall for item 1.
   Knocking two rooms of equal size together always puts the label on the old wall. Should it move?

2. **A door that nobody touched can be listed as `Rehang`.** Add `door Back 800mm north of Kitchen 2m
   from west` to both of the README's kitchen plans. The list gains `3. Rehang door "Back": 800 wide`,
   since the kitchen grew and the other corner is now the nearer. She'd be quoted for work that she
   didn't ask for. Should a door that stays, and has no `hinge` in the new plan, keep its old one?

3. **In an open plan, a door's "nearer corner" isn't the one that its place is measured to.**

       room Kitchen 3m x 4m
       room Dining 3m x 4m east of Kitchen
       wall between Kitchen and Dining none
       room Hall 6m x 1.2m south of Kitchen
       door Hall 800mm south of Dining 400mm from west

   The place reads 1800 to the east corner, but the door hangs at its west edge, 3400 from a real
   corner. Should the hinge go by real corners too?

4. **With `--round`, an outside door's true width is usually nowhere on the sheet.** With

       room A 3m x 4m
       door Front 838mm north of A 520mm from west
       door Back 838mm south of A 560mm from west

   and `--round 100mm`, Front reads 900 and Back reads 800, and 838 doesn't appear. An inside door
   keeps its exact width. Should an outside one have it written beside it when its figure is rounded?

5. **Two easy slips in a plan are read as something else.** In feet and inches, `door 2' 6" north of A
   centered`, with its name forgotten, draws a 6" door called `2'`. And `title Unit #4 kitchen` is
   printed as `Unit`. Should a name that's a length be refused, and a `#` before a digit be kept?
