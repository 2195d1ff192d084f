# Reviews

## 2027-01-07, at 75f544e

**No bug found.** There are five things below for the owner to decide.

### What I tried
- About 13,800 runs on random houses and remodels, in both units, on five papers, with and without
  `--round`. I read each SVG back for rows that add up, multiples of the step, text on text, lines
  through text, margins, and small text with no warning. All held, and nothing panicked. I also
  looked at several sheets in a browser.
- Names and titles with markup, quotes, `#`, other scripts and invisible characters. Odd ways to write
  a length, and each limit of `--round`. Rooms from 1 mm to 10 km.
- `--out` onto either plan, by name, by a link and through a pipe. A full disk, a plan cut short, one
  in UTF-16, a folder as the plan, and the program's own SVG as the plan.
- Blocks of 100, 400 and 2,500 rooms, remodeled so that every wall moves. The largest has 24,000 items,
  and takes 3.5 s to list and 19 s to draw.

### For the owner to decide
Each of these is allowed by README.md or NOTES.md, and none gives a warning. The metric plans begin
with `walls outside 300mm inside 100mm`.

1. **A room's label can hide nearly all of a wall that's to be removed.** The old plan is

       room Living 9m x 7m
       room Bath 1.7m x 1.5m east of Living
       room WC 1.7m x 1.5m south of Bath

   and the new one has `room "Shower room" 1.7m x 3.1m east of Living` for the last two. On A4, the
   label blanks out 13 to 15 mm of the wall's 17 mm of dashes. Its number lands in Living, beside a
   wall that stays, with a pointer across that wall. So a builder could take the wrong wall for item 1.
   Knocking two rooms of equal size together always puts the label on the old wall. Should it move?

2. **A door that nobody touched can be listed as `Rehang`.** Add `door Back 800mm north of Kitchen 2m
   from west` to both of the README's kitchen plans. The list gains `3. Rehang door "Back": 800 wide`,
   since the kitchen grew and the other corner is now the nearer. She'd be quoted for work that she
   didn't ask for. Should a door that stays, and has no `hinge` in the new plan, keep its old one?

3. **In an open plan, a door's "nearer corner" isn't the one that its place is measured to.**

       room Kitchen 3m x 4m
       room Dining 3m x 4m east of Kitchen
       wall between Kitchen and Dining none
       room Hall 6m x 1.2m south of Kitchen
       door Hall 800mm south of Dining 400mm from west

   The place reads 1800 to the east corner, but the door hangs at its west edge, 3400 from a real
   corner. Should the hinge go by real corners too?

4. **With `--round`, an outside door's true width is usually nowhere on the sheet.** With

       room A 3m x 4m
       door Front 838mm north of A 520mm from west
       door Back 838mm south of A 560mm from west

   and `--round 100mm`, Front reads 900 and Back reads 800, and 838 doesn't appear. An inside door
   keeps its exact width. Should an outside one have it written beside it when its figure is rounded?

5. **Two easy slips in a plan are read as something else.** In feet and inches, `door 2' 6" north of A
   centered`, with its name forgotten, draws a 6" door called `2'`. And `title Unit #4 kitchen` is
   printed as `Unit`. Should a name that's a length be refused, and a `#` before a digit be kept?

## 2027-01-07, at 6a844c3

**Three bugs found,** all in what the sheet shows a builder. Each has exit code 0 and no warning. In
none is the house drawn wrongly, or a row's sum or the list of work wrong.

### What I tried
I looked where the review above didn't.

- About 3,000 random metric houses and 2,300 remodels of them, each compared with itself. Turned,
  mirrored, or with its rooms listed in another order, a plan was accepted or refused alike, and a
  turned one had the same rows. A house against itself listed no work. Swapping the old plan and the
  new swapped `Remove wall` with `Build wall`, and `Block up` with `Cut in`. Every item had one number
  or one warning, no readable label was on a wall, and nothing panicked.
- Sheets at 1:200, enlarged in a browser: thin walls, and narrow halls with many doors.
- Walls with their own thicknesses, rooms that almost line up, a courtyard, and right-to-left names.
- `--out` in each spelling, through a hard link and a dangling link, and onto a plan with a BOM and
  CRLF. Remodels of 50 to 600 rooms of uneven sizes, each listed in under half a second.

Unless it says otherwise, a plan below begins with `walls outside 300mm inside 100mm`, and is on A4.

### Bugs
1. **A door's place is printed on another door's dimension line.**

       room Hall 24m x 900mm
       room Rooms 24m x 4m north of Hall
       door A 800mm north of Hall 500mm from west swing out
       door B 800mm north of Hall 3.5m from west swing out
       door C 800mm north of Hall 6.5m from west swing out
       door D 800mm north of Hall 7.7m from west swing out

   *Right:* C's `6500` is by C's own line, or on a pointer from it, as README.md says under "Places".

   *Seen:* at 1:200, `6500` is in black, with no pointer, right against the line that runs to D. That
   line lies between it and C's. D's own `7700` is moved into the next room, on a pointer. So D's line
   has two figures, of which the plainer is 1200 short, and C's has none. With D at 10.5 m, `6500` and
   `10500` stand side by side on D's line.

2. **At 1:200, a new partition looks just like one that stays.** The old plan is

       walls outside 300mm inside 75mm
       room Living 8m x 7m
       room Bed 8m x 6m south of Living
       room Garage 6m x 13075mm east of Living

   and the new one has these in place of Bed:

       room Bed 4m x 6m south of Living
       room Study 3925mm x 6m east of Bed

   *Right:* with `--existing`, the wall between Bed and Study is hatched and the others are gray, as
   README.md and the sheet's key say. The remodel's ticket asked that they be distinct in black and white.

   *Seen:* at 300 dpi, all three partitions are solid black lines, with 0.025 mm of gray or hatching
   left showing. Only the circled number tells the new one. With 100 mm partitions, 0.15 mm shows. This
   house is only 14.7 by 13.7 m, on the default paper.

3. **The wall row loses a partition where the outside wall changes thickness.**

       room Old 3m x 4m
       room New 3m x 4150mm east of Old flush south
       wall north of Old 450mm

   *Right:* the north wall row reads `300 3000 100 3000 300`, as the south one does. The north front is
   one straight line, and neither room is behind the other. NOTES.md says that the row marks the wall
   faces that are in front.

   *Seen:* it reads `300 3100 3000 300`, over a room that's labeled 3000 wide. With a room like New on
   each side of Old, it reads `300 3000 3200 3000 300`, and has neither partition. The random tests
   won't show it, since src/model.tests leaves out the same faces.

### For the owner to decide
None of these gives a warning either.

1. **An extension is quoted for shaving the old outside wall.** Take `room Kitchen 3m x 4m`, and add
   `room Utility 2m x 4m east of Kitchen` in the new plan. Item 1 is `Remove wall: 4000 long, 200
   thick`, since the wall is now an inside one. She needed `wall between Kitchen and Utility 300mm`,
   which README.md's remodel doesn't mention. Should thinning a wall get a warning?

2. **A door between two rooms can be drawn opening onto solid wall.**

       room Kitchen 3m x 4m
       room Dining 3m x 4m east of Kitchen
       room Garden 6.1m x 3m north of Kitchen
       wall between Kitchen and Garden 650mm
       door Garden 800mm north of Dining centered

   Dining has no `wall between` line of its own, so it gets two walls with 50 mm of outdoors between
   them. The door goes through just the first, as an outside door. NOTES.md allows a door into a narrow
   gap. Should one that nobody could walk through be refused?

3. **A 2 mm difference makes a partition read as an outside wall.** With `room A 3m x 4m` and `room B
   3m x 4002mm east of A`, as a laser might give them, the south wall row reads `300 2800 300 3000 300`.
   That marks a step in the outside wall that's 0.04 mm on paper, so A seems 2800 wide and the partition
   300 thick. It's the same with `--round 10mm`. Should so small a step hide the partition's face?

4. **`--out` replaces a plan that was changed on its way in.** `sed 's/3m x/3.2m x/' a.plan | floorplan
   - --out a.plan` leaves an SVG where the plan was. Should it spare any file that reads as a plan?

5. **Two small things can spoil a figure.** Where a label goes on one line, a right-to-left name turns
   its size around. With 6" and 4-1/2" walls, `room Living 70' x 12'` and `room "ממר" 20'6" x 1'6-1/2"
   south of Living flush east`, the size shows as `1/2 6-'1 × "6-'20`. And when a door swings outdoors,
   the extension line of a window behind it, in a courtyard, can run through the door's width.
