# floorplan

floorplan is for a homeowner who's getting quotes for work on a house, and needs a plan that a builder
can read. You measure your rooms and list them in a short text file, with their doors and windows. The
program draws them to scale on one sheet, with the measurements that a builder needs in order to quote.
If you give it the house as it is and as you want it, it also [draws and lists the
work](#showing-a-remodel).

## Drawing your first plan

This plan is in examples/starter.plan. It has two rooms, a door between them and a window:

    walls outside 300mm inside 100mm
    room Kitchen 3m x 4m
    room Dining 3.5m x 4m east of Kitchen
    door Dining 762mm east of Kitchen 200mm from south
    window Sink 1.2m north of Kitchen centered

Run these commands in this folder. The first builds the program as tmp/main, and the second draws the
plan.

    stet build
    tmp/main examples/starter.plan --out tmp/starter.svg

It answers `Drawn at 1:50 on A4 landscape.` That's the largest standard scale that fits the paper. Open
tmp/starter.svg in a web browser, and print it at 100%, so that the scale is true.

The sheet shows the walls, the window, the door's swing, and each room's name and size. Three rows of
measurements run along each side of the house. Along the top, they read like this, in millimeters:

| Row | Figures |
|-|-|
| The overall length | 7200 |
| The walls and rooms | 300, 3000, 100, 3500, 300 |
| The outside doors and windows | 1200, 1200, 4800 |

Every row adds up to the overall length. The 100 is too cramped to fit in its row, so it's moved out on
a pointer line. Inside the house, the door has its width, 762. A thin dimension line gives its *place*,
which is its distance from the nearer corner, 200.

If a room or an opening doesn't fit, nothing is drawn. With a window 3.2 m wide, you'd be told:

    floorplan: line 5: window "Sink" runs 200 mm past the end of the north wall of "Kitchen", which is 3000 mm long

There are two whole houses in examples/cottage.plan, which is metric, and examples/ranch.plan, which is
in feet and inches.

## Writing a plan

Each line of a plan lists one thing. This plan has most kinds of line, and the table gives them all.

    title Garden studio
    walls outside 300mm inside 100mm

    room Studio 5m x 4m
    room "Shower room" 1.6m x 2.2m east of Studio flush south
    room Nook 2m x 1.2m north of Studio centered

    wall between Studio and Nook none  # one T-shaped space
    wall west of Studio 450mm

    door Entrance 900mm south of Studio 600mm from west hinge west swing out
    door Shower 700mm west of "Shower room" 150mm from north
    window Desk 1.4m north of Nook centered

| Line | Meaning |
|-|-|
| `walls outside LENGTH inside LENGTH` | The usual thicknesses. This line is required. |
| `room NAME WIDTH x DEPTH` | The first room, measured inside: west to east, then north to south. |
| `room NAME WIDTH x DEPTH SIDE of ROOM [PLACE]` | Another room, one wall away. It's flush north or west unless you say. |
| `wall between ROOM and ROOM LENGTH` | One shared wall's own thickness, or `none`. |
| `wall SIDE of ROOM LENGTH` | One outside wall's own thickness. |
| `door NAME WIDTH SIDE of ROOM PLACE [hinge END] [swing in\|out]` | It hangs by the nearer corner and swings into ROOM unless you say. |
| `window NAME WIDTH SIDE of ROOM PLACE` | A window. |
| `opening NAME WIDTH SIDE of ROOM PLACE` | A gap with no swinging door. |
| `title TEXT` | The title at the foot of the sheet. |
| `fixed CORNER of ROOM` | The inside corner that a remodel doesn't move: `northwest`, `northeast`, `southeast` or `southwest`. A plan has one at most. |

- SIDE and END are `north`, `east`, `south` or `west`. North is up.
- PLACE is `centered`, `flush END`, or `LENGTH from END`, which runs from ROOM's inside corner to the
  nearer edge. With a negative length, a room sticks out past that corner.
- Lengths are all metric (`3.6m`, `90cm`, `900mm`), or all feet and inches (`12'6"`, `4-1/2"`,
  `12ft`, `30in`).
- A door that would swing into a wall is refused.
- List a room before you refer to it, and quote a name that has spaces. `#` begins a comment,
  except right before a digit in a title, as in `title Flat #2`.

## Paper, scales and files

    tmp/main examples/cottage.plan --paper A3 --out tmp/cottage.svg
    tmp/main examples/ranch.plan > tmp/ranch.svg

`--paper` takes A5 to A0, Letter, Legal, Tabloid, or ARCH-C to ARCH-E. The default is A4, or Letter for
a plan in feet and inches. The paper is turned if that allows a larger scale, unless you give
`--orientation landscape` or `portrait`.

The metric scales are 1:1, 2, 5, 10, 20, 50, 100, 200, 500 and 1000. The others are 3", 1 1/2", 1",
3/4", 1/2", 3/8", 1/4", 3/16", 1/8", 3/32", 1/16" and 1/32" to the foot.

A label inside the house that would be under 1.5 mm high moves to clear floor nearby, on a pointer line.
If there's none it stays small, and a warning on standard error names it.

Without `--out`, the SVG goes to standard output. A plan named `-` is read from standard input. The exit
code is 1 for a refused plan, and 2 for trouble with an option or a file.

## Rounding the rows

    tmp/main examples/cottage.plan --round 10mm --out tmp/cottage.svg
    tmp/main examples/ranch.plan --round '1/2"' --out tmp/ranch.svg

With `--round STEP`, each figure in the rows is a multiple of STEP, less than one step from the true
length, and the title block says so. STEP is a length in the plan's units, more than zero and at most
100 mm or 6". It works with `--existing` too.

The overall length goes to the nearest multiple, with halves rounded up, and **every row still adds up
to it.** So another figure isn't always the nearest multiple: at 10 mm, four lengths of 1004 read
`1000 1010 1000 1010`, under an overall `4020`. One that comes to nothing is written as `0` or `0"`.

The house and the ticks are drawn at their true places. Rooms' labels, the widths and places beside
openings, messages and `--list` stay exact.

## Showing a remodel

Say that you're knocking a kitchen through into a dining room. examples/kitchen-old.plan is the house
as it is:

    walls outside 300mm inside 100mm
    room Kitchen 3m x 4m
    room Dining 3.5m x 4m east of Kitchen
    door Dining 762mm east of Kitchen 200mm from south

And examples/kitchen-new.plan is what you want:

    walls outside 300mm inside 100mm
    room Kitchen 6.6m x 4m  # 3 m, 3.5 m and the 100 mm wall that was between them

`--existing` draws the work on one sheet. With `--list` too, it's listed instead, whatever the paper.

    tmp/main examples/kitchen-new.plan --existing examples/kitchen-old.plan --out tmp/work.svg
    tmp/main examples/kitchen-new.plan --existing examples/kitchen-old.plan --list

    1. Remove wall: 4000 long, 100 thick
    2. Remove door "Dining": 762 wide
    Total to remove: 4000 long, 100 thick
    Floor: 26.0 sq m before, 26.4 sq m after

**A room has to grow by the thickness of a wall that's taken out.** Rooms are measured inside, so the
new kitchen is 6.6 m, not 6.5. At 6.5 m you'd be asking for the east wall to move 100 mm in, and the
list would also have `Remove wall: 4600 long, 100 thick` and `Build wall: 4000 long, 100 thick`.

**An old outside wall that ends up indoors needs a `wall between` line with its old thickness.** Say
that the old house is one 3 m by 4 m kitchen with 300 mm outside walls, and you add a room to it:

    walls outside 300mm inside 100mm
    room Kitchen 3m x 4m
    room Utility 2m x 4m east of Kitchen
    wall between Kitchen and Utility 300mm

Without that last line, the wall between them is a 100 mm inside wall, so the old one is listed as being
thinned: `Remove wall: 4000 long, 200 thick`. With it, there are only new walls to build.

The houses are lined up at the new plan's `fixed` corner, or else at its first room's northwest one.
The old plan needs a room of that name, and the same units. Either plan can be `-`, but not both.

| In the list, in this order | Meaning |
|-|-|
| `Remove wall`, then `Build wall` | Wall that only the old house has, or only the new, with openings counted as wall. It's split into rectangles, largest first. A tie goes to the northmost, then the westmost, then the widest. |
| `Block up` or `Remove` | An old opening that goes. It's blocked up if any of its gap becomes solid wall. |
| `Cut in`, `Add` or `Rehang` | A new opening, which is cut in if any of its gap was solid wall, or a door that stays but hinges or swings differently. |
| `Total to remove`, `Total to build`, `Floor` | The length of wall at each thickness, and the sum of the rooms' floors. |

An opening stays if both houses have the same kind in exactly the same gap, whatever its name or room.
A door that stays keeps its old hinge, unless the new plan gives it a `hinge`, or it would then swing
into a wall. The new plan still has to be sound by itself.

The sheet shows the new house, with rows that stand clear of both. Solid wall is gray in a heavy outline
if it stays, hatched in a fine outline if it's new, and a dashed outline if it goes. Old doors and
windows that go aren't drawn. Each item's number is in a circle at its work, or on a pointer of up to
20 mm. If there's no place for one, a warning gives it.

Walls have their true thickness, so a thin one that stays prints as a black line. **A new wall that's
under 0.35 mm thick on the paper may be too thin to show its hatching,** and there's no warning. That's
70 mm at 1:200, 175 mm at 1:500, or about 2 5/8" at 1/16" to the foot. Go by its number, or use larger
paper.

A room's label moves off wall that goes. **If its own room has no free place for it at 1.5 mm or more,
it stays, and hides the dashes under it,** with no warning. Larger paper gives it more space.

## What's proved, and what's only tested

A rule that's *proved* has been shown by the compiler to hold for every plan. A rule that's only
*tested* has held for many examples and random houses, but a mistake could still hide in another.

The program reads your plan, works out what goes on the sheet, and then writes the drawing. **The proofs
cover the working out.** In short, they show that:

- Every row of measurements adds up to the overall length.
- The scale is the largest standard one that fits your paper.
- Every room has the size that you listed, and no two overlap.
- No door or window runs past the end of its wall, and no door swings into a wall.
- No label inside the house is on top of another, and you're warned of any that's too small to read.
- A remodel's list has just the walls and openings that change.

**Reading your plan and writing the drawing or the list are only tested.** So is where each room, door
and window goes, and that the finished walls have the thicknesses that you listed. So look the sheet
over against your house before you hand it to a builder. The rest of this page has the details.

### What the proofs depend on

The working out is `draw`, in src/drawing.stet. It's proved that no drawing is printed or saved unless
`draw` has accepted the plan. The rules for a remodel's items hold for `--list` too.

These jobs are only tested, and all the proved rules depend on them:

- The program reads the plans and the options, and passes on the paper, the orientation and the step.
- It writes the SVG, the list and the messages. That includes drawing everything in its true place at
  the stated scale, the text of the rows' figures, and the title block.
- It has lists of scales and papers, and works out how wide text is.
- It decides which openings are outside ones, and which are doors.

It's also only tested that `--out` spares the plans. Arithmetic is checked for overflow as it runs.

### The rows and the scale

**Rows.** It's proved that each side has three unbroken rows, with a figure for every stretch between
two ticks. Without `--round`, each figure is the true length, and each row adds up exactly to the
overall length. The row nearest the house marks both edges of every outside opening. A figure fits
between its ticks, or is moved clear of the row's other moved figures.

What the wall row marks is only tested. So are the rows' pointers, and that their figures keep clear of
other rows and of the house.

**Rounding.** It's proved that with `--round`, each figure is a multiple of the step, and less than a
step from the true length. Each row adds up exactly to the overall length's nearest multiple, with
halves rounded up. The rules below hold with any step.

Refusing a bad step is only tested.

**Scale.** It's proved that the scale is the largest standard one at which the house, its swings and its
rows fit inside the paper's margins. If any fits, one is chosen. A length at that scale is worked out
true to a micrometer.

How much space the rows need, and how far from the house they stand, are only tested.

### The house

**Rooms and walls.** It's proved that every room has the size that you listed. Each is given its outside
walls all around, before floors and openings are cut out. Rooms that face each other have space for
their wall. Rooms that lie corner to corner have space for the plan's thinnest wall, unless a third room
links the corners.

Where rooms go is only tested. So is that no good room is refused, and that the finished walls close
around every room, at the thicknesses that you listed.

**Openings.** It's proved that an opening that runs past a corner of its room is refused, and that this
check refuses no other. An accepted one has its listed width, and cuts into no room. It has a room
behind all of it, or else no wall right behind it. It stays the plan's thinnest wall away from any room
beside it, unless its own wall ends at that room.

Where an opening goes along its wall is only tested, as is that the other checks refuse no good one.

**Doors.** It's proved that no door swings into a wall or another opening, and that this check refuses
no door that can open.

Where the hinge is, and which way the door swings, are only tested.

### The text inside the house

**Labels.** It's proved that every room has a label, and every inside opening has its width. No label
inside the house is on another, or has a pointer or a dimension line through it.

What a room's label says is only tested. So is the width that's written beside an outside opening, and
that a room's label keeps off wall that goes.

**Places.** It's proved that every inside opening has a figure for its true distance from the nearer
corner, unless it's right at one. North or west wins a tie. The figure is on a pointer from its own
line, or in the opening, or else no other place's line lies between it and its own.

The check for a line in between, which the code and the proof share, is only tested. So is that a figure
with no pointer is close to its line, and only goes in the opening as a last resort.

**Small text.** It's proved that each room or opening with text under 1.5 mm gets a warning.

It's only tested that it gets just one, and that a small label first moves to clear floor within 20 mm,
with a pointer from the right thing.

### A remodel

**Walls.** It's proved that the old walls, less what's removed, plus what's built, are exactly the new
walls, with nothing counted twice. The code that splits them into pieces takes the largest first, with
ties settled as above.

It's only tested that the old house is the one in the old plan, lined up at the fixed corner. The same
goes for the lengths, totals and floors in the list, and for which wall is gray, hatched or dashed. It's
also only tested that no heavy outline covers the hatching, and that the rows and the scale allow for
the old house.

**Openings.** It's proved that every opening that changes is listed, and no other. Each gets the right
one of `Block up`, `Remove`, `Cut in`, `Add` and `Rehang`. A door whose gap and swing are the same, and
that has no `hinge` in the new plan, isn't listed unless a wall is in its way. One that has a `hinge`
hangs as it would in the new plan by itself.

Their order is only tested, as is that none comes twice.

**Numbers.** It's proved that items are numbered from 1, starting with the walls to remove, then the
walls to build, and then the openings. Each has its number on the sheet, at 1.5 mm or more, or else gets
a warning.

It's only tested that a number finds a place at all, that it's at its own work, and that it's clear of
the title block.

### Rules that are checked on every run

Some of the rules above hold because the program checks its own answer. It's proved that nothing gets
past these checks:

- A plan is refused if two rooms or two openings overlap, if there's no space for a wall or a door's
  swing, or if a label would shrink to nothing.
- A label only moves to a place that's free.
- An item's number is left off unless it and its pointer miss every label, row's figure and other
  number, and the pointer is 20 mm at most.

### How it's tested

The tests grow random houses. Each room, wall and opening that's tried has to be accepted or refused
as a plain model says (src/model.tests). The finished SVG is then read back (src/ruler.tests), and
its rooms, walls, openings, swings, places, ticks, text and margins are measured against that model.
Random remodels of those houses are listed and drawn, and compared with src/remodel_model.tests.
The command itself is run on a simulated machine by the src/main_*.tests files, and the scripts in test/
try the built program.

`stet prove` checks the proofs, and `stet test --scripts` runs the tests. NOTES.md has the finer rules.
