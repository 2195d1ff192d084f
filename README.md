# floorplan

Draws a house plan as SVG, at the largest standard scale that fits your paper. It joins the walls,
draws each door's swing, and stacks three rows of measurements along each side: openings, walls and
overall length. A cramped figure is moved out on a pointer line.

Inside the house, each opening between two rooms has its width, and a thin dimension line that gives
its distance from the nearer corner. A label that would be under 1.5 mm moves to clear floor nearby,
on a pointer line. If there's none it stays small, and a warning on standard error names it.

    stet build
    tmp/main examples/cottage.plan --paper A3 --out tmp/cottage.svg
    tmp/main examples/ranch.plan > tmp/ranch.svg

Print the SVG at 100%. `--paper` takes A5 to A0, Letter, Legal, Tabloid, or ARCH-C to ARCH-E. The
default is A4, or Letter for a plan in feet and inches. The paper is turned if that allows a larger
scale, unless you give `--orientation landscape` or `portrait`. A plan named `-` is read from
standard input. The exit code is 1 for a refused plan, and 2 for trouble with an option or a file.

## Writing a plan

    title Garden studio
    walls outside 300mm inside 100mm

    room Studio 5m x 4m
    room "Shower room" 1.6m x 2.2m east of Studio flush south
    room Nook 2m x 1.2m north of Studio centered

    wall between Studio and Nook none  # one T-shaped space
    wall west of Studio 450mm

    door Entrance 900mm south of Studio 600mm from west hinge west swing out
    door Shower 700mm west of "Shower room" 150mm from north
    window Desk 1.4m north of Nook centered

| Line | Meaning |
|-|-|
| `walls outside LENGTH inside LENGTH` | The usual thicknesses. This line is required. |
| `room NAME WIDTH x DEPTH` | The first room, measured inside: west to east, then north to south. |
| `room NAME WIDTH x DEPTH SIDE of ROOM [PLACE]` | Another room, one wall away. It's flush north or west unless you say. |
| `wall between ROOM and ROOM LENGTH` | One shared wall's own thickness, or `none`. |
| `wall SIDE of ROOM LENGTH` | One outside wall's own thickness. |
| `door NAME WIDTH SIDE of ROOM PLACE [hinge END] [swing in\|out]` | It hangs by the nearer corner and swings into ROOM unless you say. |
| `window NAME WIDTH SIDE of ROOM PLACE` | A window. |
| `opening NAME WIDTH SIDE of ROOM PLACE` | A gap with no swinging door. |
| `title TEXT` | The title at the foot of the sheet. |
| `fixed CORNER of ROOM` | The inside corner that a remodel doesn't move: `northwest`, `northeast`, `southeast` or `southwest`. A plan has one at most. |

- SIDE and END are `north`, `east`, `south` or `west`. North is up.
- PLACE is `centered`, `flush END`, or `LENGTH from END`, which runs from ROOM's inside corner to the
  nearer edge. With a negative length, a room sticks out past that corner.
- Lengths are all metric (`3.6m`, `90cm`, `900mm`), or all feet and inches (`12'6"`, `4-1/2"`,
  `12ft`, `30in`).
- A door that would swing into a wall is refused.
- List a room before you refer to it, and quote a name that has spaces. `#` begins a comment.

The metric scales are 1:1, 2, 5, 10, 20, 50, 100, 200, 500 and 1000. The others are 3", 1 1/2", 1",
3/4", 1/2", 3/8", 1/4", 3/16", 1/8", 3/32", 1/16" and 1/32" to the foot.

## Rounding the rows

    tmp/main examples/cottage.plan --round 10mm --out tmp/cottage.svg
    tmp/main examples/ranch.plan --round '1/2"' --out tmp/ranch.svg

With `--round STEP`, each figure in the rows is a multiple of STEP, less than one step from the true
length, and the title block says so. STEP is a length in the plan's units, more than zero and at most
100 mm or 6". It works with `--existing` too.

The overall length goes to the nearest multiple, with halves rounded up, and **every row still adds up
to it.** So another figure isn't always the nearest multiple: at 10 mm, four lengths of 1004 read
`1000 1010 1000 1010`, under an overall `4020`. One that comes to nothing is written as `0` or `0"`.

The house and the ticks are drawn at their true places. Rooms' labels, the widths and places beside
openings, messages and `--list` stay exact.

## Showing a remodel

Say that you're knocking a kitchen through into a dining room. examples/kitchen-old.plan is the house
as it is:

    walls outside 300mm inside 100mm
    room Kitchen 3m x 4m
    room Dining 3.5m x 4m east of Kitchen
    door Dining 762mm east of Kitchen 200mm from south

And examples/kitchen-new.plan is what you want:

    walls outside 300mm inside 100mm
    room Kitchen 6.6m x 4m  # 3 m, 3.5 m and the 100 mm wall that was between them

`--existing` draws the work on one sheet. With `--list` too, it's listed instead, whatever the paper.

    tmp/main examples/kitchen-new.plan --existing examples/kitchen-old.plan --out tmp/work.svg
    tmp/main examples/kitchen-new.plan --existing examples/kitchen-old.plan --list

    1. Remove wall: 4000 long, 100 thick
    2. Remove door "Dining": 762 wide
    Total to remove: 4000 long, 100 thick
    Floor: 26.0 sq m before, 26.4 sq m after

**A room has to grow by the thickness of a wall that's taken out.** Rooms are measured inside, so the
new kitchen is 6.6 m, not 6.5. At 6.5 m you'd be asking for the east wall to move 100 mm in, and the
list would also have `Remove wall: 4600 long, 100 thick` and `Build wall: 4000 long, 100 thick`.

The houses are lined up at the new plan's `fixed` corner, or else at its first room's northwest one.
The old plan needs a room of that name, and the same units. Either plan can be `-`, but not both.

| In the list, in this order | Meaning |
|-|-|
| `Remove wall`, then `Build wall` | Wall that only the old house has, or only the new, with openings counted as wall. It's split into rectangles, largest first. A tie goes to the northmost, then the westmost, then the widest. |
| `Block up` or `Remove` | An old opening that goes. It's blocked up if any of its gap becomes solid wall. |
| `Cut in`, `Add` or `Rehang` | A new opening, which is cut in if any of its gap was solid wall, or a door that stays but hinges or swings differently. |
| `Total to remove`, `Total to build`, `Floor` | The length of wall at each thickness, and the sum of the rooms' floors. |

An opening stays if both houses have the same kind in exactly the same gap, whatever its name or room.

The sheet shows the new house, with rows that stand clear of both. Solid wall is gray if it stays,
hatched if it's new, and a dashed outline if it goes. Old doors and windows that go aren't drawn. Each
item's number is in a circle at its work, or on a pointer of up to 20 mm. If there's no place for one,
a warning gives it.

## What's proved, and what's only tested

The proofs are about what `draw`, in src/drawing.stet, puts on the sheet, and the command is proved
to print or save a drawing only after `draw` has accepted the plan. Those about a remodel's items hold
for `--list` too. Reading the plans, and writing the SVG or the list's text, are only tested.

| Proved | Only tested |
|-|-|
| Each side has three unbroken rows. Without `--round`, every span has a figure for its own length, and a row's figures add up exactly to the house's overall length. The first row marks both edges of every outside opening. | Which openings are outside ones, what the wall row marks, and each figure's text and pointer. |
| With `--round`, every span has a figure that's a multiple of the step, and less than a step from its length. Each row adds up exactly to the multiple that's nearest the house's overall length, with halves rounded up. The rest of this table holds with any step. | Reading the step and refusing a bad one, and that the SVG has the walls, openings and ticks in their true places. |
| The scale is standard, the layout is inside the paper's margins, and at no larger standard scale would it be. If any fits, one is chosen. The layout is the smallest rectangle around the house, its swings and boxes for the rows' lines and figures. | That those boxes match the ink, and the lists of scales and papers. |
| No plan is accepted with an opening that runs past a corner of its room. That check refuses just those, and names the opening. An accepted opening has its listed width and cuts into no room. It has a room behind all of it, or else no wall right behind it. It stays the plan's thinnest wall away from any room beside it, unless its own wall ends at that room. | The messages, where along its wall an opening goes, and that the checks on a wall's far side and on the rooms beside it refuse no good opening. |
| Rooms have the sizes that were listed. The scale turns a length into one on paper that's true to a micrometer. | Where rooms go, that no good room is refused, and that the SVG shows them at the stated scale. |
| No label inside the house is on top of another, or has a pointer or a place's dimension line through it. Every room has a label, and every inside opening a figure that says its width. The text of a row's figure fits between its ticks, or is moved clear of the moved one before it. | The width of text, what a room's label says, an outside opening's width where its row splits it, and that the rows' figures keep clear of other rows and of all that's inside the house. |
| No door's quarter circle, with the door's width as its radius, enters a wall or another opening. That check finds fault with just those doors. | Where the hinge is, which way the door swings, and the message. |
| Every inside opening that isn't right at a corner has a figure that says its distance from the nearer corner of its wall's face. North or west wins a tie. | That the line and its ticks are drawn along that stretch, and that the figure is on it, at its pointer or at worst in the opening. |
| Each room or opening that has text under 1.5 mm is named in the drawing's warnings. | Printing those, once each. That a small label moves at all, to clear floor within 20 mm, with a pointer from the right thing. |
| Each room starts with its listed outside walls all around it, and is no nearer to a room that it faces than their wall is thick. Rooms that lie corner to corner are the plan's thinnest wall apart, unless a third room's floor links the corners. | Looking up a wall's listed thickness, filling a shared wall, and cutting the floors and openings out to leave the walls that are drawn. |
| The old walls, less what's removed, plus what's built, are exactly the new walls, and no two pieces overlap. Each piece is the largest rectangle that was left, with ties settled as above. | Lining the old house up, each piece's length and thickness as written, the totals and the floors. Which wall is drawn gray, hatched or dashed, and that the rows and the scale allow for the old house. |
| Every opening that changes is an item, with the right one of the five verbs, and no other is. | Their order, that none comes twice, and their wording. |
| Items are numbered from 1, with walls to remove first, then walls to build, then openings. Each has that number on the sheet, at 1.5 mm or more, or is among those to warn of. | That a number finds a place at all, that it's at its own work, its circle, that it's clear of the title block, and printing the warning. |

That no two rooms overlap, no two openings overlap, there's space for the walls and the doors' swings,
and no label shrinks to nothing is checked on every run, and it's proved that no drawing gets past
those checks. A label's new place is likewise checked before it moves there. So is an item's number:
neither it nor its pointer is on a label, a row's figure or another number, and the pointer is 20 mm at
most. Overflow is checked at run time. The title block and that `--out` spares the plans are only tested.

The tests grow random houses. Each room, wall and opening that's tried has to be accepted or refused
as a plain model says (src/model.tests). The finished SVG is then read back (src/ruler.tests), and
its rooms, walls, openings, swings, places, ticks, text and margins are measured against that model.
Random remodels of those houses are listed and drawn, and compared with src/remodel_model.tests.
