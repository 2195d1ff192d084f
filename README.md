# floorplan

Draws a house plan as SVG, at the largest standard scale that fits your paper. It joins the walls,
draws each door's swing, and stacks three rows of measurements along each side: openings, walls and
overall length. A cramped figure is moved out on a pointer line.

Inside the house, each opening between two rooms has its width, and a thin dimension line that gives
its distance from the nearer corner. A label that would be under 1.5 mm moves to clear floor nearby,
on a pointer line. If there's none it stays small, and a warning on standard error names it.

    stet build
    tmp/main examples/cottage.plan --paper A3 --out tmp/cottage.svg
    tmp/main examples/ranch.plan > tmp/ranch.svg

Print the SVG at 100%. `--paper` takes A5 to A0, Letter, Legal, Tabloid, or ARCH-C to ARCH-E. The
default is A4, or Letter for a plan in feet and inches. The paper is turned if that allows a larger
scale, unless you give `--orientation landscape` or `portrait`. A plan named `-` is read from
standard input. The exit code is 1 for a refused plan, and 2 for trouble with an option or a file.

## Writing a plan

    title Garden studio
    walls outside 300mm inside 100mm

    room Studio 5m x 4m
    room "Shower room" 1.6m x 2.2m east of Studio flush south
    room Nook 2m x 1.2m north of Studio centered

    wall between Studio and Nook none  # one T-shaped space
    wall west of Studio 450mm

    door Entrance 900mm south of Studio 600mm from west hinge west swing out
    door Shower 700mm west of "Shower room" 150mm from north
    window Desk 1.4m north of Nook centered

| Line | Meaning |
|-|-|
| `walls outside LENGTH inside LENGTH` | The usual thicknesses. This line is required. |
| `room NAME WIDTH x DEPTH` | The first room, measured inside: west to east, then north to south. |
| `room NAME WIDTH x DEPTH SIDE of ROOM [PLACE]` | Another room, one wall away. It's flush north or west unless you say. |
| `wall between ROOM and ROOM LENGTH` | One shared wall's own thickness, or `none`. |
| `wall SIDE of ROOM LENGTH` | One outside wall's own thickness. |
| `door NAME WIDTH SIDE of ROOM PLACE [hinge END] [swing in\|out]` | It hangs by the nearer corner and swings into ROOM unless you say. |
| `window NAME WIDTH SIDE of ROOM PLACE` | A window. |
| `opening NAME WIDTH SIDE of ROOM PLACE` | A gap with no swinging door. |
| `title TEXT` | The title at the foot of the sheet. |

- SIDE and END are `north`, `east`, `south` or `west`. North is up.
- PLACE is `centered`, `flush END`, or `LENGTH from END`, which runs from ROOM's inside corner to the
  nearer edge. With a negative length, a room sticks out past that corner.
- Lengths are all metric (`3.6m`, `90cm`, `900mm`), or all feet and inches (`12'6"`, `4-1/2"`,
  `12ft`, `30in`).
- A door that would swing into a wall is refused.
- List a room before you refer to it, and quote a name that has spaces. `#` begins a comment.

The metric scales are 1:1, 2, 5, 10, 20, 50, 100, 200, 500 and 1000. The others are 3", 1 1/2", 1",
3/4", 1/2", 3/8", 1/4", 3/16", 1/8", 3/32", 1/16" and 1/32" to the foot.

## What's proved, and what's only tested

The proofs are about what `draw`, in src/drawing.stet, puts on the sheet, and the command is proved
to print or save a drawing only after `draw` has accepted the plan. Reading the plan before that, and
writing the SVG after it, are only tested.

| Proved | Only tested |
|-|-|
| Each side has three unbroken rows. Every span has a figure for its own length, and a row's figures add up exactly to the house's overall length. The first row marks both edges of every outside opening. | Which openings are outside ones, what the wall row marks, and each figure's text and pointer. |
| The scale is standard, the layout is inside the paper's margins, and at no larger standard scale would it be. If any fits, one is chosen. The layout is the smallest rectangle around the house, its swings and boxes for the rows' lines and figures. | That those boxes match the ink, and the lists of scales and papers. |
| No plan is accepted with an opening that runs past a corner of its room. That check refuses just those, and names the opening. An accepted opening has its listed width and cuts into no room. It has a room behind all of it, or else no wall right behind it. It stays the plan's thinnest wall away from any room beside it, unless its own wall ends at that room. | The messages, where along its wall an opening goes, and that the checks on a wall's far side and on the rooms beside it refuse no good opening. |
| Rooms have the sizes that were listed. The scale turns a length into one on paper that's true to a micrometer. | Where rooms go, that no good room is refused, and that the SVG shows them at the stated scale. |
| No label inside the house is on top of another, or has a pointer or a place's dimension line through it. Every room has a label, and every inside opening a figure that says its width. The text of a row's figure fits between its ticks, or is moved clear of the moved one before it. | The width of text, what a room's label says, an outside opening's width where its row splits it, and that the rows' figures keep clear of other rows and of all that's inside the house. |
| No door's quarter circle, with the door's width as its radius, enters a wall or another opening. That check finds fault with just those doors. | Where the hinge is, which way the door swings, and the message. |
| Every inside opening that isn't right at a corner has a figure that says its distance from the nearer corner of its wall's face. North or west wins a tie. | That the line and its ticks are drawn along that stretch, and that the figure is on it, at its pointer or at worst in the opening. |
| Each room or opening that has text under 1.5 mm is named in the drawing's warnings. | Printing those, once each. That a small label moves at all, to clear floor within 20 mm, with a pointer from the right thing. |
| Each room starts with its listed outside walls all around it, and is no nearer to a room that it faces than their wall is thick. Rooms that lie corner to corner are the plan's thinnest wall apart, unless a third room's floor links the corners. | Looking up a wall's listed thickness, filling a shared wall, and cutting the floors and openings out to leave the walls that are drawn. |

That no two rooms overlap, no two openings overlap, there's space for the walls and the doors' swings,
and no label shrinks to nothing is checked on every run, and it's proved that no drawing gets past
those checks. A label's new place is likewise checked before it moves there. Overflow is checked at
run time. The title block and that `--out` spares the plan are only tested.

The tests grow random houses. Each room, wall and opening that's tried has to be accepted or refused
as a plain model says (src/model.tests). The finished SVG is then read back (src/ruler.tests), and
its rooms, walls, openings, swings, places, ticks, text and margins are measured against that model.
