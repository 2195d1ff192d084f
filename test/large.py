#!/usr/bin/env python3
# Draws a block of 2,500 rooms with the built program, and adds up its rows with an XML parser.
import os
import re
import subprocess
from xml.etree import ElementTree

ACROSS = 50
SVG = "{http://www.w3.org/2000/svg}"

lines = ["walls outside 300mm inside 100mm"]
for y in range(ACROSS):
    for x in range(ACROSS):
        place = f"east of R{x - 1}-{y}" if x else f"south of R0-{y - 1}" if y else ""
        lines.append(f"room R{x}-{y} 3m x 3m {place}")
        lines.append(f"door D 800mm west of R{x}-{y} centered")
        lines.append(f"window W 1m north of R{x}-{y} centered")

# At 1:200 the block is 778 mm square, which leaves A0 too little room for the rows.
run = subprocess.run(
    [os.environ["PROGRAM"], "-", "--paper", "ARCH-E"],
    input="\n".join(lines).encode(),
    capture_output=True,
    check=True,
)
groups = list(ElementTree.fromstring(run.stdout).iter(SVG + "g"))
totals = [
    sum(int(figure.text) for figure in group.iter(SVG + "text"))
    for group in groups
    if group.get("class").startswith("row ")
]
assert totals == [ACROSS * 3100 - 100 + 600] * 12, totals

# Each inside door and window has its place, and all the text is large enough to need no warning.
inside = ACROSS * (ACROSS - 1)
(labels,) = [list(group.iter(SVG + "text")) for group in groups if group.get("class") == "labels"]
assert sum(group.get("class") == "place" for group in groups) == 2 * inside
assert sum(label.text == "1100" for label in labels) == inside
assert min(float(label.get("font-size")) for label in labels) >= 1.5
assert run.stderr == b"", run.stderr

# Building the block onto its first room takes thousands of items. Each is on the sheet or warned of.
with open("old.plan", "w") as old:
    old.write("\n".join(lines[:2]))


def remodel(*options):
    command = [os.environ["PROGRAM"], "-", "--existing", "old.plan", *options]
    return subprocess.run(command, input="\n".join(lines), capture_output=True, check=True, text=True)


def wall_area(verb, work):
    totals = re.findall(rf"Total to {verb}: (\d+) long, (\d+) thick", work)
    return sum(int(length) * int(thickness) for length, thickness in totals)


work = remodel("--list").stdout
old_walls = 3600**2 - 3000**2
new_walls = totals[0] ** 2 - (ACROSS * 3000) ** 2
assert old_walls - wall_area("remove", work) + wall_area("build", work) == new_walls
assert work.count(" wide\n") == 2 * ACROSS**2

sheet = remodel("--paper", "ARCH-E")
circled = [
    group.find(SVG + "text").text
    for group in ElementTree.fromstring(sheet.stdout).iter(SVG + "g")
    if group.get("class") == "number"
]
warned = re.findall(r"for number (\d+) ", sheet.stderr)
assert sorted(circled + warned, key=int) == re.findall(r"^(\d+)\. ", work, re.MULTILINE)

# Rounded one by one, a wall row's 101 figures would be about a meter short of the overall length.
rounded = remodel("--paper", "ARCH-E", "--round", "70mm")
rows = [
    [int(figure.text) for figure in group.iter(SVG + "text")]
    for group in ElementTree.fromstring(rounded.stdout).iter(SVG + "g")
    if group.get("class").startswith("row ")
]
assert all(figure % 70 == 0 for row in rows for figure in row)
assert [sum(row) for row in rows] == [(totals[0] + 35) // 70 * 70] * 12
