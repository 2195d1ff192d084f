#!/usr/bin/env python3
# Draws a block of 2,500 rooms with the built program, and adds up its rows with an XML parser.
import os
import subprocess
from xml.etree import ElementTree

ACROSS = 50
SVG = "{http://www.w3.org/2000/svg}"

lines = ["walls outside 300mm inside 100mm"]
for y in range(ACROSS):
    for x in range(ACROSS):
        place = f"east of R{x - 1}-{y}" if x else f"south of R0-{y - 1}" if y else ""
        lines.append(f"room R{x}-{y} 3m x 3m {place}")
        lines.append(f"door D 800mm west of R{x}-{y} centered")
        lines.append(f"window W 1m north of R{x}-{y} centered")

# At 1:200 the block is 778 mm square, which leaves A0 too little room for the rows.
drawing = subprocess.check_output(
    [os.environ["PROGRAM"], "-", "--paper", "ARCH-E"], input="\n".join(lines).encode()
)
groups = ElementTree.fromstring(drawing).iter(SVG + "g")
totals = [
    sum(int(figure.text) for figure in group.iter(SVG + "text"))
    for group in groups
    if group.get("class").startswith("row ")
]
assert totals == [ACROSS * 3100 - 100 + 600] * 12, totals
