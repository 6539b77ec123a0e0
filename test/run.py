#!/usr/bin/env python3
"""Runs the built program, and checks the rules on nothing but the SVG that it writes."""
import os
import subprocess
from collections import Counter
from pathlib import Path
from xml.etree import ElementTree

SVG = "{http://www.w3.org/2000/svg}"


def check(width, height, openings, bond, side):
    """Each opening is (left, bottom, width, height). Returns the number of complete diamonds."""
    command = [os.environ["PROGRAM"], f"--width={width}", f"--height={height}", f"--bond={bond}"]
    for x, y, w, h in openings:
        command.append(f"--door={x},{w},{h}" if y == 0 else f"--window={x},{y},{w},{h}")
    subprocess.run(command + [f"--diamond={side}", "-o", "wall.svg"], check=True, timeout=60)

    root = ElementTree.parse("wall.svg").getroot()
    bricks = [
        (rect.get("class"), *(int(rect.get(name)) for name in ("x", "y", "width")))
        for rect in root.iter(SVG + "rect")
        if rect.get("class")
    ]
    solid = {(x, y) for x in range(width) for y in range(height)}
    for x, y, w, h in openings:
        solid -= {(x + i, y + j) for i in range(w) for j in range(h)}

    covered = [(x + i, y) for _, x, y, w in bricks for i in range(w)]
    assert len(covered) == len(solid) and set(covered) == solid, "a row isn't filled exactly"

    joints = {(x, y) for _, x, y, _ in bricks if (x - 1, y) in solid}
    assert not any((x, y + 1) in joints for x, y in joints), "two joints line up"
    assert all(w == 2 for kind, _, _, w in bricks if kind == "dark_header"), "a dark brick is cut"
    assert not any(w % 2 and {(x, y), (x + w, y)} <= joints for _, x, y, w in bricks), "a stray cut"

    radius = side - 1
    outline = {(s * (radius - abs(j)), j) for j in range(-radius, side) for s in (-1, 1)}

    def centers(headers):
        tips = ((x, y + radius) for x, y in headers)
        return [(x, y) for x, y in tips if all((x + i, y + j) in headers for i, j in outline)]

    drawn = len(centers({(x, y) for kind, x, y, _ in bricks if kind == "dark_header"}))
    possible = centers({(x, y) for x, y in solid if (x + 1, y) in solid})
    by_shift = Counter(((x - y) % (2 * radius), (x + y) % (2 * radius)) for x, y in possible)
    assert drawn == max(by_shift.values(), default=0), "another shift has more diamonds"

    texts = [text.text.replace(",", "") for text in root.iter(SVG + "text")]
    assert texts[0].startswith(f"{drawn} complete diamond"), texts[0]
    counts = Counter(kind for kind, *_ in bricks)
    kinds = ["stretcher", "header", "three_quarter", "closer", "dark_header"]
    assert texts[-16::3] == [str(counts[kind]) for kind in kinds] + [str(len(bricks))], texts[-18:]
    return drawn


assert check(122, 43, [(52, 0, 18, 32), (14, 16, 18, 15), (90, 16, 18, 15)], "LS", 7) == 24
assert check(90, 25, [(12, 0, 14, 18), (60, 12, 10, 8)], "L/S", 5) == 31
assert check(9, 5, [(0, 0, 9, 5)], "L", 1_000) == 0

# About 300 meters of garden wall, with a hundred openings.
check(5_400, 48, [(20 + 53 * i, i % 4 * 7, 9 + i % 11, 20) for i in range(100)], "LLLS", 9)

# The largest walls that are allowed.
check(1_000, 500, [], "LS", 7)
check(500_000, 1, [], "LSLS", 7)
check(1, 500_000, [], "LS/SL", 7)

# One that's given in millimeters is refused, and leaves the last picture as it was.
before = Path("wall.svg").read_bytes()
for out in ("wall.svg", "new.svg"):
    command = [os.environ["PROGRAM"], "--width=10000", "--height=2000", "-o", out]
    refusal = subprocess.run(command, capture_output=True, text=True, timeout=60)
    assert (refusal.returncode, refusal.stdout) == (2, "") and "500,000" in refusal.stderr
assert Path("wall.svg").read_bytes() == before and not Path("new.svg").exists()
