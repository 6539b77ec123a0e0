#!/usr/bin/env python3
"""Runs the built program, and checks the rules on nothing but the SVG and the list that it writes."""
import gc
import os
import re
import subprocess
from collections import Counter
from pathlib import Path
from xml.etree import ElementTree

gc.disable()  # It would only scan the largest walls' squares over and over.

SVG = "{http://www.w3.org/2000/svg}"
WORD = re.compile(r"\((\d+)\)|\[(\d+)\]|(\d*)([LSTQD])")
KINDS = {
    "L": ("stretcher", 4),
    "S": ("header", 2),
    "T": ("three_quarter", 3),
    "Q": ("closer", 1),
    "D": ("dark_header", 2),
}


def squares(rects, grown=0):
    return [
        (x + i, y + j)
        for x, y, w, h in rects
        for i in range(-grown, w + grown)
        for j in range(-grown, h + grown)
    ]


def read_rows(lines, width):
    """Lays the listed rows, and returns each piece as (kind, left, row, width)."""
    pieces = []
    for y, line in enumerate(lines):
        label, *words = line.split(" ")
        x = 0
        for word in words:
            gap, lintel, count, letter = WORD.fullmatch(word).groups()
            kind, w = KINDS[letter] if letter else ("lintel", int(gap or lintel))
            for _ in range(int(count or 1)):
                if not gap:
                    pieces.append((kind, x, y, w))
                x += w
        assert (label, x) == (f"{y + 1}:", width), line
    return pieces


def check(width, height, openings, bond, side, plinth=0, top=0, margin=0, lintel=None, bands=()):
    """Each opening is (left, bottom, width, height). Returns the number of complete diamonds."""
    command = [os.environ["PROGRAM"], f"--width={width}", f"--height={height}", f"--bond={bond}"]
    for x, y, w, h in openings:
        command.append(f"--door={x},{w},{h}" if y == 0 else f"--window={x},{y},{w},{h}")
    command += [f"--diamond={side}", f"--plinth={plinth}", f"--top={top}", f"--margin={margin}"]
    if lintel:
        bearing, rows = lintel
        command.append(f"--lintel={bearing},{rows}")
    plain_command = command
    command = command + [f"--band={row}" for row in bands]
    subprocess.run(command + ["-o", "wall.svg"], check=True, timeout=60)

    root = ElementTree.parse("wall.svg").getroot()
    bricks = [
        (rect.get("class"), *(int(rect.get(name)) for name in ("x", "y", "width")))
        for rect in root.iter(SVG + "rect")
        if rect.get("class") not in (None, "lintel")
    ]
    lintels = [
        tuple(int(rect.get(name)) for name in ("x", "y", "width", "height"))
        for rect in root.iter(SVG + "rect")
        if rect.get("class") == "lintel"
    ]
    masonry = set(squares([(0, 0, width, height)])) - set(squares(openings))
    solid = masonry - set(squares(lintels))

    covered = [(x + i, y) for _, x, y, w in bricks for i in range(w)] + squares(lintels)
    assert len(covered) == len(masonry) and set(covered) == masonry, "a row isn't filled exactly"

    if lintel:
        assert not any((x, y + 1) in solid for x, y in squares(openings)), "a brick is on an opening"
        ends = [(end, y - 1, bearing, 1) for x, y, w, _ in lintels for end in (x, x + w - bearing)]
        assert set(squares(ends)) <= masonry, "a lintel's end rests on nothing"
    else:
        assert not lintels, "a lintel wasn't asked for"

    joints = {(x, y) for _, x, y, _ in bricks if (x - 1, y) in solid}
    assert not any((x, y + 1) in joints for x, y in joints), "two joints line up"
    assert all(w == 2 for kind, _, _, w in bricks if kind == "dark_header"), "a dark brick is cut"
    assert not any(w % 2 and {(x, y), (x + w, y)} <= joints for _, x, y, w in bricks), "a stray cut"

    radius = side - 1
    outline = {(s * (radius - abs(j)), j) for j in range(-radius, side) for s in (-1, 1)}

    def centers(headers):
        tips = ((x, y + radius) for x, y in headers)
        return [(x, y) for x, y in tips if all((x + i, y + j) in headers for i, j in outline)]

    # These are the places for a header's left half, so each edge to its right is one unit nearer.
    room = set(squares([(margin, plinth, width - 2 * margin - 1, height - plinth - top)]))
    room -= set(squares([(x - 1, y, w + 1, h) for x, y, w, h in openings + lintels], margin))
    dark = {(x, y) for kind, x, y, _ in bricks if kind == "dark_header"}
    assert dark <= room, "a dark header is in a border"
    pairs = ({(x, row - 1), (x + 1, row - 1)} for row in bands for x in range(width))
    assert all(pair & dark for pair in pairs if pair <= room), "a band is broken"

    drawn = len(centers(dark))
    possible = centers(room)
    by_shift = Counter(((x - y) % (2 * radius), (x + y) % (2 * radius)) for x, y in possible)
    assert drawn == max(by_shift.values(), default=0), "another shift has more diamonds"

    texts = [text.text.replace(",", "") for text in root.iter(SVG + "text")]
    assert texts[0].startswith(f"{drawn} complete diamond"), texts[0]
    counts = Counter(kind for kind, *_ in bricks)
    sizes = sorted(Counter((w, h) for _, _, w, h in lintels).items())
    table = texts[texts.index("red") :]
    expected = [counts[kind] for kind, _ in KINDS.values()] + [len(bricks)] + [n for _, n in sizes]
    assert table[2::3] == [str(count) for count in expected], table
    assert table[19::3] == [f"lintel {w} by {h}" for (w, h), _ in sizes], table

    listed = subprocess.check_output(command + ["--rows"], text=True, timeout=60)
    heading, *lines, total = listed.splitlines()
    stone = [("lintel", x, y + j, w) for x, y, w, h in lintels for j in range(h)]
    assert read_rows(lines, width) == sorted(bricks + stone, key=lambda piece: (piece[2], piece[1]))
    assert heading == next(root.iter(SVG + "text")).text, heading
    assert total.split() == ["total:"] + [f"{counts[kind]}{key}" for key, (kind, _) in KINDS.items()]

    if bands:
        plain = subprocess.check_output(plain_command + ["--rows"], text=True, timeout=60)
        for row, (line, before) in enumerate(zip([heading] + lines, plain.splitlines())):
            assert row in bands or line == before, line
    return drawn


house = [(52, 0, 18, 32), (14, 16, 18, 15), (90, 16, 18, 15)]
assert check(122, 43, house, "LS", 7) == 24
assert check(122, 43, house, "LS", 7, plinth=4, top=2, margin=2, lintel=(2, 2)) == 6
assert check(122, 43, house, "LS", 7, bands=(43, 1, 16, 17, 33)) == 24
assert check(122, 43, house, "LS", 7, 4, 2, 2, lintel=(2, 2), bands=(4, 5, 16, 33, 42)) == 6
assert check(90, 25, [(12, 0, 14, 18), (60, 12, 10, 8)], "L/S", 5) == 31
assert check(9, 5, [(0, 0, 9, 5)], "L", 1_000) == 0

# About 300 meters of garden wall, with a hundred openings.
garden = [(20 + 53 * i, i % 4 * 7, 9 + i % 11, 20) for i in range(100)]
check(5_400, 48, garden, "LLLS", 9)
check(5_400, 48, garden, "LLLS", 9, plinth=3, top=1, margin=2, lintel=(3, 2))

# The largest walls that are allowed.
check(1_000, 500, [], "LS", 7)
check(500_000, 1, [], "LSLS", 7)
check(1, 500_000, [], "LS/SL", 7)
check(1_000, 500, [(100, 0, 300, 200), (500, 50, 400, 150)], "LS", 7, 9, 4, 3, lintel=(50, 20))

# One that's all bands, in which every other row has a closer at each end.
command = [os.environ["PROGRAM"], "--width=1000", "--height=500", "--rows"]
command += [f"--band={row}" for row in range(1, 501)]
assert subprocess.check_output(command, timeout=60).endswith(b"total: 0L 0S 0T 500Q 249750D\n")

# One that's nearly all plinth, with thousands of bands given from the top down, none of them laid.
rows = range(1, 20_000)
command = [os.environ["PROGRAM"], "--width=25", "--height=20000", "--plinth=19999", "--rows"]
plain = subprocess.run(command, capture_output=True, text=True, check=True, timeout=60)
command += [f"--band={row}" for row in reversed(rows)]
banded = subprocess.run(command, capture_output=True, text=True, check=True, timeout=60)
warnings = "".join(f"diamonds: --band {row} has no room for a dark header\n" for row in rows)
assert (banded.stdout, banded.stderr) == (plain.stdout, plain.stderr + warnings)

# One that's given in millimeters is refused, and leaves the last picture as it was.
before = Path("wall.svg").read_bytes()
for out in ("wall.svg", "new.svg"):
    command = [os.environ["PROGRAM"], "--width=10000", "--height=2000", "-o", out]
    refusal = subprocess.run(command, capture_output=True, text=True, timeout=60)
    assert (refusal.returncode, refusal.stdout) == (2, "") and "500,000" in refusal.stderr
assert Path("wall.svg").read_bytes() == before and not Path("new.svg").exists()
