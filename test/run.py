#!/usr/bin/env python3
"""Runs the built program, and checks the rules on nothing but the SVG and the list that it writes."""
import gc
import os
import re
import subprocess
from collections import Counter
from dataclasses import dataclass, replace
from pathlib import Path
from xml.etree import ElementTree

gc.disable()  # It would only scan the largest walls' squares over and over.

SVG = "{http://www.w3.org/2000/svg}"
WORD = re.compile(r"\((\d+)\)|\[(\d+)\]|(\d*)([LSTQD])")
KINDS = {
    "L": ("stretcher", 4),
    "S": ("header", 2),
    "T": ("three_quarter", 3),
    "Q": ("closer", 1),
    "D": ("dark_header", 2),
}


@dataclass(frozen=True, kw_only=True)
class Wall:
    """What the builder asks for."""

    width: int
    height: int
    openings: tuple = ()  # Each is (left, bottom, width, height).
    bond: str = "LS"
    diamond: int = 7
    plinth: int = 0
    top: int = 0
    margin: int = 0
    lintel: tuple | None = None  # (bearing, rows)
    bands: tuple = ()

    def arguments(self):
        names = ("width", "height", "bond", "diamond", "plinth", "top", "margin")
        arguments = [f"--{name}={getattr(self, name)}" for name in names]
        for x, y, w, h in self.openings:
            arguments.append(f"--door={x},{w},{h}" if y == 0 else f"--window={x},{y},{w},{h}")
        if self.lintel:
            bearing, rows = self.lintel
            arguments.append(f"--lintel={bearing},{rows}")
        return arguments + [f"--band={row}" for row in self.bands]


def run(wall, *options, exit_code=0):
    command = [os.environ["PROGRAM"], *wall.arguments(), *options]
    outcome = subprocess.run(command, capture_output=True, text=True, timeout=60)
    assert outcome.returncode == exit_code, outcome.stderr
    return outcome


def squares(rects, grown=0):
    return [
        (x + i, y + j)
        for x, y, w, h in rects
        for i in range(-grown, w + grown)
        for j in range(-grown, h + grown)
    ]


class Picture:
    """What the program's SVG of a wall shows."""

    def __init__(self, wall):
        run(wall, "-o", "wall.svg")
        root = ElementTree.parse("wall.svg").getroot()
        self.bricks = [
            (rect.get("class"), *(int(rect.get(name)) for name in ("x", "y", "width")))
            for rect in root.iter(SVG + "rect")
            if rect.get("class") not in (None, "lintel")
        ]
        self.lintels = [
            tuple(int(rect.get(name)) for name in ("x", "y", "width", "height"))
            for rect in root.iter(SVG + "rect")
            if rect.get("class") == "lintel"
        ]
        self.texts = [text.text for text in root.iter(SVG + "text")]
        self.counts = Counter(kind for kind, *_ in self.bricks)
        self.dark = {(x, y) for kind, x, y, _ in self.bricks if kind == "dark_header"}


def read_rows(lines, width):
    """Lays the listed rows, and returns each piece as (kind, left, row, width)."""
    pieces = []
    for y, line in enumerate(lines):
        label, *words = line.split(" ")
        x = 0
        for word in words:
            gap, lintel, count, letter = WORD.fullmatch(word).groups()
            kind, w = KINDS[letter] if letter else ("lintel", int(gap or lintel))
            for _ in range(int(count or 1)):
                if not gap:
                    pieces.append((kind, x, y, w))
                x += w
        assert (label, x) == (f"{y + 1}:", width), line
    return pieces


def check_rows(picture, masonry):
    covered = [(x + i, y) for _, x, y, w in picture.bricks for i in range(w)]
    covered += squares(picture.lintels)
    assert len(covered) == len(masonry) and set(covered) == masonry, "a row isn't filled exactly"


def check_lintels(wall, picture, masonry, brickwork):
    if not wall.lintel:
        assert not picture.lintels, "a lintel wasn't asked for"
        return

    above_openings = {(x, y + 1) for x, y in squares(wall.openings)}
    assert not above_openings & brickwork, "a brick is on an opening"
    bearing, _ = wall.lintel
    for x, y, w, _ in picture.lintels:
        ends = [(end, y - 1, bearing, 1) for end in (x, x + w - bearing)]
        assert set(squares(ends)) <= masonry, "a lintel's end rests on nothing"


def check_joints_and_cuts(bricks, brickwork):
    joints = {(x, y) for _, x, y, _ in bricks if (x - 1, y) in brickwork}
    assert not any((x, y + 1) in joints for x, y in joints), "two joints line up"
    assert all(w == 2 for kind, _, _, w in bricks if kind == "dark_header"), "a dark brick is cut"
    assert not any(w % 2 and {(x, y), (x + w, y)} <= joints for _, x, y, w in bricks), "a stray cut"


def room_for_dark(wall, picture):
    """Returns the places for a header's left half, so each edge to its right is one unit nearer."""
    width, height = wall.width - 2 * wall.margin - 1, wall.height - wall.plinth - wall.top
    inside = squares([(wall.margin, wall.plinth, width, height)])
    obstacles = [(x - 1, y, w + 1, h) for x, y, w, h in (*wall.openings, *picture.lintels)]
    return set(inside) - set(squares(obstacles, grown=wall.margin))


def check_borders(picture, room):
    assert picture.dark <= room, "a dark header is in a border"


def check_bands_are_unbroken(wall, picture, room):
    pairs = ({(x, row - 1), (x + 1, row - 1)} for row in wall.bands for x in range(wall.width))
    assert all(pair & picture.dark for pair in pairs if pair <= room), "a band is broken"


def check_diamonds(wall, picture, room):
    """Returns the number of complete diamonds."""
    radius = wall.diamond - 1
    outline = {(s * (radius - abs(j)), j) for j in range(-radius, radius + 1) for s in (-1, 1)}

    def centers(headers):
        tips = ((x, y + radius) for x, y in headers)
        return [(x, y) for x, y in tips if all((x + i, y + j) in headers for i, j in outline)]

    drawn = len(centers(picture.dark))
    by_shift = Counter(((x - y) % (2 * radius), (x + y) % (2 * radius)) for x, y in centers(room))
    assert drawn == max(by_shift.values(), default=0), "another shift has more diamonds"
    heading = picture.texts[0].replace(",", "")
    assert heading.startswith(f"{drawn} complete diamond"), heading
    return drawn


def check_table(picture):
    table = [text.replace(",", "") for text in picture.texts[picture.texts.index("red") :]]
    sizes = sorted(Counter((w, h) for _, _, w, h in picture.lintels).items())
    expected = [picture.counts[kind] for kind, _ in KINDS.values()]
    expected += [len(picture.bricks)] + [count for _, count in sizes]
    assert table[2::3] == [str(count) for count in expected], table
    assert table[19::3] == [f"lintel {w} by {h}" for (w, h), _ in sizes], table


def check_list(wall, picture, listed):
    heading, *lines, total = listed
    stone = [("lintel", x, y + j, w) for x, y, w, h in picture.lintels for j in range(h)]
    pieces = sorted(picture.bricks + stone, key=lambda piece: (piece[2], piece[1]))
    counts = [f"{picture.counts[kind]}{letter}" for letter, (kind, _) in KINDS.items()]
    assert read_rows(lines, wall.width) == pieces
    assert heading == picture.texts[0], heading
    assert total.split() == ["total:"] + counts


def check_bands_change_no_other_row(wall, listed):
    if not wall.bands:
        return

    plain = run(replace(wall, bands=()), "--rows").stdout.splitlines()
    for row, (line, before) in enumerate(zip(listed[:-1], plain)):  # The totals do change.
        assert row in wall.bands or line == before, line


def check(wall):
    """Checks a wall's picture and list, and returns the number of complete diamonds."""
    picture = Picture(wall)
    listed = run(wall, "--rows").stdout.splitlines()
    masonry = set(squares([(0, 0, wall.width, wall.height)])) - set(squares(wall.openings))
    brickwork = masonry - set(squares(picture.lintels))
    room = room_for_dark(wall, picture)

    check_rows(picture, masonry)
    check_lintels(wall, picture, masonry, brickwork)
    check_joints_and_cuts(picture.bricks, brickwork)
    check_borders(picture, room)
    check_bands_are_unbroken(wall, picture, room)
    check_bands_change_no_other_row(wall, listed)
    check_table(picture)
    check_list(wall, picture, listed)
    return check_diamonds(wall, picture, room)


def test_house_front():
    door, windows = (52, 0, 18, 32), ((14, 16, 18, 15), (90, 16, 18, 15))
    house = Wall(width=122, height=43, openings=(door, *windows))
    bordered = replace(house, plinth=4, top=2, margin=2, lintel=(2, 2))
    assert check(house) == 24
    assert check(bordered) == 6
    assert check(replace(house, bands=(43, 1, 16, 17, 33))) == 24
    assert check(replace(bordered, bands=(4, 5, 16, 33, 42))) == 6


def test_english_bond():
    openings = ((12, 0, 14, 18), (60, 12, 10, 8))
    assert check(Wall(width=90, height=25, openings=openings, bond="L/S", diamond=5)) == 31


def test_wall_that_is_all_door():
    assert check(Wall(width=9, height=5, openings=((0, 0, 9, 5),), bond="L", diamond=1_000)) == 0


def test_long_garden_wall():
    """It's about 300 meters long, with a hundred openings."""
    openings = tuple((20 + 53 * i, i % 4 * 7, 9 + i % 11, 20) for i in range(100))
    garden = Wall(width=5_400, height=48, openings=openings, bond="LLLS", diamond=9)
    check(garden)
    check(replace(garden, plinth=3, top=1, margin=2, lintel=(3, 2)))


def test_largest_walls():
    largest = Wall(width=1_000, height=500)
    openings = ((100, 0, 300, 200), (500, 50, 400, 150))
    check(largest)
    check(replace(largest, openings=openings, plinth=9, top=4, margin=3, lintel=(50, 20)))
    check(Wall(width=500_000, height=1, bond="LSLS"))
    check(Wall(width=1, height=500_000, bond="LS/SL"))


def test_wall_that_is_all_bands():
    """Every other row has a closer at each end."""
    wall = Wall(width=1_000, height=500, bands=tuple(range(1, 501)))
    assert run(wall, "--rows").stdout.endswith("total: 0L 0S 0T 500Q 249750D\n")


def test_thousands_of_bands_in_the_plinth():
    """They're given from the top down, and are warned of from the bottom up."""
    rows = range(1, 20_000)
    wall = Wall(width=25, height=20_000, plinth=19_999)
    plain = run(wall, "--rows")
    banded = run(replace(wall, bands=tuple(reversed(rows))), "--rows")
    warnings = "".join(f"diamonds: --band {row} has no room for a dark header\n" for row in rows)
    assert (banded.stdout, banded.stderr) == (plain.stdout, plain.stderr + warnings)


def test_wall_given_in_millimeters():
    """It's refused, and leaves the last picture as it was."""
    run(Wall(width=100, height=20), "-o", "wall.svg")
    before = Path("wall.svg").read_bytes()
    for out in ("wall.svg", "new.svg"):
        refusal = run(Wall(width=10_000, height=2_000), "-o", out, exit_code=2)
        assert refusal.stdout == "" and "500,000" in refusal.stderr
    assert Path("wall.svg").read_bytes() == before and not Path("new.svg").exists()


for name, test in list(globals().items()):
    if name.startswith("test_"):
        test()
