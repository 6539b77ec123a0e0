# Notes

## Rules that must always hold
1. Bricks and lintels together fill every row exactly: no gap, no overlap, and nothing in an opening or past the wall's end.
2. No vertical joint stands directly on another. A joint is where two bricks meet, so the side of an opening or the end of a lintel isn't one, and a joint may carry on its line.
3. Every dark brick is a whole header on the lattice or in a band, with neither half in a border, and the lattice misses no other that there's room for.
4. No other shift of the lattice would give more complete diamonds, clear of the borders and lintels.
5. A brick is only cut where it touches the wall's end, an opening or a lintel.
6. The picture shows the wall that was laid, and its counts are those of the picture. The list of rows shows the very same wall.
7. Two spellings of one bond, by the README's two rules, lay the very same bricks on every wall.
8. A wall is refused for its size just when its width times its height is over 500,000. A refusal prints no picture or list, and neither creates nor changes the `-o` file.
9. With `--lintel`, no brick sits directly on an opening, and each lintel's ends rest on BEARING units of brick or stone.
10. A band changes no brick in any other row, and changes neither the lattice's shift nor the number of complete diamonds.
11. No value that's given to an option is dropped for another without a word.
12. Each band that's asked for either has a dark header in its row or gets a warning, and never both.

## Other rules
- Every shift of the lattice counts as one that fits, since the bond gives way to it. A stretcher in a dark header's way becomes two headers.
- A diamond is complete when every header of its outline is there, so a small window that's wholly inside the outline, with its lintel and its margin, doesn't spoil it.
- How near a shift is to being centered is the distance from the wall's middle to the nearest column of diamonds, plus the distance to the nearest row of them. If shifts tie on that and on their complete diamonds, any of them may win.
- The bond starts at the wall's left end, and runs on behind the openings and through the borders, where it slides with the rest. Every other row is moved along by about half its shortest repeat, and always by an odd number, so even a bond of only stretchers laps by a quarter.
- Where a stretcher and a header would both do, the row takes the one that bridges the corner of an opening. A stretcher isn't split for a corner that can't be bridged.
- Openings may touch each other and the wall's edges. But with `--lintel`, one that's partly under other openings and partly under wall is refused, since its lintel would overlap them.
- A margin that leaves no room for any dark header isn't refused.
- In the picture, cut bricks are paler, and the caption gives only the borders that aren't 0. Lintels are counted below the bricks' total, narrowest first.
- The list's numbers have no commas, except in its heading. It gives a gap at a row's end like any other.
- The counts are of pieces in the face of the wall, with nothing for waste or for a second leaf.
- No number may be over 1,000,000,000, so that nothing overflows.
- Of several faults, only the first in this order is reported: an option that's wrongly repeated, a bad value such as a number over that limit, a wall that's too large, the openings, the borders, the lintels, and a band that's above the wall.
