# Notes

## Open questions about the spec
- **How high is a row?** The spec gives the wall in quarter-brick units, so heights use them too: a brick is 4 long, 2 wide and 1 high, and a height is a count of rows.
- **Which shifts fit?** Here all of them do. The bond gives way to the lattice: it slides by a quarter brick if it must, and a stretcher in a dark header's way becomes two headers. So the winner is the best of every shift.
- **When is a diamond complete?** When every header of its outline is there. A small window that's wholly inside the outline doesn't spoil it. "The most complete diamonds" is read as the greatest number of them.
- **Is the side of an opening a joint?** No: a joint is where two bricks meet. The sides of the wall and of its openings are meant to be straight.

## Rules that must always hold
1. Every row fills its span exactly: no gap, no overlap, and no brick in an opening or past the wall's end.
2. No vertical joint stands directly on another.
3. Every dark brick is a whole header on the lattice, and the lattice misses none that there's room for.
4. No other shift of the lattice would give more complete diamonds.
5. A brick is only cut where it touches the wall's end or an opening.
6. The picture shows the wall that was laid, and its counts are those of the picture.
