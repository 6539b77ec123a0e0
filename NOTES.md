# Notes

## Open questions about the spec
None.

## Rules that must always hold
1. Bricks and lintels together fill every row exactly: no gap, no overlap, and nothing in an opening or past the wall's end.
2. No vertical joint stands directly on another. A joint is where two bricks meet, so the side of an opening or the end of a lintel isn't one, and a joint may carry on its line.
3. Every dark brick is a whole header on the lattice or in a band, with neither half in a border, and the lattice misses no other that there's room for.
4. No other shift of the lattice would give more complete diamonds, clear of the borders and lintels.
5. A brick is only cut where it touches the wall's end, an opening or a lintel.
6. The picture shows the wall that was laid, and its counts are those of the picture. The list of rows shows the very same wall.
7. Two spellings of one bond, by the README's two rules, lay the very same bricks on every wall.
8. A wall is refused for its size just when its width times its height is over 500,000. A refusal prints no picture or list, and neither creates nor changes the `-o` file.
9. With `--lintel`, no brick sits directly on an opening, and each lintel's ends rest on BEARING units of brick or stone.
10. A band changes no brick in any other row, and changes neither the lattice's shift nor the number of complete diamonds.
11. No value that's given to an option is dropped for another without a word.
12. Each band that's asked for either has a dark header in its row or gets a warning, and never both.

## Other rules
- A height is a count of rows: a brick is 4 long, 2 wide and 1 high.
- Every shift of the lattice fits, and the bond gives way to it: the bond slides by a quarter brick if it must, and only to the right, and a stretcher in a dark header's way becomes two headers.
- A diamond is complete when every header of its outline is there, so a small window that's wholly inside the outline, with its lintel and its margin, doesn't spoil it. Losing a header to a border or a lintel does. "The most complete diamonds" are the greatest number of them.
- Of shifts with equally many complete diamonds, the one that's nearest to being symmetric about the wall's middle wins. That's the distance to the nearest column of diamonds plus the distance to the nearest row of them. If that ties too, any of them may win.
- The wall's middle is halfway between its ends, and halfway between the plinth and the top border.
- If no shift leaves a diamond complete, the wall is still drawn or listed, with one diamond at its middle and a warning on standard error. The exit code is 0.
- The bond starts at the wall's left end and runs on behind the openings. Every other row is moved along by about half its shortest repeat, and always by an odd number, so even a bond of only stretchers laps by a quarter.
- Cut bricks are three quarters long, and drawn paler. A one-quarter closer is only used between an edge and a dark header, or for a pier that's one unit wide.
- Where a stretcher and a header would both do, the row takes the one that bridges the corner of an opening. A dark header, a nearby edge or a second corner can still put a joint in line with the opening's side. A stretcher isn't split for a corner that can't be bridged.
- Openings may touch each other and the wall's edges. Whether the wall would stand, on a narrow pier under a joined lintel too, is left to the builder.
- A border is red brick, laid like the rest, and its bond slides with the rest. A margin that leaves no room for any dark header isn't refused.
- A band's headers fall in step with the lattice's, by rules 2 and 3, so with a margin under 2 a band may begin or end with a red closer, as in `Q 12D Q`. A pier that's 2 wide has no joint, so it takes a dark header whether it's in step or not.
- A band with no room for any dark header, as in the plinth, changes nothing, and is warned of but not refused. So is one whose only room is out of step with the lattice.
- Bricks meet a lintel exactly as they would a window in its place.
- An opening that's wholly under several others gets no lintel. One that's only partly under another gets a lintel that overlaps it, and so is refused.
- Lintels are checked before they're joined, so a refusal names an opening whose own lintel is at fault.
- The caption gives only the borders that aren't 0. Lintels are counted below the bricks' total, narrowest first, and joined ones count as one.
- The list's heading is the picture's, to the letter. Its other numbers have no commas, and it gives a gap at a row's end like any other.
- The counts are of pieces in the face of the wall, with nothing for waste or for a second leaf.
- An option that's wrongly repeated is refused before any value or the wall is looked at. The message calls `-o` by its long name, `--out`.
- No number may be over 1,000,000,000, so that nothing overflows. One that is gets its option's own message, and not the one about a wall's size. A wall that's too large is refused before its openings are looked at. Then come the borders, the lintels, and last a band that's above the wall.
