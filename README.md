# Diamonds in a Brick Wall

Lays a brick bond around doors and windows, and fits a lattice of dark headers into it, shifted to
keep as many diamonds complete as it can. It writes an SVG elevation, with the bricks counted by
color and cut, or a list of the rows to build from.

Build it with `stet build`, and then:

    tmp/main --width 122 --height 43 --door 52,18,32 --window 14,16,18,15 --window 90,16,18,15 -o wall.svg
    tmp/main --width 90 --height 25 --door 12,14,18 --bond L/S --diamond 5 > english.svg
    tmp/main --width 90 --height 25 --door 12,14,18 --plinth 4 --top 2 --margin 2 --lintel 2,2 --rows

Everything is measured in quarter bricks from the bottom left corner. A long face (a stretcher) is 4
wide, a short one (a header) is 2, and a row is 1 high.

| Option | Meaning |
|-|-|
| `--width N`, `--height N` | The size of the wall, in quarter bricks and rows. Its width times its height may be at most 500,000, as in 1,000 by 500, whatever its openings |
| `--door LEFT,WIDTH,HEIGHT` | An opening on the ground. Repeat it for more |
| `--window LEFT,BOTTOM,WIDTH,HEIGHT` | An opening at any height. Repeat it for more |
| `--bond FACES` | Long (`L`) and short (`S`) faces, with `/` between rows, from the bottom up. Every other row is moved along for you. `LS` is Flemish and the default, `L/S` English, `LLS` monk and `LLLS` Flemish garden wall |
| `--diamond N` | Dark headers along each side of a diamond: 3 or more, and 7 by default. It comes out 2N wide and 2N − 1 high |
| `--plinth N`, `--top N` | Keep dark headers out of the bottom N rows and the top N rows. Both are 0 by default, and they have to leave a row between them |
| `--margin N` | Keeps dark headers out of the N units at each end of the wall, and on all four sides of each opening and lintel. It's 0 by default |
| `--lintel BEARING,ROWS` | Puts a stone lintel on each opening, ROWS high and reaching BEARING units past each side. Both are at least 1. One `--lintel` serves every opening, so they can't have different sizes |
| `--band ROW` | Lays that row as dark headers. Rows are numbered as in the list, from 1 to the wall's height. Repeat it for more |
| `--rows` | Lists the rows as text, in place of the picture |
| `-o FILE`, `--out FILE` | Saves the picture or the list in place of printing it |

Only `--door`, `--window`, `--band` and `--rows` may be repeated. Any other option is refused if it's
given more than once, even with the same value, and `-o` and `--out` are one option.

A bond is laid the same however it's spelled, though the caption gives it as it was written, in
capitals:
- A row counts as its shortest repeat. So `LSLS` is laid as `LS`, and `LL/SSSS` as `L/S`.
- The wall's second row, its fourth and so on are the ones that are moved along. If such a row's
  repeat is only that of the row beneath it, begun at another face, it's laid as if it were written
  like the row beneath. So `LS/SL` is laid as `LS`, `SL/LS` as `SL`, and `LLSLLS/SLL` as `LLS`. But
  `LS/LS/SL/SL` isn't `LS`, since its third row isn't one that's moved.

The plinth, the top and the margin are borders of plain red brick. A diamond that loses a header to a
border or a lintel isn't complete, and the lattice is shifted with that in mind.

A brick that's cut to a quarter is weak. A margin of 2 or more leaves no quarter, at a band's ends
too, except for a pier that's one unit wide. But a margin may cost diamonds. The first wall above has
36 quarters and 24 diamonds. `--margin 1` leaves 29 quarters and 15 diamonds, and `--margin 2` leaves
no quarter and 12 diamonds.

An opening with no wall directly above any of it gets no lintel, as when it reaches the top, or is a
door wholly under a fanlight. Lintels that start in the same row, and overlap or touch, become one.
A lintel may not leave the wall, or overlap an opening or a lintel that starts in another row. The
picture counts lintels by size, apart from the bricks.

A band stops at an opening or a lintel, and goes on beyond it, as in `7D (6) 7D`. Its headers are
counted with the lattice's, and it changes no other row and no diamond. To keep its joints off its
neighbors', it may begin or end with a red quarter, as in `Q 12D Q`, if the margin is under 2. The
borders stay plain: a band stops short of a margin, even under a window, and one in the plinth or the
top border lays nothing.

If a band's row ends up with no dark header at all, for whatever reason, it gets a warning on standard
error:

    diamonds: --band 3 has no room for a dark header

There's one line for each such row, lowest first, after any warning that no diamond is complete. The
picture or the list is still written, and the exit code is 0. A run that's refused, or can't write,
gives only its error.

The list has the picture's heading, a line for each row from 1 at the bottom, and the totals:

    8: T 2S D L [18] S D (6) S
    total: 14L 76S 1T 0Q 61D

A row reads from left to right. `L` is a stretcher, `S` a red header, `T` a three-quarter, `Q` a
quarter and `D` a dark header, and `2S` is two red headers side by side. `[18]` is a lintel 18 wide,
which is given in each of its rows, and `(6)` is a gap 6 wide.

It exits with 2 for bad input, such as a second `--lintel`, a wall that's too large, openings that
overlap or leave it, a lintel that doesn't fit, or a band that isn't one of its rows, and with 1 if
the picture or the list can't be written.

## What's proved
Of what it's given (src/wall.stet, src/lintels.stet, src/bond.stet and src/spelling.stet):
- The wall has the size, the openings and the borders that it was given. It's refused for its size
  just when its width times its height is over 500,000. Otherwise it's refused just when an opening
  leaves it, two overlap, the plinth and the top leave no row, or a lintel doesn't fit. The openings
  that a refusal names are at fault, or their own lintels are.
- The lintels are just those that the rules above call for, and there are none unless they're asked
  for.
- A bond is refused just when a row is empty or has anything but L and S, in upper or lower case.
  Its joints are where its letters put them, by the two rules above, with every other row moved
  along.

For every wall that it lays (src/plan.stet, src/proofs/plan.stet and src/proofs/lintels.stet):
- It's laid for the wall, the bond, the diamond size and the bands that it was given.
- Any other spelling of its bond, by the two rules above, lays the very same bricks.
- A band changes no brick in any other row, doesn't move the lattice, and doesn't change the number
  of complete diamonds.
- The bands that are picked for a warning are just those whose rows have no dark brick, each once
  and lowest first. Printing the warnings is only tested.
- Bricks and lintels together fill every row exactly, with no gap, no overlap and nothing in an
  opening.
- With lintels, no brick sits directly on an opening, and each end of a lintel has BEARING units of
  brick or stone directly under it. Lintels that are joined count as one, so the wall between their
  openings may be narrower than that. Nothing checks that the wall would stand.

And of its bricks. Here a lintel counts as an opening. An edge is an end of the wall or the side of
an opening, and a pier is the part of a row between two edges.
- No vertical joint stands directly on another. A joint is where two bricks meet, so an edge isn't
  one.
- Every dark brick is a whole header on the lattice or in a band, with neither half in a border.
  Every place on the lattice that has room for such a header gets one.
- A band has no red in it, except in a border, or for one unit beside a border or an edge. Its
  headers are in step with the lattice's in that row, except on a pier that's 2 wide.
- A cut brick always touches an edge. One that's cut to a quarter has either a dark header or
  another edge on its other side.
- With a margin of 2 or more, the only quarters are piers that are one unit wide.
- The bricks follow the bond, which slides one unit to the right if the lattice needs that. The bond
  gives way to three kinds of brick: a dark header, a cut brick, and a stretcher that bridges the
  corner of an opening. A joint is only added beside one of those. It's only left out where one of
  those lies across it, or where one brick makes a whole pier.
- A joint only falls just above or below an opening's corner if it's beside one of those three.
- The count of complete diamonds, which are clear of the borders, is right, and no other shift of the
  lattice has more.
- No shift with as many is nearer to being centered. If no diamond can be complete, one is at the
  middle of the wall, to within half a unit each way. The middle is halfway between the plinth and
  the top border.

These proofs start after the options have been read, and stop before the picture or the list is
written. They cover the runs that finish, and don't rule out a crash.

## What's only tested
- Reading the options, refusing one that's repeated and passing them on, the messages and the exit
  codes, and that a refusal leaves the `-o` file alone.
- That a band outside the wall is refused, and that one with no room for a dark header leaves its
  row as it was.
- The warnings. The tests run the command on generated walls, and expect one for just those bands
  that have no `D` in the list.
- The picture and its counts. The tests read the SVG of generated walls back into shapes on the page,
  and check the place of each brick, lintel, door, window and ruler mark, that nothing else covers
  the wall, the colors and the table, and that each text fits on the page in a wide font. They don't
  check where the bars inside an opening are.
- The list, and that it shows the same wall as the picture. The tests lay generated walls from their
  lists, and compare each piece with the SVG's.
- That bricks meet a lintel exactly as they would a window in its place.
- That the best centered shift is also the nearest to being symmetric, as a mirror shows it.

test/run.py runs the built program, on the largest walls among others. From the SVG alone, it checks
the rows, the joints, the dark and cut bricks, the borders, the lintels, the bands, the number of
diamonds and the counts again, and then compares the list with it.
