# Diamonds in a Brick Wall

This program plans a garden wall with a pattern of dark diamonds in its brickwork. You give it the
wall's size and its doors and windows. It works out where every brick goes, and then draws the wall
as an SVG picture with the bricks counted by color and cut, or lists the rows for you to build from.

A brick in a wall shows either its long side, called a *stretcher*, or its short end, called a
*header*. The order in which they repeat along the rows is the *bond*. The diamonds are outlined by
dark headers, which stand on crossing diagonal lines called the *lattice*. The program shifts the
lattice to keep as many diamonds complete as it can, and never puts one vertical joint on another.

## A first wall
Everything is measured in quarter bricks, or *units*, from the wall's bottom left corner. A stretcher
is 4 wide, a header is 2 wide, and a row is 1 high.

These commands build the program, and list a wall that's 30 wide and 9 high, with 5 headers along
each side of a diamond. Its door starts 12 from the left, is 6 wide and 4 high, and has a stone
*lintel* across its top.

    stet build
    tmp/main --width 30 --height 9 --diamond 5 --door 12,6,4 --lintel 1,1 --rows

The program prints this:

    1 complete diamond
    1: T S D S T (6) T D 2S T
    2: 2S 2D 2S (6) S 2D 2S D
    3: T D S D T (6) Q D S D S D Q
    4: 2D L 2D (6) D 2S 2D S
    5: Q D 3S D [8] L S D T
    6: 2D L 2D 2S 2D 2S 2D S
    7: T D S D S D S D S D S D S D Q
    8: 2S 2D 2S 2D L 2D 2S D
    9: T S D L S D 3S D 2S T
    total: 5L 45S 10T 4Q 47D

The list has the same heading as the picture, then a line for each row, and then the totals. Row 1 is
at the bottom of the wall, and each row reads from left to right.

| Symbol | Meaning |
|-|-|
| `L` | A red stretcher (a long face) |
| `S` | A red header (a short face) |
| `D` | A dark header |
| `T` | A red brick that's cut to three quarters |
| `Q` | A red brick that's cut to one quarter, which is also called a *closer* |
| `2S` | Two red headers side by side, and likewise for other numbers and letters |
| `(6)` | A gap that's 6 wide, for a door or a window |
| `[8]` | A lintel that's 8 wide. It's given in each of its rows |

To get the picture, leave out `--rows`. This command draws a house front with a door and two windows,
and saves it as wall.svg, which you can open in a browser:

    tmp/main --width 122 --height 43 --door 52,18,32 --window 14,16,18,15 --window 90,16,18,15 -o wall.svg

## Options
Only `--width` and `--height` are required. Doors and windows are both called *openings*.

| Option | Meaning |
|-|-|
| `--width N`, `--height N` | The size of the wall, in quarter bricks and rows. Its width times its height may be at most 500,000, as in 1,000 by 500, whatever its openings |
| `--door LEFT,WIDTH,HEIGHT` | An opening on the ground. Repeat it for more |
| `--window LEFT,BOTTOM,WIDTH,HEIGHT` | An opening at any height. Repeat it for more |
| `--bond FACES` | Long (`L`) and short (`S`) faces, with `/` between rows, from the bottom up. Every other row is moved along for you. `LS` is Flemish and the default, `L/S` English, `LLS` monk and `LLLS` Flemish garden wall |
| `--diamond N` | Dark headers along each side of a diamond: 3 or more, and 7 by default. It comes out 2N wide and 2N − 1 high |
| `--plinth N`, `--top N` | Keep dark headers out of the bottom N rows and the top N rows. Both are 0 by default, and they have to leave a row between them |
| `--margin N` | Keeps dark headers out of the N units at each end of the wall, and on all four sides of each opening and lintel. It's 0 by default |
| `--lintel BEARING,ROWS` | Puts a stone lintel on each opening, ROWS high and reaching BEARING units past each side. Both are at least 1. One `--lintel` serves every opening, so they can't have different sizes |
| `--band ROW` | Lays that row as dark headers. Rows are numbered as in the list, from 1 to the wall's height. Repeat it for more |
| `--rows` | Lists the rows as text, in place of the picture |
| `-o FILE`, `--out FILE` | Saves the picture or the list in place of printing it |

Only `--door`, `--window`, `--band` and `--rows` may be repeated. Any other option is refused if it's
given more than once, even with the same value, and `-o` and `--out` are one option.

## The fine points
### Borders
The plinth, the top and the margin are borders of plain red brick. A diamond that loses a header to a
border or a lintel isn't complete, and the lattice is shifted with that in mind.

A brick that's cut to a quarter is weak. A margin of 2 or more leaves no quarter, at a band's ends
too, except for a *pier* that's one unit wide. A pier is the part of a row between two *edges*, and
an edge is an end of the wall or the side of an opening or a lintel.

A margin may cost diamonds. The house front above has 36 quarters and 24 diamonds. `--margin 1`
leaves 29 quarters and 15 diamonds, and `--margin 2` leaves no quarter and 12 diamonds.

### Lintels
An opening with no wall directly above any of it gets no lintel, as when it reaches the top, or is a
door wholly under a fanlight. Lintels that start in the same row, and overlap or touch, become one.
A lintel may not leave the wall, or overlap an opening or a lintel that starts in another row. The
picture counts lintels by size, apart from the bricks.

### Bands
A band is a row that's laid as dark headers. It stops at an opening or a lintel, and goes on beyond
it, as in `7D (6) 7D`. Its headers are counted with the lattice's, and it changes no other row and no
diamond. They fall in step with the lattice's, to keep the band's joints off its neighbors'. So if
the margin is under 2, a band may begin or end with a red quarter, as in `Q 12D Q`. The borders stay
plain: a band stops short of a margin, even under a window, and one in the plinth or the top border
lays nothing.

### Spelling a bond
A bond is laid the same however it's spelled, though the picture's caption gives it as it was
written, in capitals:
- A row counts as its shortest repeat. So `LSLS` is laid as `LS`, and `LL/SSSS` as `L/S`.
- The wall's second row, its fourth and so on are the ones that are moved along. If such a row's
  repeat is only that of the row beneath it, begun at another face, it's laid as if it were written
  like the row beneath. So `LS/SL` is laid as `LS`, `SL/LS` as `SL`, and `LLSLLS/SLL` as `LLS`. But
  `LS/LS/SL/SL` isn't `LS`, since its third row isn't one that's moved.

### Warnings and errors
The program warns on standard error if no shift leaves a diamond complete. After that, it warns once
for each band whose row has no dark header, lowest first. Such a band may be in a border, or its only
room may be out of step with the lattice. This command gets both warnings:

    tmp/main --width 26 --height 7 --plinth 3 --band 3 -o wall.svg

They read:

    diamonds: no shift leaves a diamond complete. One is 14 wide and 13 high
    diamonds: --band 3 has no room for a dark header

The picture or the list is still written, and the exit code is 0. A run that's refused, or can't
write, gives only its error.

The program exits with 2 for bad input, such as a second `--lintel`, a wall that's too large,
openings that overlap or leave it, a lintel that doesn't fit, or a band that isn't one of its rows.
It exits with 1 if the picture or the list can't be written.

## What's proved
`stet prove` proves the rules below for every input. The proofs start after the options have been
read, and stop before the picture or the list is written. They cover the runs that finish, and don't
rule out a crash.

These rules are about what the program accepts. Their claims are in src/wall.stet, src/lintels.stet,
src/bond.stet and src/spelling.stet.
- The wall has the size, the openings and the borders that it was given. It's refused for its size
  just when its width times its height is over 500,000. Otherwise it's refused just when an opening
  leaves it, two overlap, the plinth and the top leave no row, or a lintel doesn't fit. The openings
  that a refusal names are at fault, or their own lintels are.
- The lintels are just those that the rules above call for, and there are none unless they're asked
  for.
- A bond is refused just when a row is empty or has anything but L and S, in upper or lower case.
  Its joints are where its letters put them, by the two rules of spelling, with every other row
  moved along.

These rules hold for every wall that it lays. Their claims are in src/plan.stet, src/proofs/plan.stet
and src/proofs/lintels.stet.
- It's laid for the wall, the bond, the diamond size and the bands that it was given.
- Any other spelling of its bond, by the two rules of spelling, lays the very same bricks.
- A band changes no brick in any other row, doesn't move the lattice, and doesn't change the number
  of complete diamonds.
- The bands that are picked for a warning are just those whose rows have no dark brick, each once
  and lowest first. Printing the warnings is only tested.
- Bricks and lintels together fill every row exactly, with no gap, no overlap and nothing in an
  opening.
- With lintels, no brick sits directly on an opening, and each end of a lintel has BEARING units of
  brick or stone directly under it. Lintels that are joined count as one, so the wall between their
  openings may be narrower than that. Nothing checks that the wall would stand.

These rules hold for the bricks and the diamonds, and in them a lintel counts as an opening. Their
claims are in src/plan.stet and src/proofs/plan.stet, in terms that src/rows.stet and src/shift.stet
define.
- No vertical joint stands directly on another. A joint is where two bricks meet, so an edge isn't
  one.
- Every dark brick is a whole header on the lattice or in a band, with neither half in a border.
  Every place on the lattice that has room for such a header gets one.
- A band has no red in it, except in a border, or for one unit beside a border or an edge. Its
  headers are in step with the lattice's in that row, except on a pier that's 2 wide.
- A cut brick always touches an edge. One that's cut to a quarter has either a dark header or
  another edge on its other side.
- With a margin of 2 or more, the only quarters are piers that are one unit wide.
- The bricks follow the bond, which slides one unit to the right if the lattice needs that. The bond
  gives way to three kinds of brick: a dark header, a cut brick, and a stretcher that bridges the
  corner of an opening. A joint is only added beside one of those. It's only left out where one of
  those lies across it, or where one brick makes a whole pier.
- A joint only falls just above or below an opening's corner if it's beside one of those three.
- The count of complete diamonds, which are clear of the borders, is right, and no other shift of the
  lattice has more.
- No shift with as many is nearer to being centered. If no diamond can be complete, one is at the
  middle of the wall, to within half a unit each way. The middle is halfway between the plinth and
  the top border.

## What's only tested
`stet test --scripts` runs the tests. They check these things, which aren't proved:
- Reading the options, refusing one that's repeated and passing them on, the messages and the exit
  codes, and that a refusal leaves the `-o` file alone.
- That a band outside the wall is refused, and that one with no room for a dark header leaves its
  row as it was.
- The warnings. The tests run the command on generated walls, and expect one for just those bands
  that have no `D` in the list.
- The picture and its counts. The tests read the SVG of generated walls back into shapes on the page,
  and check the place of each brick, lintel, door, window and ruler mark, that nothing else covers
  the wall, the colors and the table, and that each text fits on the page in a wide font. They don't
  check where the bars inside an opening are.
- The list, and that it shows the same wall as the picture. The tests lay generated walls from their
  lists, and compare each piece with the SVG's.
- That bricks meet a lintel exactly as they would a window in its place.
- That the best centered shift is also the nearest to being symmetric, as a mirror shows it.

test/run.py runs the built program, on the largest walls among others. From the SVG alone, it checks
the rows, the joints, the dark and cut bricks, the borders, the lintels, the bands, the number of
diamonds and the counts again, and then compares the list with it.
