# Diamonds in a Brick Wall

Lays a brick bond around doors and windows, and fits a lattice of dark headers into it, shifted to
keep as many diamonds complete as it can. It writes an SVG elevation, with the bricks counted by
color and cut.

Build it with `stet build`, and then:

    tmp/main --width 122 --height 43 --door 52,18,32 --window 14,16,18,15 --window 90,16,18,15 -o wall.svg
    tmp/main --width 90 --height 25 --door 12,14,18 --bond L/S --diamond 5 > english.svg

Everything is measured in quarter bricks from the bottom left corner. A long face (a stretcher) is 4
wide, a short one (a header) is 2, and a row is 1 high.

| Option | Meaning |
|-|-|
| `--width N`, `--height N` | The size of the wall |
| `--door LEFT,WIDTH,HEIGHT` | An opening on the ground. Repeat it for more |
| `--window LEFT,BOTTOM,WIDTH,HEIGHT` | An opening at any height. Repeat it for more |
| `--bond FACES` | Long (`L`) and short (`S`) faces, with `/` between rows, from the bottom up. `LS` is Flemish and the default, `L/S` English, `LLS` monk and `LLLS` Flemish garden wall |
| `--diamond N` | Dark headers along each side of a diamond: 3 or more, and 7 by default. It comes out 2N wide and 2N − 1 high |
| `-o FILE` | Saves the picture in place of printing it |

It exits with 2 for bad input, such as openings that overlap or leave the wall, and with 1 if the
picture can't be written.

## What's proved
For every wall that it lays (the claims are on `Plan`, in src/plan.stet):
- Every row fills its span exactly, with no gap, no overlap and no brick in an opening.
- Wherever two bricks meet, no two meet at the same place in the row above or below.
- Dark bricks are whole headers, in just those places on the lattice that have room for one.
- A cut brick always touches an opening or an end of the wall.
- The count of complete diamonds is right, and no other shift of the lattice has more.

## What's only tested
Reading the options, following the bond, choosing among equal shifts, and the picture with its
counts. test/run.py checks the rules again on the SVG that the built program writes. Overflow and
indexes are checked at run time.
