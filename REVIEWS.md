# Reviews

The owner has settled questions 1 to 8 below. A band that lays nothing now gets a warning (2), a
second `--lintel` is refused (5), and README.md says which margin leaves no quarter (7). On the rest,
the program stays as it is.

## 2027-01-08, after `--band`
No bug found.

### What was tried
- 12,000 random command lines, against a brute-force model written for this review. They had touching
  and stacked openings, narrow piers, borders, lintels and bands. 3,316 were rightly refused. On the
  other 8,684, these were all right: the rows, the joints, the cuts, the lintels, the number of
  diamonds, the choice among ties, the bands, and a respelling of the bond. The list, the SVG and its
  table agreed.
- The 23 given cases, and a look at README's first wall with borders, lintels and three bands.
- Odd values, such as `--band` with 0, -1, 3.0, `3,4`, nothing or 20 digits, other options at
  1,000,000,000, a bond that isn't UTF-8, a wall of 1 by 1, and one that's all door. None panicked.
- `-o` through links, and to a pipe, a folder and a missing folder, and printing to a full device. A
  failed write exits with 1, and a refusal leaves the file alone.
- The largest walls. They take 0.3 s or less, even with 50,000 bands or a bond of 120,000 letters.
  With 100 windows one takes 0.6 s, with 1,000 it takes 4 s, and with 10,000, which no real wall has,
  21 s.

### For the owner to decide
README.md or NOTES.md gives each of these, so none is a bug. Add `--rows` to see them.

1. **Should a sill band run on under a window that has a margin?** The ticket names sill height as a
   usual place for a band, and has it stop only at an opening or a lintel. But the earlier ticket
   lets no dark header into a border, and that rule wins.
   `--width 34 --height 14 --diamond 4 --window 14,5,6,4 --margin 2 --band 5` gives
   `5: T 4D S L S L 4D T`, which is red for 12 units in the middle of a row with no opening.
2. **Should a band that lays nothing get a warning?**
   `--width 26 --height 14 --diamond 5 --plinth 3 --band 3` gives `3: L S L S L S L 2S`, and exits
   with 0 without a word. A builder who wants a band just above the plinth, and is one row out, gets
   counts to order by that have no band in them. The top border does the same.
3. **Should a band end in a quarter?** `--width 26 --height 9 --diamond 5 --band 2` turns
   `2: T 2D 2S 2D L 2D T` into `2: Q 12D Q`. That adds two of the closers that the earlier ticket
   calls weak, where `T 10D T` would keep the joints apart too.
4. **Should a wall that can't stand get a warning?**
   `--width 26 --height 12 --diamond 3 --window 0,5,26,2` lays five rows on nothing at all, and exits
   with 0 without a word.

## 2027-01-08, a second look
No bug found.

### What was tried
- 4,000 random command lines, on walls of up to 240 by 70, against builds of earlier commits: half
  from before `--band`, and half from before the borders. All agreed, byte for byte.
- The same walls with two bands, with their options shuffled, and with each opening cut into two
  that touch. Neither changed the list or the exit code.
- 286 pictures in an XML parser and in Chromium, with a wall 100,004 high and bonds of 400 letters
  among them. No text that was measured left the page or overlapped another. Four were looked at,
  with a fanlight, a joined lintel, slits and a window inside a diamond.
- 2,683 walls with a band. Each joint at an opening's corner had one of the reasons in NOTES.md, and
  the warning came just when no diamond was complete.
- 540 walls with a door in the middle. The lattice was lopsided on 226, and each time it had more
  complete diamonds than any symmetric shift, as SPEC.md asks.
- Eleven bonds, such as English garden wall, common and monk, read row by row.
- `-o` with four runs at once, killed at 100 moments, and stopped by a limit on a file's size. The
  file was always the old one or a whole new one, with nothing left beside it. It keeps its
  permissions, and `-o /dev/stdout >> FILE` appends. Odd names, and looping and dangling links.
- Slips such as `--band 2 3`, `--band --plinth 1`, `-o --rows`, `-o -` and `--width 1,000`. Each is
  refused with 2.

### For the owner to decide
These follow on from the four above, and none is a bug. Add `--rows` to see them.

5. **Should a second `--lintel` be refused?** The last one wins without a word, as it does for
   `--bond`, `--width` and `-o`, and neither README.md nor NOTES.md says so. A builder might give one
   after each opening:
   `--width 40 --height 14 --diamond 4 --door 6,10,8 --lintel 4,2 --window 26,4,6,4 --lintel 1,1`
   gives the door a lintel of 12 by 1, where 18 by 2 was meant.
6. **Should a joined lintel need its bearing between the openings too?** README.md names this gap.
   `--width 40 --height 12 --diamond 3 --window 6,3,12,4 --window 19,3,12,4 --lintel 4,1` rests the
   middle of a lintel 33 wide on a stack of four quarters, `(12) Q (12)`, with no warning.
7. **Should README.md say that a margin has to be 2 to keep the weak quarters away?** Its first wall
   has 36 with no margin, and none with `--margin 2`. With `--margin 1` it still has 29, though it
   drops from 24 diamonds to 15.
8. **Should the bond slide left where that fits better?** It only slides right.
   `--width 35 --height 12 --diamond 5 --bond L --plinth 3` lays its plain rows as `T S 7L S` and
   `S 7L S T`. That's two headers a row in a bond of stretchers, where `T 8L` and `8L T` would do.
