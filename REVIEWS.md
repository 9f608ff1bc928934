# Reviews

## 2027-01-07, after `u` was added
No bug found.

### What I tried
Apart from the last, these were typed into the built program on a terminal.
- Random visits at five screen sizes, mixing moves, carries, adding, removing, friction, `n`, zooms,
  slides and `u`. I compared 360 finished maps, about 940,000 cells, with a separate model of the
  keys, whose bobs were left to roll for up to six minutes. Every color and cursor agreed, and 44
  watched bobs ended as promised.
- `u` with nothing to take back, from 729x, over a magnified swing, past twenty changes, and after a
  resize. README.md's tour to 729x.
- Resizing to shapes from 0 by 0 to 500 by 4 and 3 by 200, with keys at each. Held keys, a key typed
  before the first screen, a paste and odd escape sequences.
- The longest swing over the slowest map. It took 21 s at 80 by 24 and 30 s at 480 by 135, where
  keys took up to 130 ms with its whole path showing.
- The judgment that a bob can't climb out, which isn't proved. In a scratch copy of the physics, none
  of 860,000 swings on 21,000 drawn tables, many of them crowded or far out, named a magnet that the
  bob then left, or gave the neutral mark to a bob that settled on one in time.

### For the owner to decide
1. **After the screen narrows, `u` can move the cursor.** At 80 by 24, type `LLLLLax`, and resize to
   40 by 24. The cursor's spot, 4.5 m right of the pivot, is now off the map, so the cursor is shown
   at the edge, 2.4 m out, and the caption promises yellow. `u` zooms out to bring green back, and
   the cursor returns to 4.5 m, where the caption promises green. The ticket says that the cursor
   stays over the same spot. It does go back to where the visitor left it, and a test expects that,
   but it doesn't stay where it was last shown.
2. **A held `n` can still wipe out an arrangement for good.** Type `a`, and then hold `n` for 21
   repeats, which is under a second at 30 a second. `u` stops at the second arrangement, and the
   table with green is gone. That's the ticket's limit of twenty, but also the loss that it set out
   to prevent. One stray `q` loses the table too, since nothing is saved.
