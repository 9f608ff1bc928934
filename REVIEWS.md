# Reviews

## 2027-01-07, after `u` was added
No bug found.

### What I tried
Apart from the last, these were typed into the built program on a terminal.
- Random visits at five screen sizes, mixing moves, carries, adding, removing, friction, `n`, zooms,
  slides and `u`. I compared 360 finished maps, about 940,000 cells, with a separate model of the
  keys, whose bobs were left to roll for up to six minutes. Every color and cursor agreed, and 44
  watched bobs ended as promised.
- `u` with nothing to take back, from 729x, over a magnified swing, past twenty changes, and after a
  resize. README.md's tour to 729x.
- Resizing to shapes from 0 by 0 to 500 by 4 and 3 by 200, with keys at each. Held keys, a key typed
  before the first screen, a paste and odd escape sequences.
- The longest swing over the slowest map. It took 21 s at 80 by 24 and 30 s at 480 by 135, where
  keys took up to 130 ms with its whole path showing.
- The judgment that a bob can't climb out, which isn't proved. In a scratch copy of the physics, none
  of 860,000 swings on 21,000 drawn tables, many of them crowded or far out, named a magnet that the
  bob then left, or gave the neutral mark to a bob that settled on one in time.

### For the owner to decide
1. **After the screen narrows, `u` can move the cursor.** At 80 by 24, type `LLLLLax`, and resize to
   40 by 24. The cursor's spot, 4.5 m right of the pivot, is now off the map, so the cursor is shown
   at the edge, 2.4 m out, and the caption promises yellow. `u` zooms out to bring green back, and
   the cursor returns to 4.5 m, where the caption promises green. The ticket says that the cursor
   stays over the same spot. It does go back to where the visitor left it, and a test expects that,
   but it doesn't stay where it was last shown.
2. **A held `n` can still wipe out an arrangement for good.** Type `a`, and then hold `n` for 21
   repeats, which is under a second at 30 a second. `u` stops at the second arrangement, and the
   table with green is gone. That's the ticket's limit of twenty, but also the loss that it set out
   to prevent. One stray `q` loses the table too, since nothing is saved.

## 2027-01-07, a second look
No bug found. The two points above are still for the owner, and I have none to add.

### What I tried
I looked at the terminal around the program, and at what's drawn over the map. Apart from the last,
these were run on the built program.
- Ctrl-Z and `fg` while magnified, a resize while suspended and then `u`, four signals, and closing
  the terminal. Pipes on either side, and ten settings of `TERM`, `NO_COLOR` and the like.
- A terminal that stops reading for 20 s, and one at 115,200 baud, where a key took about 2 s to show
  while the map painted.
- Bursts of up to 1,500 arrows, as from a mouse wheel, at three sizes. None was misread as a letter.
- 83,000 random keys and resizes in one run of seven minutes. Nothing panicked, and memory stayed
  near 5 MB. A finished map that's left alone uses no processor time.
- 1,025 views at six sizes, against a separate model of where each magnet's letter goes, with 3,349
  letters at an edge. On 164 finished maps, 256 colors, 16 and none agreed cell for cell, and so did
  the caption's promise. The title at 13 widths, from 12 to 100.
- The shallowest hollows on a magnet. A scratch copy of the physics picked them from 30 million
  crowded tables, and ran 110,000 swings from in and around them. No magnet won a bob that then left
  it, and with any friction, no bob that settled on one in time got the neutral mark. No hollow's
  bottom lay more than 13.8 cm from its magnet.

### Seen, but not counted as bugs
- **With no friction, a bob that's only just trapped on a crowded magnet is gray.** At 80 by 24, put
  five magnets alone at (77, 40), (73, 37), (71, 41), (77, 35) and (71, 31), and set the friction to 0.
  From the first, type `iii`, `h` 23 times and `k` 21 times. The caption says that the bob doesn't
  settle, though in the scratch copy it stays under 3 cm/s and within 14 cm of red for an hour. This
  is the shallow hollow that NOTES.md allows for, and the bob really does rock for ever.
- **An arrow whose bytes arrive 100 ms apart is read as Esc and a letter,** so Up adds a magnet, which
  `u` can take back. At 60 ms it was still an arrow. Only a very poor link would do that.
