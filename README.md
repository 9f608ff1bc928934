# Magnet Pendulum Map
A full-screen terminal exhibit. A pendulum hangs over a few colored magnets, seen from above. The
program tries a swing from every cell, and paints the cell in the color of the magnet where the bob
settles. Move the magnets and watch the pools and their tangled borders change.

    stet build
    tmp/main

| Key | What it does |
|-|-|
| Arrows, or `h` `j` `k` `l` | Move the cursor. With Shift, move five cells |
| `i` `o` | Magnify three times at the cursor, up to 729x, or go back a step |
| Space | Release the bob at the cursor. Esc clears its path |
| `a` | Add a magnet |
| `c` or Enter | Pick up the magnet at the cursor, or put it down |
| `x`, Delete or Backspace | Remove the magnet at the cursor |
| Tab | Jump to the next magnet |
| `+` `-` | Change the friction, from 0 to 10 |
| `n` | Start from the next of six arrangements |
| `u` | Take back the latest change, as far as the last twenty |
| `q` | Quit |

Bright cells are finished, and deeper shades took longer to settle. Dark blocks are coarse guesses.
Gray means that the bob stalled away from every magnet, or never settled. It looks best in 256
colors, works in 16, and draws the map in letters under `NO_COLOR`.

A bob has *stalled* when it has come to rest in a hollow on open table, and would reach no magnet if
it were left to roll. One that only pauses or creeps goes on, and the magnet where it settles wins.

Under 72 columns the caption takes two lines, and the map is a line shorter. A screen that's narrower
than 40 columns, or too short for the title, the map, the caption and the list of keys, may cut a
caption off.

A terminal sends an arrow as several bytes. On a very slow link, where they arrive more than 50 ms
apart, an arrow can be read as Esc and a letter, so that Up adds a magnet. `h`, `j`, `k` and `l` are
safe there.

## Magnifying
A tangled border is made of stripes within stripes. `i` splits each cell into nine and paints the
view around the cursor again. The middle one starts its bob exactly where the old cell did, and the
others a third of the old width away. At 729x on an 80 by 24 screen, neighbors are 0.16 mm apart,
and can still end on different magnets. To see that, type `ihhhh`, `ilj`, `il`, `ilj`, `ill` and
`ilj`.

- Move the cursor past the edge to slide the view. Finished cells slide with it.
- A magnet that's out of view has its letter at the edge, with an arrow toward it, as in `←R`.
- Space shows the swing over the whole table, without the map, from a `+` where it began. The next
  command brings the magnified view back, and then does its usual job.
- `+` and `-` keep the view. Magnets are arranged on the whole map only, so go back with `o` first.
  Tab, `n`, `u` and a resize of the map go back by themselves.

## Taking back a change
Each `u` takes back one change: adding or removing a magnet, a step of friction, a run of `n`s, or a
whole carry, which a step of friction along the way splits in two. It goes back to 1x, ends any
carry and repaints. The cursor stays over the spot where it was last shown, even if a resize or `n`
had pushed it to an edge. There's no redo.

Presses of `n` are one run until there's another change or a `u`. So however long `n` is held, one
`u` brings back the table from before, and the next `n` offers what the first of them did.

## What's proved
The proofs are about the exhibit's rules. Which key does what, and putting the result on the screen,
are only tested. No proof rules out a panic.

- **The promise.** A bob that's released from a finished cell ends just as the map has recorded for
  that cell, at every magnification. While the bob swings, the caption gives the promise of the cell
  that it left, and otherwise that of the cursor's cell, unless it's telling of a carried magnet or
  a refused key. An unfinished cell promises nothing.
- **Settling and stalling.** A swing ends once the bob has stayed under 3 cm/s for a whole second
  and is judged unable to climb out of its hollow. A magnet within 15 cm then wins, and with none
  that near, the bob has stalled. Any other swing ends after five minutes, as never settled. The
  forces and that judgment are only tested. So it isn't proved that a stalled bob would reach no
  magnet, that a captured one would never leave, or that a bob at rest is always judged to have
  settled.
- **Changes.** Every finished cell, and the swing being shown, belong to the present magnets,
  friction, map size and view. A change to the magnets, the friction, the size or the magnification
  leaves no color, no guess and no swing. Moving just the cursor keeps the map, unless the view
  slides. At 1x, so do jumping to a magnet, picking it up and putting it down.
- **Magnifying.** A starting point has one fate on a given table, however the view got there. The
  middle one of a cell's nine has that cell's starting point, so the two agree, and the others are
  exactly a third of its width away. That the bob is really let go from that point is only tested.
- **Zooming and sliding.** Zooming in keeps the cursor's place on the screen and its starting point.
  It's refused exactly when the view is at 729x or a magnet is carried, and zooming out exactly at
  1x. A slide keeps every finished cell that stays in view. Neither changes the magnets or the
  friction, no view reaches past the whole map, and no magnet is carried or changed while magnified.
  Where zooming out puts the cursor, and how far a view slides, are only tested.
- **Taking back.** `n`, and anything else that alters the magnets or the friction, counts as one
  change, and nothing else does. A carry counts once, until the magnet is put down or something else
  changes. Presses of `n` count once, however many there are, until something else changes or
  they're taken back. The last twenty changes are kept. Taking back is refused exactly when none is
  left. Otherwise it undoes just the latest: the magnets, the friction and the place among the six
  arrangements are exactly as they were, with a blank map at 1x, no carry and no swing. The map
  never comes back closer, and the cursor is on the cell that has the spot where it was last shown.
  Just which scale the map comes back at, and what `n` offers next, are only tested.
- **Finishing.** Working out a cell always ends, each turn at painting finishes another cell, and
  the map counts as finished only when every cell is. That the timer keeps giving those turns is
  only tested.
- **Colors.** In 256 colors and in 16, a magnet's cells look like the color that it's named for, and
  every other cell is black, gray or white. A guess is darker than a finished cell with the same
  outcome, and no cell has the cursor's color, though in 16 colors both differences can be slight.
  This assumes xterm's usual palette, which a terminal's theme can change.
- **Letters.** Each magnet has its own letter, the first of its name. Without colors, the map shows
  that capital exactly where the magnet has won both of a character's cells, unless the cursor, a
  path or a label covers them.
- **Magnets.** No two are closer than half a meter, and each is within 6 m of the pivot and inside
  the whole map, whatever is carried or resized. Adding or removing one touches no other. At 1x,
  adding one is refused only if there's no color or no room for it.
- **Reaching a magnet.** Pressing Tab again and again visits every magnet in turn. The magnet that's
  removed is the one just jumped to or being carried, or else the nearest that's in the cursor's
  cell or within half a meter. That `c` picks up that same magnet, and which magnet the first Tab
  goes to, are only tested.

## What's only tested
- That each ending is what a bob does when it's left to roll, on drawn tables, on ridges and gentle
  slopes, and in crowds of magnets.
- Which key does what, which cell the cursor is on, and how it and a carried magnet move.
- That the cursor and each color on the screen are where a plain model of zooming and sliding puts
  them. The letters at a magnified view's edge, the picture of a swing over the whole table and
  leaving it, and that `n` and a resize go back to 1x.
- Putting each color, letter, magnet and path at the right place on the screen, the title, the
  caption, the refusals' words, and choosing the palette for a terminal.
- That from 40 columns up every caption is shown whole, a new one leaves the map alone, and the list
  of keys keeps each key beside its word.
- That each arrangement gives every magnet a pool, and that a watched swing is over in half a minute.
- That the terminal is put back at the end.
- That keys are answered while the map paints. On a simulated clock, a frame has to stop painting
  after 30 ms. In the built program, on the slowest map at 200 by 55, whole and magnified, half of
  the keys have to be answered within 250 ms and all within a second, which leaves room for a busy
  machine. Measured by hand, it takes up to 30 ms at that size, and about 100 ms at 480 by 135.

## What's checked as it runs
Arithmetic and indexes that the compiler can't prove safe, that an arrangement's magnets fit on the
table, and that the bob's place is a number that can be drawn. If one of these fails during a key or
a frame, that key or frame is undone and the last line says so.
