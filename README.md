# Magnet Pendulum Map
A full-screen terminal exhibit. A pendulum hangs over a few colored magnets, seen from above. The
program tries a swing from every cell, and paints the cell in the color of the magnet where the bob
settles. Move the magnets and watch the pools and their tangled borders change.

    stet build
    tmp/main

| Key | What it does |
|-|-|
| Arrows, or `h` `j` `k` `l` | Move the cursor. With Shift, move five cells |
| Space | Release the bob at the cursor. Esc clears its path |
| `a` | Add a magnet |
| `c` or Enter | Pick up the magnet at the cursor, or put it down |
| `x`, Delete or Backspace | Remove the magnet at the cursor |
| Tab | Jump to the next magnet |
| `+` `-` | Change the friction, from 0 to 10 |
| `n` | Start from the next of six arrangements |
| `q` | Quit |

Bright cells are finished, and deeper shades took longer to settle. Dark blocks are coarse guesses.
Gray means that the bob stalled away from every magnet, or never settled. It looks best in 256
colors, works in 16, and draws the map in letters under `NO_COLOR`.

A bob has *stalled* when it has come to rest in a hollow on open table, and would reach no magnet if
it were left to roll. One that only pauses or creeps goes on, and the magnet where it settles wins.

## What's proved
Each proof is about calls that return, so none of them rules out a panic.

- **The promise.** A bob that's released from a finished cell ends just as the map has recorded for
  that cell. The caption names that ending: for the cell that the bob left while it swings, and for
  the cursor's cell otherwise. It gives way while a magnet is carried, or after a refused key. An
  unfinished cell promises nothing. Which cell the cursor is on, and putting the caption on the
  screen, are only tested.
- **Settling and stalling.** A swing ends just when the bob has stayed under 3 cm/s for a whole second
  and is judged unable to climb out of its hollow, or else after five minutes, as never settled. In
  the first case a magnet wins if the bob is within 15 cm of it, and the bob has stalled only if it's
  that near to none. So a slow second alone never ends a swing. The judgment itself is only tested,
  and so are the forces. It isn't proved that a stalled bob would reach no magnet, that a captured one
  would never leave, or that one at rest is always judged so.
- **Changes.** Every finished cell, and the swing being shown, belong to the present magnets,
  friction and map size. A change to any of those leaves no color, no guess and no swing. Moving an
  empty cursor, jumping to a magnet, picking it up and putting it down keep the map.
- **Finishing.** Working out a cell always ends, each turn at painting finishes another cell, and
  the map counts as finished only when every cell is. That the timer keeps giving those turns is
  only tested.
- **Colors.** In 256 colors and in 16, a magnet's cells look like the color that it's named for,
  and nothing else has a hue. A guess is darker than a finished cell with the same outcome, and no
  cell has the cursor's color, though in 16 colors both differences can be slight. That's by a model
  of xterm's usual palette, which a terminal's theme can change.
- **Letters.** Each magnet has its own letters, which begin its name. Without colors, two cells that
  no mark covers get its capital just when it has won both.
- **Magnets.** No two are closer than half a meter, and each is within 6 m of the pivot and inside
  the map, whatever is carried or resized. Adding one is refused only for want of a color or of
  room, and adding or removing one touches no other. From one magnet, Tab goes to the next, which
  is then the one that the cursor would grab. Anywhere else, it grabs the nearest magnet that's in
  its cell or within half a meter.

## What's only tested
- That each ending is what a bob does when it's left to roll, on drawn tables, on ridges and gentle
  slopes, and in crowds of magnets.
- Which key does what, and how the cursor and a carried magnet move.
- Putting each color, letter, magnet and path at the right place on the screen, the title, the
  refusals' words, and choosing the palette for a terminal.
- That each arrangement gives every magnet a pool, and that a watched swing is over in half a minute.
- That the terminal is put back at the end.
- That keys are answered while the map paints. On a simulated clock, a frame has to stop painting
  after 30 ms. In the built program, on the slowest map at 200 by 55, half of the keys have to be
  answered within 250 ms and all within a second, which leaves room for a busy machine. Measured by
  hand, it takes up to 30 ms at that size, and about 100 ms at 480 by 135.

## What's checked as it runs
Arithmetic and indexes that the compiler can't prove safe, that an arrangement's magnets fit on the
table, and that the bob's place is a number that can be drawn. If one of these fails during a key or
a frame, that key or frame is undone and the last line says so.
