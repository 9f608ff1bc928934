# Magnet Pendulum Map
This is a science museum exhibit that fills a terminal. It shows a table from above, where a pendulum
hangs over a few colored magnets. The program tries a swing from every cell, and paints the cell in
the color of the magnet where the bob settles. Visitors move the magnets to see the calm pools and
their tangled borders change, and release a bob to see the map come true.

## Try it
In a terminal of 80 columns by 24 lines, build the program and start it.

    stet build
    tmp/main

1. Move a magnet. Press Tab to jump to the red one, and type `cLLc` to pick it up, carry it ten cells
   to the right and put it down.
2. Wait a few seconds, until the top right corner says "map finished".
3. Type `KK` to move the cursor up ten cells. The caption under the map says "From here the bob
   settles on the blue magnet."
4. Press Space to release the bob. When it has come to rest, the caption says "The bob settled on the
   blue magnet. Esc clears its path."
5. Press `q` to quit.

At another size the cells start from other places, so another magnet may win.

## The keys
| Key | What it does |
|-|-|
| Arrows, or `h` `j` `k` `l` | Move the cursor. With Shift, move five cells |
| `i` `o` | Magnify three times at the cursor, up to 729x, or go back a step |
| Space | Release the bob at the cursor. Esc clears its path |
| `a` | Add a magnet |
| `c` or Enter | Pick up the magnet at the cursor, or put it down |
| `x`, Delete or Backspace | Remove the magnet at the cursor |
| Tab | Jump to the next magnet |
| `+` `-` | Change the friction, from 0 to 10 |
| `n` | Start from the next of six arrangements |
| `u` | Take back the latest change, as far as the last twenty |
| `q` | Quit |

## Reading the map
Bright cells are finished, and deeper shades took longer to settle. Dark blocks are coarse guesses.
Gray means that the bob stalled away from every magnet, or never settled. It looks best in 256
colors, works in 16, and draws the map in letters under `NO_COLOR`.

A bob has *stalled* when it has come to rest in a hollow on open table, and would reach no magnet if
it were left to roll. One that only pauses or creeps goes on, and the magnet where it settles wins.

## Magnifying
A tangled border is made of stripes within stripes. `i` splits each cell into nine and paints the
view around the cursor again. The middle one starts its bob exactly where the old cell did, and the
others a third of the old width away. At 729x on an 80 by 24 screen, neighbors are 0.16 mm apart,
and can still end on different magnets. To see that, type `ihhhh`, `ilj`, `il`, `ilj`, `ill` and
`ilj`.

- Move the cursor past the edge to slide the view. Finished cells slide with it.
- A magnet that's out of view has its letter at the edge, with an arrow toward it, as in `←R`.
- Space shows the swing over the whole table, without the map, from a `+` where it began. The next
  command brings the magnified view back, and then does its usual job.
- `+` and `-` keep the view. Magnets are arranged on the whole map only, so go back with `o` first.
  Tab, `n`, `u` and a resize of the map go back by themselves.

## Taking back a change
Each `u` takes back one change: adding or removing a magnet, a step of friction, a run of `n`s, or a
whole carry, which a step of friction along the way splits in two. It goes back to 1x, ends any
carry and repaints. The cursor stays over the spot where it was last shown, even if a resize or `n`
had pushed it to an edge. There's no redo.

Presses of `n` are one run until there's another change or a `u`. So however long `n` is held, one
`u` brings back the table from before, and the next `n` offers what the first of them did.

## Narrow screens and slow links
Under 72 columns the caption takes two lines, and the map is a line shorter. A screen that's narrower
than 40 columns, or too short for the title, the map, the caption and the list of keys, may cut a
caption off.

A terminal sends an arrow as several bytes. On a very slow link, where they arrive more than 50 ms
apart, an arrow can be read as Esc and a letter, so that Up adds a magnet. `h`, `j`, `k` and `l` are
safe there.

## What's proved
- A bob that's released from a finished cell ends as the map has recorded, at every magnification. A
  starting point has one fate on a given table, so a cell agrees with the middle one of its nine.
- When the caption makes a promise, it's for the cell that a swinging bob left, or else for the
  cursor's cell. An unfinished cell promises nothing.
- Every swing ends. A magnet wins only a bob that has been slow for a whole second, and ends near it.
- Each turn at painting finishes another cell, and the map is finished only when every cell is.
- A change to the magnets, the friction, the map's size or the magnification leaves no color, no guess
  and no swing.
- Zooming and sliding change neither the magnets nor the friction, and a slide keeps every finished
  cell that stays in view.
- Taking back restores the magnets and the friction from before the latest change, and keeps the
  cursor over its spot. A carry or a run of `n`s counts as one change, and the last twenty are kept.
- No two magnets are closer than half a meter, and each is within 6 m of the pivot and on the whole
  map. Jumping again and again reaches them all.
- Each magnet has its own letter, the first of its name. In xterm's usual 256 or 16 colors, its cells
  have the color that it's named for, and a neutral cell has no hue. A guess is darker than a finished
  cell with the same outcome.

## What's only tested
- The forces are only tested, and so are the bob's starting place and the judgment that it can't
  climb out of a hollow. So it isn't proved that a captured bob would never leave, that a stalled one
  would reach no magnet, or that one at rest is always judged to have settled.
- Tests check which key does what, where the cursor and the view go, and which arrangement comes next.
- Tests read the screen for the colors, letters, paths, title, captions and list of keys, and check
  that the terminal is put back at the end.
- Tests check that the timer finishes the map, and that keys are answered while it paints. On the
  slowest map at 200 by 55, half must be answered within 250 ms, and all within a second.

No proof rules out a panic. If one happens during a key or a frame, that key or frame is undone and the
last line says so.
