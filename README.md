# Magnet Pendulum Map
A full-screen terminal exhibit. A pendulum hangs over a few colored magnets, seen from above. The
program tries a swing from every cell, and paints the cell in the color of the magnet where the bob
settles. Move the magnets and watch the pools and their tangled borders change.

    stet build
    tmp/main

| Key | What it does |
|-|-|
| Arrows, or `h` `j` `k` `l` | Move the cursor. With Shift, move five cells |
| Space | Release the bob at the cursor. Esc clears its path |
| `a` | Add a magnet |
| `c` or Enter | Pick up the magnet at the cursor, or put it down |
| `x`, Delete or Backspace | Remove the magnet at the cursor |
| Tab | Jump to the next magnet |
| `+` `-` | Change the friction, from 0 to 10 |
| `n` | Start from the next of six arrangements |
| `q` | Quit |

Bright cells are finished, and deeper shades took longer to settle. Dark blocks are coarse guesses.
Gray means that the bob stalled away from every magnet, or never settled. It looks best in 256
colors, works in 16, and draws the map in letters under `NO_COLOR`.

## What's proved
- A bob that's released from a finished cell ends just as the map has recorded for that cell.
- A magnet wins only when the bob is on it and has been nearly still for an unbroken run of steps,
  and such a bob always has a winner. That the limits for this are strict enough is only tested.
- Every finished cell, and the swing being shown, belong to the present magnets, friction and screen
  size.
- Working out a cell always ends, and the map counts as finished only when every cell is.
- A magnet's bright colors are never the ones chosen for a guess, a neutral cell or another magnet.
- No two magnets are closer than half a meter.

## What's only tested
- The forces, and that a bob which counts as settled would never have escaped later.
- The keys, the captions, and putting each color, magnet and path at the right place on the screen.
- That magnets stay in view after a resize, and that the terminal is put back at the end.
- That keys are answered while the map paints. Measured by hand, that takes up to 30 ms on a screen
  of 200 by 55, and about 100 ms on one of 480 by 135.
