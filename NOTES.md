# Notes

## Open questions about the spec
None.

## Rules that must always hold
1. A starting point has one fate on a given table, however I zoom or slide to it, and a finished cell
   shows the fate of its own. So a bob that I release there ends where the color promised.
2. A magnet wins a bob just when the bob, left to roll, settles on it within five minutes and would
   never leave. Any other swing gets the neutral mark.
3. After I change something, I never see a color or a path from before the change.
4. My keys work at once, even while the map is painting.
5. Every swing ends, and if I leave the map alone, every cell gets finished.
6. I can always tell the magnets apart and reach them: no two share a color or are closer than half a
   meter, and none is lost off the whole map. One that's outside a magnified view has its letter at
   the edge.
7. Zooming and sliding never change the magnets or the friction.
8. Each `u` that isn't refused takes back just one change, the latest that's left, even if that's an
   `n` that I held for ever so long. The friction and every magnet's color and place are then exactly
   as they were before it, and the cursor is over the spot where I last saw it.
9. From 40 columns up, if there's room for the map, I can read the whole caption.

## Other rules
### Swings
- A bob has settled once it has stayed under 3 cm/s for a simulated second, in a hollow that it can't
  climb out of. A magnet within 15 cm then wins. It has stalled if the hollow keeps it at least 15 cm
  from every magnet.
- A swing that hasn't settled after five simulated minutes never settles, even if the bob is then
  balanced on a ridge, creeping, or rocking in a hollow so shallow that it might yet get out. With no
  friction that's nearly every swing, so the map may take minutes.
- A watched swing speeds up as it goes, so that the longest takes about half a minute. It may leave
  the screen and come back. A new release replaces it.
- The bob hides the letter of the magnet that it rests on, until its path is cleared.

### The map
- The table is about 5 m deep. A cell is half of a character, the upper or the lower, so that cells
  are square. The cursor moves by these cells.
- A guess is borrowed from a cell nearby, so it may be wrong, and promises nothing.
- Painting keeps a key waiting for at most 30 ms, and the one cell that's being worked out.
- Moving the cursor keeps the map. At 1x, so do Tab, picking a magnet up and putting it down. Each step
  of a carried magnet, each step of zoom and a resize clear the map and the path.
- A resize counts only if it changes the map's size, which going from 80 by 3 to 80 by 4 doesn't. It
  zooms out if that's needed to keep every magnet in view.
- A map is at least two columns wide and a line tall, so a screen with less room shows only part of it.
- If a resize or `n` leaves the cursor's spot off the map, the cursor is shown at the edge, and resizing
  back returns it to its spot.
- No cell has the cursor's color, but in 16 colors the cursor may be faint on gray, and a guess only a
  little darker than a finished cell.
- Without colors, a character stands for two cells. It's a magnet's capital if both are finished and
  agree, `:` if they differ, `-` if both are neutral, and a small letter or `.` for a guess.

### Magnets
- There are at most six magnets, one of each color, and there may be none. Adding or removing one
  touches no other. At 1x, adding one is refused only if there's no color or no room for it.
- A magnet can't go more than 6 m from the pivot. A carried one stops when it bumps into another, or
  into that limit, and the caption says why.
- The cursor grabs the nearest magnet that's in its cell or within half a meter, which is shown in
  square brackets. After Tab it's always the one that was jumped to. While magnified there's none.
- Tab goes to the magnet after the one that the cursor would grab, or else to the first.
- Magnets may share a character on a screen of under about 14 lines, or one that has zoomed far out.
  The one that the cursor would grab is shown on top, and Tab still reaches each.
- `n` replaces the visitor's table, and brings the arrangement's own friction. Nothing is saved between
  runs.

### Magnifying
- `i` puts the cursor on its cell's middle one, at the same place on the screen. `o` puts it on the cell
  that its own was split from, as near to that place as the whole map's edges allow. A starting point
  is never rounded to the millimeter, and no view reaches past the whole map.
- `i` at 729x, `i` while a magnet is carried, `o` at 1x and Tab with no magnets are refused.
- A letter at the edge is where a line to its magnet from the view's middle leaves the view. It moves
  along the edge to keep clear of the cursor, a magnet or another letter, and around a corner only if
  its side is full. With no room at all, they overlap.
- Behind a swing that's shown over the whole table, the magnified map goes on painting, and the title
  still tells of it. The `+` has a ring. Any command but `q` ends that picture, even one that's then
  refused or has nothing to do. A key that's no command leaves it.

### Taking back
- A run of `n`s is a change even if it ends on the same table.
- A carry is a change from its first step, even if the magnet ends where it began, or a move of five
  cells is stopped partway. A resize, a refused key, or `+` or `-` at its limit doesn't split it. An
  `x` or `n` that ends it is a second change.
- `u` clears the map and the path, even if the table is the same.
- `u` brings back the whole map's old scale, and so the very same map, unless the screen has been
  resized since the change. Then it may zoom out, to that scale or to keep every magnet in view, but
  never in, which could leave the cursor's spot off the map.
- After `u`, a cursor that had been pushed to an edge has the middle of that edge cell as its spot. A
  magnified one has the middle of the cell that holds its spot, at the scale that `u` ends on.

### The title, the caption and the list of keys
- A refused key leaves the magnification, the map, a carry and a path at 1x as they were. Its reason
  stays in the caption until the next command, even if a swing ends. One that's about a magnified view
  also goes when a resize ends that view.
- A caption breaks between words. Under 72 columns it has its second line even if that's blank, so a
  new caption never resizes or repaints the map.
- From 40 columns up, the list of keys keeps each key on the same line as its word. Under 40 it breaks
  at any word, which can save the map a line.
- While magnified, the title gives the magnification, and from 60 columns a cell's width to two
  figures. Under 100 columns they take the place of the exhibit's name.
- From 80 columns up the title tells of `i` and `o`, and at 1x of `u`, so the map loses no line to them.
