# Notes

## Open questions about the spec
None.

## Rules that must always hold
1. A bob that I release from a finished cell ends where that cell's color promised, at every
   magnification.
2. A magnet wins only a bob that has really settled on it, and would never leave. A swing that stalls
   elsewhere, or never settles, gets the neutral mark.
3. After I change something, I never see a color or a path from before the change.
4. My keys work at once, even while the map is painting.
5. Every swing ends, and if I leave the map alone, every cell gets finished.
6. I can always tell the magnets apart and reach them: no two share a color or a place, and none is
   lost off the whole map. One that's outside a magnified view has its letter at the edge.
7. If a bob that's left to roll would settle on a magnet within five minutes, its cell has that
   magnet's color, and never the neutral mark.
8. A starting point has one fate on a given table, however I zoom or slide to it. So a finished cell
   and the middle one of its nine always agree.
9. Zooming and sliding never change the magnets or the friction, and never show a cell as finished in
   another starting point's color.
10. After `u`, the friction and every magnet's color and place are exactly as they were before the
    change that it took back.
11. Each `u` that isn't refused takes back just one change, the latest that's left.
12. However long I hold `n`, one `u` brings back the table that I had before.
13. From 40 columns up, if there's room for the map, I can read the whole caption.
14. `u` leaves the cursor over the spot where I last saw it.

## Other rules
- A cell is half of a character, the upper or the lower, so that cells are square. The cursor moves
  by these cells.
- A coarse color is a guess that's borrowed from a cell nearby, so it may be wrong. It's drawn darker
  than a finished cell of that color, and promises nothing.
- A bob has settled on a magnet when it has stayed under 3 cm/s for a simulated second, within 15 cm
  of the magnet, in a hollow that it can't climb out of. The table is about 5 m deep.
- A bob has stalled when it has spent such a second in a hollow that keeps it at least 15 cm from
  every magnet. A slow second alone ends no swing, so a bob that pauses on a ridge rolls on.
- Painting keeps a key waiting for at most 30 ms, and the one cell that's being worked out.
- A swing that hasn't settled after five simulated minutes never settles. With no friction, that's
  nearly every swing. It's also what is said of a bob that's then balanced on a ridge, creeping, or
  rocking in a hollow so shallow that it might yet get out.
- A map with no friction may take minutes, since each swing runs its full time. Keys still work.
- A watched swing speeds up as it goes, so that the longest takes about half a minute. It may leave
  the screen and come back. A new release replaces it.
- There are at most six magnets, one of each color, and there may be none.
- A magnet can't go more than 6 m from the pivot. A carried one stops when it bumps into another, or
  into that limit, and the caption says why.
- The cursor grabs the nearest magnet that's in its cell or within half a meter, which is shown in
  square brackets. After Tab it's always the one that was jumped to.
- Magnets may share a character on a screen of under about 14 lines, or one that has zoomed far out.
  The one that the cursor would grab is shown on top, and Tab still reaches each.
- Under 72 columns the caption has two lines, broken between words, even if the second is blank. From
  72 up it has one. So a change of caption never resizes or repaints the map.
- From 40 columns up, the list of keys keeps each key on the same line as its word. Under 40 it breaks
  at any word, which can save the map a line.
- The reason for a refused key stays in the caption until the next command, even if a swing ends. One
  that's about a magnified view also goes when a resize ends that view.
- The bob hides the letter of the magnet that it rests on, until its path is cleared.
- Moving the cursor, picking a magnet up and putting it down keep the map. Each step of a carried
  magnet clears it, and so do a resize and each step of zoom, in or out.
- A resize that leaves the map's size the same, such as 80 by 3 to 80 by 4, changes nothing. Wherever
  these notes speak of a resize, they mean one that changes the map's size.
- A resize zooms out if that's needed to keep every magnet in view. A map is at least two columns wide
  and a line tall, so a screen with less room than that shows only part of it.
- `n` brings the arrangement's own friction, and replaces the visitor's table, which `u` can bring
  back. Nothing is saved between runs.
- 16 colors may be fainter than 256: a guess may be only a little darker than a finished cell, and
  the cursor faint on gray. `NO_COLOR` is the way out.
- Without colors, a character stands for two cells. It's a magnet's capital if both are finished and
  agree, `:` if they differ, `-` if both are neutral, and a small letter or `.` for a guess.
- The middle one of a cell's nine starts its bob exactly where that cell did, and the others a third of
  the old width away, never rounded to the millimeter.
- `i` puts the cursor on its cell's middle one, at the same place on the screen. `o` puts it on the cell
  that its own was split from, as near to that place as the whole map's edges allow.
- `i` at 729x, `i` while a magnet is carried and `o` at 1x are refused. At 1x a zoom clears the path,
  and a refused one leaves it, as any refused key does there.
- While magnified, the title gives the magnification, and from 60 columns a cell's width to two
  figures. Under 100 columns they take the place of the exhibit's name.
- From 80 columns up the title tells of `i` and `o`, and at 1x of `u`, so the map loses no line to them.
- A magnet outside a magnified view has an arrow and its letter at the edge, where a line to it from the
  view's middle leaves the view. It moves along the edge to keep clear of the cursor, a magnet or
  another letter, and around a corner only if its side is full. With no room at all, they overlap.
- While magnified, no magnet has square brackets, since none can be grabbed.
- A swing from a magnified view is shown over the whole table, with a ring and a `+` where it began.
  The magnified map goes on painting behind it, and the title still tells of that map.
- Any command but `q` ends that picture, even one that's then refused or has nothing to do. A key
  that's no command leaves it.
- With no magnets, Tab is refused and a magnified view stays.
- `u` reaches the last twenty changes. A change is adding or removing a magnet, a step of friction,
  a run of `n`s, or a carry, which a step of friction splits in two. There's no redo.
- Only another change or `u` ends a run of `n`s. Moving the cursor, zooming, a swing, a refused key, a
  resize, a carry with no step and any wait don't. A run is a change even if it ends on the same table.
- A carry is a change from its first step, even if the magnet ends where it began, or a move of five
  cells is stopped partway. A resize, a refused key, or `+` or `-` at its limit doesn't split it. An
  `x` or `n` that ends it is a second change.
- `u` goes back to 1x, ends any carry, clears the path and repaints, even if the table is the same.
  After a run of `n`s is taken back, `n` offers what the first of them did.
- If a resize or `n` leaves the cursor's spot off the map, the cursor is shown at the edge, and resizing
  back returns it to its spot. A `u` that isn't refused takes the middle of that edge cell as its spot.
- From a magnified view, `u` puts the cursor on the cell that has its spot, at the scale that `u` ends on.
- With nothing to take back, `u` is refused like any other key: the magnification, the map, a carry
  and a path at 1x all stay, and the picture of a swing from a magnified view ends.
- `u` brings back the whole map's old scale too, and so the very same map, unless the screen has been
  resized since the change. Then it may zoom out, to that scale or to keep every magnet in view, but
  never in, which could leave the cursor's spot off the map.
