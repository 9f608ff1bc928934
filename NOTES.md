# Notes

## Open questions about the spec
None.

## Rules that must always hold
1. A bob that I release from a finished cell ends where that cell's color promised.
2. A magnet wins only a bob that has really settled on it, and would never leave. A swing that stalls
   elsewhere, or never settles, gets the neutral mark.
3. After I change something, I never see a color or a path from before the change.
4. My keys work at once, even while the map is painting.
5. Every swing ends, and if I leave the map alone, every cell gets finished.
6. I can always tell the magnets apart and reach them: no two share a color or a place, and none is
   lost off the screen.
7. If a bob that's left to roll would settle on a magnet within five minutes, its cell has that
   magnet's color, and never the neutral mark.

## Other rules
- A cell is half of a character, the upper or the lower, so that cells are square. The cursor moves
  by these cells.
- A coarse color is a guess that's borrowed from a cell nearby, so it may be wrong. It's drawn darker
  than a finished cell of that color, and promises nothing.
- A bob has settled on a magnet when it has stayed under 3 cm/s for a simulated second, within 15 cm
  of the magnet, in a hollow that it can't climb out of. The table is about 5 m deep.
- A bob has stalled when it has spent such a second in a hollow that keeps it at least 15 cm from
  every magnet. A slow second alone ends no swing, so a bob that pauses on a ridge rolls on.
- Painting keeps a key waiting for at most 30 ms, and the one cell that's being worked out.
- A swing that hasn't settled after five simulated minutes never settles. With no friction, that's
  nearly every swing. It's also what is said of a bob that's then balanced on a ridge, creeping, or
  rocking in a hollow so shallow that it might yet get out.
- A map with no friction may take minutes, since each swing runs its full time. Keys still work.
- A watched swing speeds up as it goes, so that the longest takes about half a minute. It may leave
  the screen and come back. A new release replaces it.
- There are at most six magnets, one of each color, and there may be none.
- A magnet can't go more than 6 m from the pivot. A carried one stops when it bumps into another, or
  into that limit, and the caption says why.
- The cursor grabs the nearest magnet that's in its cell or within half a meter, which is shown in
  square brackets. After Tab it's always the one that was jumped to.
- Magnets may share a character on a screen of under about 14 lines, or one that has zoomed far out.
  The one that the cursor would grab is shown on top, and Tab still reaches each.
- The reason for a refused key stays in the caption until the next command, even if a swing ends.
- The bob hides the letter of the magnet that it rests on, until its path is cleared.
- Moving the cursor, picking a magnet up and putting it down keep the map. Each step of a carried
  magnet clears it, and so does a resize.
- A resize zooms out if that's needed to keep every magnet in view. A map is at least two columns wide
  and a line tall, so a screen with less room than that shows only part of it.
- `n` brings the arrangement's own friction, and drops the visitor's changes. Nothing is saved.
- 16 colors may be fainter than 256: a guess may be only a little darker than a finished cell, and
  the cursor faint on gray. `NO_COLOR` is the way out.
- Without colors, a character stands for two cells. It's a magnet's capital if both are finished and
  agree, `:` if they differ, `-` if both are neutral, and a small letter or `.` for a guess.
