# Notes

## Open questions about the spec
- **What is a cell?** Here it's half of a character, the upper or the lower, so that cells are square
  and the map has twice the detail. The cursor moves by these cells.
- **May a coarse color be wrong?** Here it may, since it's borrowed from a cell nearby. It's drawn
  darker than any finished cell, and promises nothing.

## Rules that must always hold
1. A bob that I release from a finished cell ends where that cell's color promised.
2. A magnet wins only once the bob has really settled on it. A swing that stalls elsewhere, or never
   settles, gets the neutral mark.
3. After I change something, I never see a color or a path from before the change.
4. My keys work at once, even while the map is painting.
5. Every swing ends, and if I leave the map alone, every cell gets finished.
6. I can always tell the magnets apart and reach them: no two share a color or a place, and none is
   lost off the screen.
