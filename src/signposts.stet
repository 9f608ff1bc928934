// The letters at a magnified view's edge, which point to the magnets outside it.
import ./app { Direction }
import ./characters { Character, cells_per_character, character_of }
import ./grid { Cell, Grid }
import ./inks
import ./tabletop { Hue, Tabletop }
import ./viewport { Viewport }

// It takes two characters, from `place` rightward.
pub data Signpost { hue: Hue, side: Direction, place: Character }

pub fn Signpost.text(self) -> Text {
  letter = inks.magnet_letter(@hue)
  match @side {
    :left => "←{letter}"
    :right => "{letter}→"
    :up => "↑{letter}"
    :down => "↓{letter}"
  }
}

fn right_of(place: Character) -> Character { Character { ..place, column: place.column + 1 } }

fn distance(a: Character, b: Character) -> Int {
  (a.column - b.column).abs() + cells_per_character * (a.line - b.line).abs()
}

// Returns where a line from the view's middle to this cell leaves the view, and on which side.
fn way_out(grid: Grid, cell: Cell) -> (Direction, Character) {
  require not grid.has(cell)

  // These are in half cells.
  (across, down) = (2 * cell.column + 1 - grid.columns, 2 * cell.row + 1 - grid.rows)
  (sideways, upright) = (across.abs() * grid.rows, down.abs() * grid.columns)
  area = grid.columns * grid.rows
  exit = Cell {
    column: (grid.columns + across * area / max(sideways, upright)) / 2,
    row: (grid.rows + down * area / max(sideways, upright)) / 2,
  }

  side: Direction = if sideways >= upright {
    if across < 0 { :left } else { :right }
  } else {
    if down < 0 { :up } else { :down }
  }

  (side, character_of(exit))
}

fn places_along(grid: Grid, side: Direction) -> List<Character> {
  (columns, lines) = (grid.columns - 1, grid.rows / cells_per_character)
  match side {
    :left => List.filled_by(lines, line => Character { column: 0, line })
    :right => List.filled_by(lines, line => Character { column: columns - 1, line })
    :up => List.filled_by(columns, column => Character { column, line: 0 })
    :down => List.filled_by(columns, column => Character { column, line: lines - 1 })
  }
}

// Returns the free place on that side that's nearest to `exit`, or else the nearest on any side. If
// none is free, it's the nearest on that side after all.
fn best_place(grid: Grid, side: Direction, exit: Character, taken: Set<Character>) -> Character {
  candidates = Direction.all.flat_map(edge => places_along(grid, edge).map(place => (edge, place)))
  (_, best) = candidates.min_by(((edge, place)) => {
    (taken.has(place) or taken.has(right_of(place)), edge != side, distance(place, exit))
  }) else panic("a map is at least two columns wide")

  best
}

// Returns a signpost for each magnet that's out of view, clear of what's `taken` and of each other.
pub fn for_view(
  viewport: Viewport,
  tabletop: Tabletop,
  take taken: Set<Character>,
) -> List<Signpost> {
  var signposts = List<Signpost>()
  for hue in Hue.all {
    spot = tabletop.magnet(hue) else continue
    cell = viewport.cell_nearest(spot.fine())
    if viewport.grid.has(cell) { continue }
    (side, exit) = way_out(viewport.grid, cell)
    place = best_place(viewport.grid, side, exit, taken)
    taken.extend([place, right_of(place)])
    signposts.push(Signpost { hue, side, place })
  }

  signposts
}
