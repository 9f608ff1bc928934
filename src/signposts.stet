// The letters at a magnified view's edge, which point to the magnets outside it.
import ./app { App, Direction }
import ./grid { Cell, Grid }
import ./inks
import ./picture { cells_per_character }
import ./tabletop { Hue }

// A character of the map.
pub data Place { column: Int, line: Int }

// It takes two characters, from `place` rightward.
pub data Signpost { hue: Hue, side: Direction, place: Place }

pub fn Signpost.text(self) -> Text {
  letter = inks.initials(:captured(@hue)).0
  match @side {
    :left => "←{letter}"
    :right => "{letter}→"
    :up => "↑{letter}"
    :down => "↓{letter}"
  }
}

fn place_of(cell: Cell) -> Place {
  Place { column: cell.column, line: cell.row.floor_div(cells_per_character) }
}

fn Place.next(self) -> Place { Place { column: @column + 1, line: @line } }

fn Place.distance(self, other: Place) -> Int {
  (@column - other.column).abs() + cells_per_character * (@line - other.line).abs()
}

// Returns where a line from the view's middle to this cell leaves the view, and on which side.
fn way_out(grid: Grid, cell: Cell) -> (Direction, Place) {
  require not grid.has(cell)

  // These are in half cells.
  (across, down) = (2 * cell.column + 1 - grid.columns, 2 * cell.row + 1 - grid.rows)
  (sideways, upright) = (across.abs() * grid.rows, down.abs() * grid.columns)
  area = grid.columns * grid.rows
  exit = Cell {
    column: (grid.columns + across * area / max(sideways, upright)) / 2,
    row: (grid.rows + down * area / max(sideways, upright)) / 2,
  }

  side: Direction = if sideways >= upright {
    if across < 0 { :left } else { :right }
  } else {
    if down < 0 { :up } else { :down }
  }

  (side, place_of(exit))
}

fn places_along(grid: Grid, side: Direction) -> List<Place> {
  (columns, lines) = (grid.columns - 1, grid.rows / cells_per_character)
  match side {
    :left => List.filled_by(lines, line => Place { column: 0, line })
    :right => List.filled_by(lines, line => Place { column: columns - 1, line })
    :up => List.filled_by(columns, column => Place { column, line: 0 })
    :down => List.filled_by(columns, column => Place { column, line: lines - 1 })
  }
}

// Returns the free place on that side that's nearest to `exit`, or else the nearest on any side. If
// none is free, it's the nearest on that side after all.
fn best_place(grid: Grid, side: Direction, exit: Place, taken: Set<Place>) -> Place {
  candidates = Direction.all.flat_map(edge => places_along(grid, edge).map(place => (edge, place)))
  (_, best) = candidates.min_by(((edge, place)) => {
    (taken.has(place) or taken.has(place.next()), edge != side, place.distance(exit))
  }) else panic("a map is at least two columns wide")

  best
}

// Returns a signpost for each magnet that's out of view.
pub fn for_view(app: App) -> List<Signpost> {
  viewport = app.basins.viewport
  var taken = Set<Place>(), outside = List<(Hue, Cell)>()
  for across in -1..=1 {
    for down in -1..=1 { taken.add(place_of(app.cursor_cell().moved(across, down))) }
  }

  for hue in Hue.all {
    spot = app.basins.tabletop.magnet(hue) else continue
    cell = viewport.cell_nearest(spot.fine())
    if viewport.grid.has(cell) {
      for across in -1..=1 { taken.add(place_of(cell.moved(across, 0))) }
    } else {
      outside.push((hue, cell))
    }
  }

  var signposts = List<Signpost>()
  for (hue, cell) in outside {
    (side, exit) = way_out(viewport.grid, cell)
    place = best_place(viewport.grid, side, exit, taken)
    taken.extend([place, place.next()])
    signposts.push(Signpost { hue, side, place })
  }

  signposts
}
