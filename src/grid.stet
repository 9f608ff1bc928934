// The square cells that the screen divides the table into, centered on the pivot.
import ./tabletop { Spot, Tabletop }

// The grid shows at least this much of the table on every side of the pivot, in millimeters.
const least_view = 2400

// How many columns or rows a grid has. It takes two to show both sides of the pivot.
pub type Extent = Int where it >= least_extent
pub const least_extent = 2

// The width of a cell, in millimeters.
type Pitch = Int where it >= 1

// It may be outside the grid, as when the bob swings off the screen.
pub data Cell { column: Int, row: Int }

pub fn Cell.moved(self, across: Int, down: Int) -> Cell {
  Cell { column: @column + across, row: @row + down }
}

pub data Grid { columns: Extent, rows: Extent, pitch: Pitch }

// Returns a grid of this size, zoomed out if that's needed to show every magnet.
pub fn Grid.fitting(tabletop: Tabletop, columns: Extent, rows: Extent) -> Grid {
  claim result.columns == columns and result.rows == rows
  claim result.shows_every_magnet(tabletop)

  var pitch = max(pitch_to_show(least_view, columns), pitch_to_show(least_view, rows))
  for magnet in tabletop.magnets {
    spot = magnet else continue
    pitch = max(pitch, max(pitch_to_show(spot.x, columns), pitch_to_show(spot.y, rows)))
  }

  Grid { columns, rows, pitch }
}

fn pitch_to_show(offset: Int, cells: Extent) -> Pitch { offset.abs() / (cells / 2) + 1 }

// Whether a place on the table is between the grid's edges.
pub spec fn Grid.shows(self, spot: Spot) -> Bool {
  -(@columns / 2) * @pitch <= spot.x < (@columns - @columns / 2) * @pitch
    and -(@rows / 2) * @pitch <= spot.y < (@rows - @rows / 2) * @pitch
}

pub spec fn Grid.shows_every_magnet(self, tabletop: Tabletop) -> Bool {
  every magnet in tabletop.magnets {
    if magnet is some(spot) { @shows(spot) }
  }
}

pub spec fn Grid.is_no_closer_than(self, other: Grid) -> Bool {
  @columns == other.columns and @rows == other.rows and @pitch >= other.pitch
}

pub proof fn a_map_that_shows_more_is_wider(wider: Grid, grid: Grid, tabletop: Tabletop) {
  require wider.shows_every_magnet(tabletop) and not grid.shows_every_magnet(tabletop)

  claim not grid.is_no_closer_than(wider)
}

pub fn Grid.has(self, cell: Cell) -> Bool { 0 <= cell.column < @columns and 0 <= cell.row < @rows }

pub fn Grid.nearest_inside(self, cell: Cell) -> Cell {
  claim @has(result)

  Cell { column: cell.column.clamp(0, @columns - 1), row: cell.row.clamp(0, @rows - 1) }
}

// The pivot is always at a corner of four cells. If it were at a cell's center, a whole line of
// swings would start on a symmetric table's axis, and stall there.
pub fn Grid.center_of(self, cell: Cell) -> Spot {
  claim @shows(result) == @has(cell)

  Spot {
    x: (cell.column - @columns / 2) * @pitch + @pitch / 2,
    y: (cell.row - @rows / 2) * @pitch + @pitch / 2,
  }
}

pub fn Grid.cell_containing(self, spot: Spot) -> Cell {
  claim @has(result) == @shows(spot)

  Cell {
    column: spot.x.floor_div(@pitch) + @columns / 2,
    row: spot.y.floor_div(@pitch) + @rows / 2,
  }
}
