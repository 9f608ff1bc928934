// The part of the map that's on the screen, and how far it's magnified.
//
// A Cell here is counted from the screen's top left, so it may be outside the view.
import ./grid { Cell, Grid }
import ./tabletop { Point, points_per_millimeter }

pub table Zoom | times: Int {
  x1           | 1
  x3           | 3
  x9           | 9
  x27          | 27
  x81          | 81
  x243         | 243
  x729         | 729
}

pub type Viewport {
  pub readonly grid: Grid,  // the whole map, which has as many cells as the view
  pub readonly zoom: Zoom,
  pub readonly corner: Cell,  // how many magnified cells are left of the view, and above it
}
  // No view reaches past the whole map's edges.
  claim 0 <= @corner.column and @corner.column + @grid.columns <= @grid.columns * @zoom.times
  claim 0 <= @corner.row and @corner.row + @grid.rows <= @grid.rows * @zoom.times

pub fn Viewport.whole(grid: Grid) -> Viewport {
  Viewport { grid, zoom: :x1, corner: Cell { column: 0, row: 0 } }
}

// Returns the view with this corner, or the nearest one that the whole map's edges allow.
fn Viewport.nearest(grid: Grid, zoom: Zoom, column: Int, row: Int) -> Viewport {
  corner = Cell {
    column: column.clamp(0, grid.columns * zoom.times - grid.columns),
    row: row.clamp(0, grid.rows * zoom.times - grid.rows),
  }

  Viewport { grid, zoom, corner }
}

pub fn Viewport.is_magnified(self) -> Bool { @zoom is not :x1 }

// In a Point's units.
pub fn Viewport.cell_width(self) -> Int { @grid.pitch * (points_per_millimeter / @zoom.times) }

// The start of the whole map's top left cell, which is also that of its middle part at any zoom.
fn Viewport.origin(self) -> Point { @grid.center_of(Cell { column: 0, row: 0 }).point() }

// Where this cell's bob is released.
pub fn Viewport.start_of(self, cell: Cell) -> Point {
  Point {
    x: @origin().x + (@corner.column + cell.column - @zoom.times / 2) * @cell_width(),
    y: @origin().y + (@corner.row + cell.row - @zoom.times / 2) * @cell_width(),
  }
}

// Returns the cell whose start is nearest.
pub fn Viewport.cell_at(self, point: Point) -> Cell {
  width = @cell_width()
  Cell {
    column: (point.x - @origin().x + width / 2).floor_div(width) + @zoom.times / 2 - @corner.column,
    row: (point.y - @origin().y + width / 2).floor_div(width) + @zoom.times / 2 - @corner.row,
  }
}

// Splits each cell into nine, and keeps the middle one of this cell's at its place on the screen.
// Returns none at the closest zoom.
pub fn Viewport.zoomed_in(self, at: Cell) -> Viewport? {
  require @grid.has(at)

  zoom = try Zoom.all.get(Int(@zoom) + 1)
  corner = Cell {
    column: 3 * (@corner.column + at.column) + 1 - at.column,
    row: 3 * (@corner.row + at.row) + 1 - at.row,
  }

  Viewport { grid: @grid, zoom, corner }
}

// Goes back a step. The cell that this one was split from takes its place on the screen, as nearly
// as it can. Returns none for the whole map.
pub fn Viewport.zoomed_out(self, at: Cell) -> Viewport? {
  require @grid.has(at)

  zoom = try Zoom.all.get(Int(@zoom) - 1)
  column = (@corner.column + at.column) / 3 - at.column
  Viewport.nearest(@grid, zoom, column, (@corner.row + at.row) / 3 - at.row)
}

// Slides just far enough to bring this cell into view, or until the whole map's edge stops it.
pub fn Viewport.slid_toward(self, cell: Cell) -> Viewport {
  inside = @grid.nearest_inside(cell)
  corner = @corner.moved(cell.column - inside.column, cell.row - inside.row)
  Viewport.nearest(@grid, @zoom, corner.column, corner.row)
}
