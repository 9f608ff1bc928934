// The part of the map that's on the screen, and how far it's magnified.
//
// A Cell here is counted from the screen's top left, so it may be outside the view.
import ./grid { Cell, Grid }
import ./tabletop { FineSpot, fine_units_per_millimeter }

pub table Zoom | times: Int {
  x1           | 1
  x3           | 3
  x9           | 9
  x27          | 27
  x81          | 81
  x243         | 243
  x729         | 729
}

pub type Viewport {
  pub readonly grid: Grid,  // the whole map, which has as many cells as the view
  pub readonly zoom: Zoom,
  pub readonly corner: Cell,  // how many magnified cells are left of the view, and above it
}
  // No view reaches past the whole map's edges.
  claim 0 <= @corner.column and @corner.column + @grid.columns <= @grid.columns * @zoom.times
  claim 0 <= @corner.row and @corner.row + @grid.rows <= @grid.rows * @zoom.times

pub fn Viewport.whole(grid: Grid) -> Viewport {
  Viewport { grid, zoom: :x1, corner: Cell { column: 0, row: 0 } }
}

// Returns the view with this corner, or the nearest one that the whole map's edges allow.
fn Viewport.nearest(grid: Grid, zoom: Zoom, column: Int, row: Int) -> Viewport {
  corner = Cell {
    column: column.clamp(0, grid.columns * zoom.times - grid.columns),
    row: row.clamp(0, grid.rows * zoom.times - grid.rows),
  }

  Viewport { grid, zoom, corner }
}

pub fn Viewport.is_magnified(self) -> Bool { @zoom is not :x1 }

// In a FineSpot's units.
pub fn Viewport.cell_width(self) -> Int { width_at(@grid, @zoom) }

fn width_at(grid: Grid, zoom: Zoom) -> Int {
  claim result >= 1

  grid.pitch * (fine_units_per_millimeter / zoom.times)
}

// The start of the whole map's top left cell, which is also that of its middle part at any zoom.
fn origin(grid: Grid) -> FineSpot { grid.center_of(Cell { column: 0, row: 0 }).fine() }

// This counts cells from the whole map's top left, so it can't depend on where a view has slid. Any
// sum of two Ints fits its parameters, so `true_start` has a value for every cell.
fn start_on_map(grid: Grid, zoom: Zoom, column: i128, row: i128) -> FineSpot {
  FineSpot {
    x: origin(grid).x + (Int(column) - zoom.times / 2) * width_at(grid, zoom),
    y: origin(grid).y + (Int(row) - zoom.times / 2) * width_at(grid, zoom),
  }
}

// This is `start_of` with sums that can't overflow, which lets a proof follow a cell through a
// slide.
pub spec fn Viewport.true_start(self, cell: Cell) -> FineSpot {
  start_on_map(@grid, @zoom, @corner.column + cell.column, @corner.row + cell.row)
}

// Where this cell's bob is released.
pub fn Viewport.start_of(self, cell: Cell) -> FineSpot {
  claim result == @true_start(cell)

  start_on_map(@grid, @zoom, @corner.column + cell.column, @corner.row + cell.row)
}

// Returns the cell whose start is nearest. For a Spot at 1x, that's the grid's `cell_containing`.
pub fn Viewport.cell_nearest(self, fine_spot: FineSpot) -> Cell {
  Cell {
    column: nearest_count(fine_spot.x - origin(@grid).x, @cell_width())
      + @zoom.times / 2
      - @corner.column,
    row: nearest_count(fine_spot.y - origin(@grid).y, @cell_width())
      + @zoom.times / 2
      - @corner.row,
  }
}

// How many widths make up this distance, to the nearest whole one.
fn nearest_count(distance: Int, width: Int) -> Int {
  require width >= 1

  claim every count: Int {
    if distance == count * width { result == count }
  }

  (distance + width / 2).floor_div(width)
}

pub proof fn a_start_is_in_its_own_cell(viewport: Viewport, cell: Cell) {
  claim viewport.cell_nearest(viewport.start_of(cell)) == cell
}

// At 1x, a bob starts from the center of the grid's own cell.
pub proof fn the_whole_view_is_the_grid(viewport: Viewport, cell: Cell) {
  claim viewport.is_magnified() or viewport.start_of(cell) == viewport.grid.center_of(cell).fine()
}

pub const no_offset = Cell { column: 0, row: 0 }

// Whether `part`, in the closer view, is this far from the middle one of the nine that `cell`
// splits into.
pub spec fn Viewport.splits_into(
  self,
  cell: Cell,
  closer: Viewport,
  part: Cell,
  offset: Cell,
) -> Bool {
  closer.grid == @grid
    and closer.zoom.times == 3 * @zoom.times
    and closer.corner.column + part.column == 3 * (@corner.column + cell.column) + 1 + offset.column
    and closer.corner.row + part.row == 3 * (@corner.row + cell.row) + 1 + offset.row
}

// Wherever the two views have slid, the middle one starts exactly where the old cell did, and the
// others a third of the old width away.
pub proof fn parts_are_a_third_apart(
  wide: Viewport,
  cell: Cell,
  close: Viewport,
  part: Cell,
  offset: Cell,
) {
  require wide.splits_into(cell, close, part, offset)

  claim 3 * (close.start_of(part).x - wide.start_of(cell).x) == offset.column * wide.cell_width()
  claim 3 * (close.start_of(part).y - wide.start_of(cell).y) == offset.row * wide.cell_width()
}

// Splits each cell into nine, and keeps the middle one of this cell's at its place on the screen.
// Returns none at the closest zoom.
pub fn Viewport.zoomed_in(self, at: Cell) -> Viewport? {
  require @grid.has(at)

  claim (result is none) == (@zoom.times == 729)
  claim if result is some(closer) { @splits_into(at, closer, at, no_offset) }

  zoom = try Zoom.all.get(Int(@zoom) + 1)
  corner = Cell {
    column: 3 * (@corner.column + at.column) + 1 - at.column,
    row: 3 * (@corner.row + at.row) + 1 - at.row,
  }

  Viewport { grid: @grid, zoom, corner }
}

// Goes back a step. The cell that this one was split from takes its place on the screen, as nearly
// as it can. Returns none for the whole map.
pub fn Viewport.zoomed_out(self, at: Cell) -> Viewport? {
  require @grid.has(at)

  claim (result is none) == (@zoom.times == 1)
  claim if result is some(wider) { wider.grid == @grid and 3 * wider.zoom.times == @zoom.times }

  zoom = try Zoom.all.get(Int(@zoom) - 1)
  column = (@corner.column + at.column) / 3 - at.column
  Viewport.nearest(@grid, zoom, column, (@corner.row + at.row) / 3 - at.row)
}

// Slides just far enough to bring this cell into view, or until the whole map's edge stops it.
pub fn Viewport.slid_toward(self, cell: Cell) -> Viewport {
  inside = @grid.nearest_inside(cell)
  corner = @corner.moved(cell.column - inside.column, cell.row - inside.row)
  Viewport.nearest(@grid, @zoom, corner.column, corner.row)
}
