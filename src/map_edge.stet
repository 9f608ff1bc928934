// Proofs about where the whole map ends, which show that `u` never loses the cursor off it.
import ./grid { Cell, Grid }
import ./tabletop { FineSpot }
import ./viewport { Viewport, Zoom }

// These are in a FineSpot's units. They repeat `fine_units_per_millimeter` on purpose, so that a
// slip in it can't change the proofs along with the code.
const millimeter = 729
const half_millimeter = millimeter / 2  // rounded down, as `cell_nearest` rounds half of a cell

// Whether a place is nearer to the start of one of the whole map's cells than to any beyond them.
pub spec fn is_on_map(grid: Grid, fine_spot: FineSpot) -> Bool {
  is_along(fine_spot.x, grid.columns, grid.pitch) and is_along(fine_spot.y, grid.rows, grid.pitch)
}

// With an odd pitch, a cell's start is half a millimeter short of its middle.
spec fn is_along(at: Int, cells: Int, pitch: Int) -> Bool {
  -(cells / 2) * pitch * millimeter
    <= at + half_millimeter * (pitch % 2)
    < (cells - cells / 2) * pitch * millimeter
}

pub proof fn a_start_is_on_the_map(viewport: Viewport, cell: Cell) {
  require viewport.grid.has(cell)

  claim is_on_map(viewport.grid, viewport.start_of(cell))
}

// The map ends at the same place at every zoom. `count` is what `cell_nearest` finds along one
// side.
proof fn a_side_ends_with_its_cells(at: Int, cells: Int, pitch: Int, zoom: Zoom) {
  require cells >= 2 and pitch >= 1

  spec width = pitch * (millimeter / zoom.times)
  spec distance = at - (-(cells / 2) * pitch + pitch / 2) * millimeter + width / 2
  spec count = distance.floor_div(width) + zoom.times / 2
  claim is_along(at, cells, pitch) == (0 <= count < cells * zoom.times)

  spec from_edge = at + half_millimeter * (pitch % 2) + (cells / 2) * pitch * millimeter
  prove width >= 1 and width * zoom.times == pitch * millimeter
  prove count * width <= from_edge < (count + 1) * width
  prove (count < cells * zoom.times) == (from_edge < cells * zoom.times * width)
}

pub proof fn what_is_in_view_is_on_the_map(viewport: Viewport, fine_spot: FineSpot) {
  claim if viewport.grid.has(viewport.cell_nearest(fine_spot)) {
    is_on_map(viewport.grid, fine_spot)
  }

  a_side_ends_with_its_cells(fine_spot.x, viewport.grid.columns, viewport.grid.pitch, viewport.zoom)
  a_side_ends_with_its_cells(fine_spot.y, viewport.grid.rows, viewport.grid.pitch, viewport.zoom)
}

pub proof fn at_1x_all_of_the_map_is_in_view(viewport: Viewport, fine_spot: FineSpot) {
  claim if not viewport.is_magnified() and is_on_map(viewport.grid, fine_spot) {
    viewport.grid.has(viewport.cell_nearest(fine_spot))
  }

  a_side_ends_with_its_cells(fine_spot.x, viewport.grid.columns, viewport.grid.pitch, viewport.zoom)
  a_side_ends_with_its_cells(fine_spot.y, viewport.grid.rows, viewport.grid.pitch, viewport.zoom)
}

pub proof fn a_wider_map_covers_more(grid: Grid, wider: Grid, fine_spot: FineSpot) {
  require wider.is_no_closer_than(grid) and is_on_map(grid, fine_spot)

  claim is_on_map(wider, fine_spot)
}
