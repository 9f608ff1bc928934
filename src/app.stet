// The exhibit's state, and what a visitor can do to it. It knows nothing about keys or the screen.
import ./arrangements { Arrangement }
import ./basins { Basins }
import ./grid { Extent, Grid }
import ./tabletop { Friction, Tabletop }

// The table is kept only inside its map, so there's no way to change it and keep the old colors.
pub type App { pub readonly basins: Basins }

// The map is a single cell until `resize` gives it the screen's size.
pub fn App.new() -> App {
  tabletop = Arrangement.triangle.tabletop()
  App { basins: Basins.new(tabletop, Grid.fitting(tabletop, 1, 1)) }
}

fn App.start_over(edit self, tabletop: Tabletop, grid: Grid) {
  @basins = Basins.new(tabletop, grid)
}

// Does nothing if the size is the same.
pub fn App.resize(edit self, columns: Extent, rows: Extent) {
  if columns == @basins.grid.columns and rows == @basins.grid.rows { return }
  @start_over(@basins.tabletop, Grid.fitting(@basins.tabletop, columns, rows))
}

pub fn App.paint_next(edit self) { @basins.paint_next() }

// Does nothing at either end of the range.
pub fn App.change_friction(edit self, change: Int) {
  friction = Friction.of(@basins.tabletop.friction + change) else return
  @start_over(@basins.tabletop.with_friction(friction), @basins.grid)
}
