// Where the cursor is, and how it moves. carrying.stet moves it with a magnet in hand.
part of app

// The cursor starts where the borders are tangled.
const first_cursor_on_table = Spot { x: 2000, y: -1300 }.fine()

pub table Direction | columns: Int | rows: Int {
  left              | -1           | 0
  right             | 1            | 0
  up                | 0            | -1
  down              | 0            | 1
}

// Where the cursor is on the screen. That's at an edge, if its place on the table is off the map.
pub fn App.cursor_cell(self) -> Cell {
  @basins.grid().nearest_inside(@basins.viewport.cell_nearest(@cursor_on_table))
}

// Moves the cursor and any magnet that it carries, as far as the whole map's edge. It stops and
// fails if the magnet meets an obstacle.
pub fn App.move(edit self, direction: Direction, cells: Size) {
  claim if old @carried is none { succeeds and @basins.tabletop == old @basins.tabletop }
  claim if @basins.viewport != old @basins.viewport {
    @basins == (old @basins).slid_to(@basins.viewport)
  }

  claim if old @carried is none
      and (not @is_magnified() or @basins.viewport == old @basins.viewport) {
    identical(self, App { ..old self, cursor_on_table: @cursor_on_table })
  }

  claim if @basins.tabletop != old @basins.tabletop { @is_mid_carry() }

  if @carried is some(hue) {
    @carry_along(hue, direction, cells)
  } else {
    @move_cursor_to(@cursor_cell().moved(direction.columns * cells, direction.rows * cells))
  }
}

// A magnified view slides along, if that's needed to keep the cursor in it.
fn App.move_cursor_to(edit self, target: Cell) {
  proved require @carried is none

  claim @basins.tabletop == old @basins.tabletop
  claim @basins.grid() == old @basins.grid() and @basins.viewport.zoom == old @basins.viewport.zoom

  // A view slides only when the cursor has reached its edge, so the cursor ends up there.
  cursor = @basins.grid().nearest_inside(target)
  viewport = @basins.viewport.slid_toward(target)
  if viewport != @basins.viewport {
    @swing = none
    @basins = @basins.slid_to(viewport)
  } else if cursor == @cursor_cell() {
    return
  }

  @cursor_on_table = viewport.start_of(cursor)
}
