// Magnifying the map, going back, and following the screen's size.
part of app

pub fn App.is_magnified(self) -> Bool { @basins.viewport.is_magnified() }

pub fn App.zoom_in(edit self) {
  claim @basins.tabletop == old @basins.tabletop
  claim fails == (old @carried is not none or old @basins.viewport.zoom.times == 729)
  claim if fails { identical(self, old self) }

  // The cursor keeps its place on the screen, and its bob starts exactly where it did.
  claim if succeeds {
    @basins.viewport.zoom.times == 3 * old @basins.viewport.zoom.times
      and @cursor_cell() == (old self).cursor_cell()
      and @basins.viewport.start_of(@cursor_cell())
        == (old @basins.viewport).start_of(@cursor_cell())
  }

  if @carried is not none { fail Refusal.carrying }
  closer = @basins.viewport.zoomed_in(@cursor_cell()) else fail Refusal.closest_zoom
  cursor = @cursor_cell()
  proof parts_are_a_third_apart(@basins.viewport, cursor, closer, cursor, no_offset)

  proof a_start_is_in_its_own_cell(closer, cursor)
  @cursor_on_table = closer.start_of(cursor)
  @start_over(@basins.tabletop, closer)
}

// The cursor goes to the cell of the wider view that its own was split from.
fn App.widen_to(edit self, wider: Viewport) {
  proved require @carried is none and wider.grid == @basins.grid()

  @cursor_on_table = wider.start_of(wider.cell_nearest(@basins.viewport.start_of(@cursor_cell())))
  @start_over(@basins.tabletop, wider)
}

pub fn App.zoom_out(edit self) {
  claim @basins.tabletop == old @basins.tabletop
  claim fails == (old @basins.viewport.zoom.times == 1)
  claim if fails {
    identical(self, old self)
  } else {
    3 * @basins.viewport.zoom.times == old @basins.viewport.zoom.times
  }

  wider = @basins.viewport.zoomed_out(@cursor_cell()) else fail Refusal.widest_zoom
  @widen_to(wider)
}

// Ends just where zooming out step by step would.
fn App.show_whole_map(edit self) {
  claim not @is_magnified() and @basins.tabletop == old @basins.tabletop
  claim (old self).is_magnified() or identical(self, old self)

  if @is_magnified() { @widen_to(Viewport.whole(@basins.grid())) }
}

// Does nothing if the size is the same.
pub fn App.resize(edit self, columns: Extent, rows: Extent) {
  claim @basins.grid().columns == columns and @basins.grid().rows == rows
  claim @basins.tabletop == old @basins.tabletop

  if columns == @basins.grid().columns and rows == @basins.grid().rows { return }
  @show_whole_map()
  @start_over(@basins.tabletop, Viewport.whole(Grid.fitting(@basins.tabletop, columns, rows)))
}
