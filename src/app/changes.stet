// Making a change to the table, and taking one back. history.stet says when one begins and ends.
part of app

// Every edit of the table goes through here, once it's known that it won't be refused.
fn App.edit_table(edit self, tabletop: Tabletop, viewport: Viewport, part_of: LongChange? = none) {
  proved require if @carried is some(hue) { tabletop.magnet(hue) is not none }
  proved require if part_of == :carry { @carried is not none }
  proved require viewport.grid.shows_every_magnet(tabletop)
  proved require if viewport.is_magnified() {
    @carried is none and tabletop.magnets == @basins.tabletop.magnets
  }

  before = Snapshot { tabletop: @basins.tabletop, arrangement: @arrangement, grid: @basins.grid() }
  @history.record(before, part_of)
  @start_over(tabletop, viewport)
}

// Takes back the latest change that's left.
pub fn App.undo(edit self) {
  claim if (old @history).snapshots.last() is some(latest) {
    succeeds
      and not @is_browsing()
      and @basins.tabletop == latest.tabletop
      and @arrangement == latest.arrangement
      and @history.snapshots + [latest] == old @history.snapshots
  } else {
    fails and identical(self, old self)
  }

  claim if succeeds {
    not @is_magnified() and @carried is none and @swing is none and @basins.is_blank()
  }

  claim @basins.grid().is_no_closer_than(old @basins.grid())

  // Whatever scale the map comes back at, the cursor is over the spot where it was last seen.
  claim if succeeds and @cursor_cell() returns cell {
    cell == @basins.viewport.cell_nearest((old self).fine_spot_shown())
  }

  before = @history.pop() else fail Refusal.nothing_to_undo
  whole = Viewport.whole(before.grid_to_restore(@basins.grid()))
  @put_down()
  @cursor_on_table = @cursor_after_undo(whole)
  @arrangement = before.arrangement
  @start_over(before.tabletop, whole)
}

// Returns the place on the table that keeps the cursor where it's seen, on a whole map that's no
// closer.
fn App.cursor_after_undo(self, whole: Viewport) -> FineSpot {
  proved require not whole.is_magnified() and whole.grid.is_no_closer_than(@basins.grid())

  claim if whole.cell_nearest(result) returns cell {
    cell == whole.cell_nearest(@fine_spot_shown()) and whole.grid.has(cell)
  }

  (viewport, cursor) = (@basins.viewport, @cursor_cell())
  is_pushed_to_edge = not viewport.grid.has(viewport.cell_nearest(@cursor_on_table))
  fine_spot = if is_pushed_to_edge { viewport.start_of(cursor) } else { @cursor_on_table }
  proof if is_pushed_to_edge {
    map_edge.a_start_is_on_the_map(viewport, cursor)
  } else {
    map_edge.what_is_in_view_is_on_the_map(viewport, fine_spot)
  }

  proof map_edge.a_wider_map_covers_more(viewport.grid, whole.grid, fine_spot)
  target = whole.cell_nearest(fine_spot)
  proof map_edge.at_1x_all_of_the_map_is_in_view(whole, fine_spot)
  if not @is_magnified() { return fine_spot }

  // A magnified cursor lands in the middle of a cell, as it does when zooming out.
  proof a_start_is_in_its_own_cell(whole, target)
  whole.start_of(target)
}

// ## For the proofs

spec fn App.is_mid_carry(self) -> Bool { @history.open_change == :carry }

spec fn App.is_browsing(self) -> Bool { @history.open_change == :browsing }

spec fn App.is_one_change_after(self, earlier: App) -> Bool {
  @history.adds_to(earlier.history, Snapshot {
    tabletop: earlier.basins.tabletop,
    arrangement: earlier.arrangement,
    grid: earlier.basins.grid(),
  })
}

// Where the visitor sees the cursor. If a resize or `n` has pushed it to an edge, that's the middle
// of the edge's cell.
spec fn App.fine_spot_shown(self) -> FineSpot {
  viewport = @basins.viewport
  if viewport.cell_nearest(@cursor_on_table) == @cursor_cell() {
    @cursor_on_table
  } else {
    viewport.start_of(@cursor_cell())
  }
}
