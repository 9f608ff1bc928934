// The exhibit's state, and what a visitor can do to it. It knows nothing about keys or the screen.
import ./arrangements { Arrangement }
import ./basins { Basins }
import ./grid { Cell, Extent, Grid, least_extent }
import ./history { History, LongChange, Snapshot }
import ./map_edge
import ./swing { Swing }
import ./tabletop { FineSpot, Friction, Hue, Obstacle, Spot, Tabletop, magnet_spacing }
import ./viewport {
  Viewport, a_start_is_in_its_own_cell, no_offset, parts_are_a_third_apart,
  the_whole_view_is_the_grid,
}

part app/cursor, app/zooming, app/reaching, app/arranging, app/carrying, app/changes

// Why something that the visitor asked for wasn't done.
pub type Refusal =
  | blocked(Obstacle)
  | no_color_left
  | no_magnet_here
  | no_magnets
  | nothing_to_undo
  | closest_zoom
  | widest_zoom
  | carrying   // which rules out magnifying
  | magnified  // which rules out arranging magnets

// The table is kept only inside its map, so there's no way to change it and keep the old colors.
pub type App {
  pub readonly basins: Basins,
  arrangement: Arrangement,  // the one that the visitor last started from
  // A place on the table survives a resize. `cursor_cell` says where it's shown on the screen.
  cursor_on_table: FineSpot = first_cursor_on_table,
  pub readonly carried: Hue? = none,
  pub readonly swing: Swing? = none,
  history: History = History.new(),
}
  // A swing is never left over from another table or another view of it.
  claim if @swing is some(watched) {
    watched.tabletop == @basins.tabletop and watched.viewport == @basins.viewport
  }

  // A magnet that's being carried is on the table, right at the cursor.
  claim if @carried is some(hue) { @basins.tabletop.magnet(hue)?.fine() == @cursor_on_table }

  // A carry's change is over once its magnet is put down.
  claim if @is_mid_carry() { @carried is not none }

  // Magnets are arranged on the whole map only.
  claim @carried is none or not @is_magnified()
  claim every method {
    if @is_magnified() { @basins.tabletop.magnets == old @basins.tabletop.magnets }
  }

  // No magnet is lost off the whole map.
  claim @basins.grid().shows_every_magnet(@basins.tabletop)

  // Any change but a slide leaves a blank map and no swing, even in a method that's added later.
  claim every method {
    if @basins.tabletop != old @basins.tabletop
        or @basins.grid() != old @basins.grid()
        or @basins.viewport.zoom != old @basins.viewport.zoom {
      @basins.is_blank() and @swing is none
    }
  }

  // A new table is one change, unless it's a later step of a carry, and nothing else is a change.
  claim every pub method except [undo, next_arrangement] {
    if @basins.tabletop == old @basins.tabletop {
      @history.snapshots == old @history.snapshots
        and @is_mid_carry() == ((old self).is_mid_carry() and @carried == old @carried)
    } else if (old self).is_mid_carry() and @is_mid_carry() {
      @history.snapshots == old @history.snapshots
    } else {
      @is_one_change_after(old self)
    }
  }

  // Only a carried magnet's step begins or continues a carry's change. Any other change ends it.
  claim every pub method except [move] {
    if @basins.tabletop != old @basins.tabletop { not @is_mid_carry() }
  }

  // Any other change ends a run of `n`s, and nothing but `n` begins one.
  claim every pub method except [undo, next_arrangement] {
    @is_browsing() == ((old self).is_browsing() and @basins.tabletop == old @basins.tabletop)
  }

// A bob that's released from a finished cell ends just as that cell promised.
pub proof fn the_map_keeps_its_promise(state: App) {
  claim if state.swing is some(watched) and watched.ending() is some(actual) {
    if state.basins.ending(watched.start) is some(promised) { actual == promised }
  }
}

// The map is as small as can be until `resize` gives it the screen's size.
pub fn App.new() -> App {
  arrangement = Arrangement.triangle
  tabletop = arrangement.tabletop()
  grid = Grid.fitting(tabletop, least_extent, least_extent)
  App { basins: Basins.new(tabletop, Viewport.whole(grid)), arrangement }
}

// Every change to the table or the view goes through here, apart from a slide. A carried magnet
// takes the cursor with it.
fn App.start_over(edit self, tabletop: Tabletop, viewport: Viewport) {
  proved require if @carried is some(hue) { tabletop.magnet(hue) is not none }
  proved require viewport.grid.shows_every_magnet(tabletop)
  proved require if viewport.is_magnified() {
    @carried is none and tabletop.magnets == @basins.tabletop.magnets
  }

  claim @basins.tabletop == tabletop and @basins.viewport == viewport
  claim @basins.is_blank() and @swing is none

  @basins = if viewport.grid == @basins.grid() {
    @basins.blank_for(tabletop, viewport)
  } else {
    Basins.new(tabletop, viewport)
  }

  @swing = none
  if @carried is some(hue) and tabletop.magnet(hue) is some(spot) { @cursor_on_table = spot.fine() }
}

pub fn App.paint_next(edit self) { @basins.paint_next() }

// Replaces any earlier swing.
pub fn App.release(edit self) {
  claim @swing is some(watched) and watched.start == @cursor_cell()
  claim @basins == old @basins

  @swing = Swing.new(@basins, @cursor_cell())
}

pub fn App.clear_swing(edit self) { @swing = none }

// A bob would leave a magnified view at once, so its swing is shown over the whole table instead.
pub fn App.is_showing_bare_table(self) -> Bool { @is_magnified() and @swing is not none }

pub fn App.is_swinging(self) -> Bool { @swing is some(watched) and watched.ending() is none }

pub fn App.play_swing(edit self) {
  if edit @swing is some(watched) { watched.play() }
}
