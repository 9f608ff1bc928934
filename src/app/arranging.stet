// Adding and removing magnets, changing the friction, and starting from another arrangement.
part of app

pub fn App.add_magnet(edit self) {
  claim if fails { @basins == old @basins }

  // On the whole map it's refused only if there's no color or no room for it, and it never replaces
  // a magnet.
  claim if not @is_magnified() and (old @basins.tabletop).unused_hue() is some(hue) {
    spot = @basins.grid().center_of((old self).cursor_cell())
    succeeds == (old @basins.tabletop).has_room(hue, spot)
      and if succeeds {
        @basins.tabletop.magnet(hue) == spot
          and @basins.tabletop.differs_only_in(old @basins.tabletop, hue)
      }
  } else {
    fails
  }

  if @is_magnified() { fail Refusal.magnified }
  hue = @basins.tabletop.unused_hue() else fail Refusal.no_color_left
  spot = @basins.grid().center_of(@cursor_cell())
  tabletop = @basins.tabletop.with_magnet(hue, spot) catch e { fail Refusal.blocked(e) }
  @put_down()
  @edit_table(tabletop, @basins.viewport)
}

pub fn App.remove_magnet(edit self) {
  claim if (old self).magnet_in_reach() is some((hue, _)) {
    succeeds
      and @basins.tabletop.magnet(hue) is none
      and @basins.tabletop.differs_only_in(old @basins.tabletop, hue)
  } else {
    fails and @basins == old @basins
  }

  if @is_magnified() { fail Refusal.magnified }
  (hue, _) = @magnet_in_reach() else fail Refusal.no_magnet_here
  @put_down()
  @edit_table(@basins.tabletop.without_magnet(hue), @basins.viewport)
}

// Does nothing at either end of the range.
pub fn App.change_friction(edit self, change: Int) {
  claim if 0 <= old @basins.tabletop.friction + change <= 10 {
    @basins.tabletop.friction == old @basins.tabletop.friction + change
      and @basins.tabletop.magnets == old @basins.tabletop.magnets
  } else {
    @basins == old @basins
  }

  claim @basins.viewport == old @basins.viewport and @cursor_on_table == old @cursor_on_table

  if change == 0 { return }
  friction = Friction.of(@basins.tabletop.friction + change) else return
  @edit_table(@basins.tabletop.with_friction(friction), @basins.viewport)
}

// A run of these is one change, so a held key can't push the visitor's table out of the history.
pub fn App.next_arrangement(edit self) {
  claim @is_browsing() and @carried is none
  claim if (old self).is_browsing() {
    @history.snapshots == old @history.snapshots
  } else {
    @is_one_change_after(old self)
  }

  @show_whole_map()
  @put_down()
  next = @arrangement.next()
  tabletop = next.tabletop()
  grid = Grid.fitting(tabletop, @basins.grid().columns, @basins.grid().rows)
  @edit_table(tabletop, Viewport.whole(grid), part_of: :browsing)
  @arrangement = next  // This comes last, so that the history has the one before.
}
