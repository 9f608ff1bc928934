// Adding and removing magnets, changing the friction, and starting from another arrangement.
part of app

pub fn App.add_magnet(edit self) {
  claim if fails { @basins == old @basins }

  // On the whole map it's refused only if there's no color or no room for it, and it never replaces
  // a magnet.
  claim if not @is_magnified() and (old @basins.tabletop).unused_hue() is some(hue) {
    spot = @basins.grid().center_of((old self).cursor())
    succeeds == (old @basins.tabletop).has_room(hue, spot)
      and if succeeds {
        @basins.tabletop.magnet(hue) == spot
          and @basins.tabletop.differs_only_in(old @basins.tabletop, hue)
      }
  } else {
    fails
  }

  if @is_magnified() { fail Refusal.magnified }
  hue = @basins.tabletop.unused_hue() else fail Refusal.no_color_left
  before = @snapshot()
  @put_magnet(hue, @basins.grid().center_of(@cursor()))
  @record_change(before)
}

// Afterward no magnet is being carried, since the cursor may not be where this one went.
fn App.put_magnet(edit self, hue: Hue, spot: Spot) {
  proved require @basins.grid().shows(spot) and not @is_magnified()

  claim @basins.viewport == old @basins.viewport
  claim succeeds == (old @basins.tabletop).has_room(hue, spot)

  tabletop = @basins.tabletop.with_magnet(hue, spot) catch e { fail Refusal.blocked(e) }
  @carried = none
  @start_over(tabletop, @basins.viewport)
}

pub fn App.remove_magnet(edit self) {
  claim if (old self).magnet_in_reach() is some((hue, _)) {
    succeeds
      and @basins.tabletop.magnet(hue) is none
      and @basins.tabletop.differs_only_in(old @basins.tabletop, hue)
  } else {
    fails and @basins == old @basins
  }

  if @is_magnified() { fail Refusal.magnified }
  (hue, _) = @magnet_in_reach() else fail Refusal.no_magnet_here
  @record_change(@snapshot())
  @carried = none
  @start_over(@basins.tabletop.without_magnet(hue), @basins.viewport)
}

// Does nothing at either end of the range.
pub fn App.change_friction(edit self, change: Int) {
  claim if 0 <= old @basins.tabletop.friction + change <= 10 {
    @basins.tabletop.friction == old @basins.tabletop.friction + change
      and @basins.tabletop.magnets == old @basins.tabletop.magnets
  } else {
    @basins == old @basins
  }

  claim @basins.viewport == old @basins.viewport and @pointer == old @pointer

  if change == 0 { return }
  friction = Friction.of(@basins.tabletop.friction + change) else return
  @record_change(@snapshot())
  @start_over(@basins.tabletop.with_friction(friction), @basins.viewport)
}

// A run of these is one change, so a held key can't push the visitor's table out of the history.
pub fn App.next_arrangement(edit self) {
  claim @is_browsing() and @carried is none
  claim if (old self).is_browsing() {
    @history == old @history
  } else {
    @is_one_change_after(old self)
  }

  if @open_change != :browsing { @record_change(@snapshot()) }
  @open_change = :browsing
  @show_whole_map()
  @arrangement = @arrangement.next()
  @carried = none
  tabletop = @arrangement.tabletop()
  grid = Grid.fitting(tabletop, @basins.grid().columns, @basins.grid().rows)
  @start_over(tabletop, Viewport.whole(grid))
}
