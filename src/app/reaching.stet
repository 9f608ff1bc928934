// Which magnet the cursor can grab, and jumping from one to the next.
part of app

// A magnet can be grabbed from anywhere that's too close to add another, on the whole map.
pub fn App.magnet_in_reach(self) -> (Hue, Spot)? {
  claim if result is some((hue, spot)) { @basins.tabletop.magnet(hue) == spot }

  // A magnet that's carried or jumped to is the one in reach, even if its cell holds another.
  claim every hue: Hue {
    if @is_at(hue) { result is some((found, _)) and found == hue }
  }

  // Otherwise it's the nearest of those in the cursor's cell or within half a meter, if there's
  // any.
  claim if result is some((hue, spot)) { @is_at(hue) or @can_reach(spot) }
  claim every other: Hue {
    if @basins.tabletop.magnet(other) is some(rival) and @can_reach(rival) {
      result is some((hue, spot))
        and (@is_at(hue) or @distance_squared_to(spot) <= @distance_squared_to(rival))
    }
  }

  if @is_magnified() { return none }
  for hue in Hue.all {
    if @basins.tabletop.magnet(hue) is some(spot) and spot.fine() == @cursor_on_table {
      return (hue, spot)
    }
  }

  here = @basins.grid().center_of(@cursor_cell())
  var nearest: (Hue, Spot)? = none
  for index, hue in Hue.all {
    invariant if nearest is some((best, place)) {
      @basins.tabletop.magnet(best) == place and @can_reach(place)
    }

    invariant every other: Hue {
      if Int(other) < index
          and @basins.tabletop.magnet(other) is some(rival)
          and @can_reach(rival) {
        nearest is some((_, place)) and @distance_squared_to(place) <= @distance_squared_to(rival)
      }
    }

    spot = @basins.tabletop.magnet(hue) else continue
    distance_squared = here.distance_squared(spot)
    is_near = distance_squared < magnet_spacing * magnet_spacing
    if not is_near and @basins.grid().cell_containing(spot) != @cursor_cell() { continue }
    if nearest is some((_, place)) and here.distance_squared(place) <= distance_squared { continue }
    nearest = (hue, spot)
  }

  nearest
}

// Puts down any magnet that's being carried, and goes to the one with the next color, on the whole
// map.
pub fn App.jump_to_next_magnet(edit self) {
  claim @basins.tabletop == old @basins.tabletop
  claim if fails or not (old self).is_magnified() { @basins == old @basins }
  claim fails == every hue: Hue { @basins.tabletop.magnet(hue) is none }
  claim if succeeds {
    @carried is none and any hue: Hue { @is_at(hue) }
  }

  // It passes over no magnet, so six jumps reach them all.
  claim every from: Hue {
    every to: Hue {
      if (old self).is_at(from) and @is_at(to) { is_next_magnet(@basins.tabletop, from, to) }
    }
  }

  if @basins.tabletop.magnets.any(magnet => magnet is not none) { @show_whole_map() }
  first = if @magnet_in_reach() is some((hue, _)) { Int(hue) + 1 } else { 0 }
  for index in first..first + Hue.all.size {
    spot = @basins.tabletop.magnet(Hue.all[index % Hue.all.size]) else continue
    @put_down()
    @cursor_on_table = spot.fine()
    return
  }

  fail Refusal.no_magnets
}

// ## For the proofs

// Whether the cursor is exactly on this magnet, and not just near it.
spec fn App.is_at(self, hue: Hue) -> Bool {
  not @is_magnified() and @basins.tabletop.magnet(hue)?.fine() == @cursor_on_table
}

// From the middle of the cursor's cell, in square millimeters.
spec fn App.distance_squared_to(self, spot: Spot) -> Int {
  @basins.grid().center_of(@cursor_cell()).distance_squared(spot)
}

spec fn App.can_reach(self, spot: Spot) -> Bool {
  not @is_magnified()
    and (@distance_squared_to(spot) < 500 * 500
      or @basins.grid().cell_containing(spot) == @cursor_cell())
}

spec fn is_next_magnet(tabletop: Tabletop, from: Hue, to: Hue) -> Bool {
  every other: Hue {
    tabletop.magnet(other) is none or hues_between(from, to) <= hues_between(from, other)
  }
}

// Counts onward from one hue to another, and around from the last to the first.
spec fn hues_between(from: Hue, to: Hue) -> Int { (Int(to) - Int(from) + 5) % 6 }
