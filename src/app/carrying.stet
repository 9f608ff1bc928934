// Picking a magnet up, moving it and putting it down.
part of app

// Picking a magnet up doesn't move it, so the map stays as it is.
pub fn App.pick_up_or_put_down(edit self) {
  claim @basins == old @basins

  if @carried is not none {
    @put_down()
    return
  }

  if @is_magnified() { fail Refusal.magnified }
  (hue, spot) = @magnet_in_reach() else fail Refusal.no_magnet_here
  @cursor_on_table = spot.fine()
  @carried = hue
}

// Every carry ends here. It does nothing if no magnet is in hand.
fn App.put_down(edit self) {
  @history.end_carry()
  @carried = none
}

fn App.carry_along(edit self, hue: Hue, direction: Direction, cells: Size) {
  proved require not @is_magnified() and @carried == hue

  claim @basins.viewport == old @basins.viewport
  claim if @basins.tabletop == old @basins.tabletop {
    identical(self, old self)
  } else {
    @has_carried_on_from(old self)
  }

  grid = @basins.grid()
  for steps in 0..cells {
    invariant @basins.viewport == old @basins.viewport and @carried == hue
    invariant if steps == 0 { identical(self, old self) } else { @has_carried_on_from(old self) }

    // Each step leads farther away, so the table never comes back to what it was.
    invariant steps == 0 or direction.leads(old @cursor_on_table, @cursor_on_table)

    to = @cursor_cell().moved(direction.columns, direction.rows)
    if not grid.has(to) { return }
    proof a_step_leads_onward(@basins.viewport, @cursor_on_table, direction, to)
    @carry_to(hue, grid.center_of(to))
  }
}

fn App.carry_to(edit self, hue: Hue, spot: Spot) {
  proved require @basins.grid().shows(spot) and @carried == hue

  claim @basins.viewport == old @basins.viewport and @carried == hue
  claim if fails { identical(self, old self) }
  claim if succeeds {
    @cursor_on_table == spot.fine() and @has_carried_on_from(old self)
  }

  tabletop = @basins.tabletop.with_magnet(hue, spot) catch e { fail Refusal.blocked(e) }
  @edit_table(tabletop, @basins.viewport, part_of: :carry)
}

// ## For the proofs

// Whether a step has cleared the map, and left the carry in the history just once.
spec fn App.has_carried_on_from(self, earlier: App) -> Bool {
  @basins.is_blank()
    and @swing is none
    and @is_mid_carry()
    and if earlier.is_mid_carry() {
      @history.snapshots == earlier.history.snapshots
    } else {
      @is_one_change_after(earlier)
    }
}

spec fn Direction.leads(self, from: FineSpot, to: FineSpot) -> Bool {
  match self {
    :left => to.x < from.x
    :right => to.x > from.x
    :up => to.y < from.y
    :down => to.y > from.y
  }
}

proof fn a_step_leads_onward(whole: Viewport, from: FineSpot, direction: Direction, to: Cell) {
  require not whole.is_magnified() and whole.grid.has(to)
  require to
    == whole.grid.nearest_inside(whole.cell_nearest(from)).moved(direction.columns, direction.rows)

  claim direction.leads(from, whole.grid.center_of(to).fine())

  // That center is the cell's start, and `from` is nearer to the start of a cell behind it.
  the_whole_view_is_the_grid(whole, to)
}
