// The exhibit's state, and what a visitor can do to it. It knows nothing about keys or the screen.
import ./arrangements { Arrangement }
import ./basins { Basins }
import ./grid { Cell, Extent, Grid, least_extent }
import ./history { History, Snapshot }
import ./swing { Swing }
import ./tabletop { Friction, Hue, Obstacle, Point, Spot, Tabletop, magnet_spacing }
import ./viewport {
  Viewport, a_start_is_in_its_own_cell, a_start_is_on_the_map, a_view_is_of_the_map,
  a_wider_map_covers_more, no_offset, parts_are_a_third_apart, the_whole_view_is_the_grid,
}

part app/cursor, app/zooming, app/reaching

// Why something that the visitor asked for wasn't done.
pub type Refusal =
  | blocked(Obstacle)
  | no_color_left
  | no_magnet_here
  | no_magnets
  | nothing_to_undo
  | closest_zoom
  | widest_zoom
  | carrying   // which rules out magnifying
  | magnified  // which rules out arranging magnets

// A change that takes any number of keys.
type LongChange =
  | carry     // the steps of one magnet, while it's in hand
  | browsing  // a run of `n`s

// The table is kept only inside its map, so there's no way to change it and keep the old colors.
pub type App {
  pub readonly basins: Basins,
  arrangement: Arrangement,  // the one that the visitor last started from
  // The cursor is a place on the table, so that it survives a resize.
  pointer: Point = first_pointer,
  pub readonly carried: Hue? = none,
  pub readonly swing: Swing? = none,
  history: History = History.new(),
  // What the history's latest change was, if more of the same would be part of it.
  open_change: LongChange? = none,
}
  // A swing is never left over from another table or another view of it.
  claim if @swing is some(watched) {
    watched.tabletop == @basins.tabletop and watched.viewport == @basins.viewport
  }

  // A magnet that's being carried is on the table, right at the cursor.
  claim if @carried is some(hue) { @basins.tabletop.magnet(hue)?.point() == @pointer }

  // Magnets are arranged on the whole map only.
  claim @carried is none or not @is_magnified()
  claim every method {
    if @is_magnified() { @basins.tabletop.magnets == old @basins.tabletop.magnets }
  }

  // No magnet is lost off the whole map.
  claim @basins.grid().shows_every_magnet(@basins.tabletop)

  // Any change but a slide leaves a blank map and no swing, even in a method that's added later.
  claim every method {
    if @basins.tabletop != old @basins.tabletop
        or @basins.grid() != old @basins.grid()
        or @basins.viewport.zoom != old @basins.viewport.zoom {
      @basins.is_blank() and @swing is none
    }
  }

  // A new table is one change, unless it's a later step of a carry, and nothing else is a change.
  claim every pub method except [undo, next_arrangement] {
    if @basins.tabletop == old @basins.tabletop {
      @history == old @history
        and @is_mid_carry() == ((old self).is_mid_carry() and @carried == old @carried)
    } else if (old self).is_mid_carry() and @is_mid_carry() {
      @history == old @history
    } else {
      @is_one_change_after(old self)
    }
  }

  // Only a carried magnet's step begins or continues a carry's change. Any other change ends it.
  claim every pub method except [move] {
    if @basins.tabletop != old @basins.tabletop { not @is_mid_carry() }
  }

  // Any other change ends a run of `n`s, and nothing but `n` begins one.
  claim every pub method except [undo, next_arrangement] {
    @is_browsing() == ((old self).is_browsing() and @basins.tabletop == old @basins.tabletop)
  }

spec fn App.is_mid_carry(self) -> Bool { @carried is not none and @open_change == :carry }

spec fn App.is_browsing(self) -> Bool { @open_change == :browsing }

spec fn App.is_one_change_after(self, earlier: App) -> Bool {
  @history.adds_to(earlier.history, Snapshot {
    tabletop: earlier.basins.tabletop,
    arrangement: earlier.arrangement,
    grid: earlier.basins.grid(),
  })
}

// A bob that's released from a finished cell ends just as that cell promised.
pub proof fn the_map_keeps_its_promise(state: App) {
  claim if state.swing is some(watched) and watched.ending() is some(actual) {
    if state.basins.ending(watched.start) is some(promised) { actual == promised }
  }
}

// The map is as small as can be until `resize` gives it the screen's size.
pub fn App.new() -> App {
  arrangement = Arrangement.triangle
  tabletop = arrangement.tabletop()
  grid = Grid.fitting(tabletop, least_extent, least_extent)
  App { basins: Basins.new(tabletop, Viewport.whole(grid)), arrangement }
}

// Every change to the table or the view goes through here, apart from a slide.
fn App.start_over(edit self, tabletop: Tabletop, viewport: Viewport) {
  proved require if @carried is some(hue) { tabletop.magnet(hue)?.point() == @pointer }
  proved require viewport.grid.shows_every_magnet(tabletop)
  proved require if viewport.is_magnified() {
    @carried is none and tabletop.magnets == @basins.tabletop.magnets
  }

  claim @basins.tabletop == tabletop and @basins.viewport == viewport
  claim @basins.is_blank() and @swing is none

  @basins = if viewport.grid == @basins.grid() {
    @basins.blank_for(tabletop, viewport)
  } else {
    Basins.new(tabletop, viewport)
  }

  @swing = none
}

fn App.snapshot(self) -> Snapshot {
  Snapshot { tabletop: @basins.tabletop, arrangement: @arrangement, grid: @basins.grid() }
}

fn App.record_change(edit self, before: Snapshot) {
  @history.push(before)
  @open_change = none
}

// Where the visitor sees the cursor. If a resize or `n` has pushed it to an edge, that's the middle
// of the edge's cell.
spec fn App.spot_shown(self) -> Point {
  viewport = @basins.viewport
  if viewport.cell_at(@pointer) == @cursor() { @pointer } else { viewport.start_of(@cursor()) }
}

// Takes back the latest change that's left.
pub fn App.undo(edit self) {
  claim if (old @history).snapshots.last() is some(latest) {
    succeeds
      and not @is_browsing()
      and @basins.tabletop == latest.tabletop
      and @arrangement == latest.arrangement
      and @history.snapshots + [latest] == old @history.snapshots
  } else {
    fails and identical(self, old self)
  }

  claim if succeeds {
    not @is_magnified() and @carried is none and @swing is none and @basins.is_blank()
  }

  claim @basins.grid().is_no_closer_than(old @basins.grid())

  // Whatever scale the map comes back at, the cursor is over the spot where it was last seen.
  claim if succeeds and @cursor() returns cell {
    cell == @basins.viewport.cell_at((old self).spot_shown())
  }

  before = @history.pop() else fail Refusal.nothing_to_undo
  whole = Viewport.whole(before.grid_to_restore(@basins.grid()))
  @pointer = @pointer_for(whole)
  @carried = none
  @open_change = none
  @arrangement = before.arrangement
  @start_over(before.tabletop, whole)
}

// Returns the pointer that keeps the cursor over its spot, on a whole map that's no closer.
fn App.pointer_for(self, whole: Viewport) -> Point {
  proved require not whole.is_magnified() and whole.grid.is_no_closer_than(@basins.grid())

  claim if whole.cell_at(result) returns cell {
    cell == whole.cell_at(@spot_shown()) and whole.grid.has(cell)
  }

  (viewport, cursor) = (@basins.viewport, @cursor())
  is_pushed_to_edge = not viewport.grid.has(viewport.cell_at(@pointer))
  spot = if is_pushed_to_edge { viewport.start_of(cursor) } else { @pointer }
  proof if is_pushed_to_edge {
    a_start_is_on_the_map(viewport, cursor)
  } else {
    a_view_is_of_the_map(viewport, spot)
  }

  proof a_wider_map_covers_more(viewport.grid, whole.grid, spot)
  target = whole.cell_at(spot)
  proof a_view_is_of_the_map(whole, spot)
  if not @is_magnified() { return spot }

  // A magnified cursor lands in the middle of a cell, as it does when zooming out.
  proof a_start_is_in_its_own_cell(whole, target)
  whole.start_of(target)
}

// A run of these is one change, so a held key can't push the visitor's table out of the history.
pub fn App.next_arrangement(edit self) {
  claim @is_browsing() and @carried is none
  claim if (old self).is_browsing() {
    @history == old @history
  } else {
    @is_one_change_after(old self)
  }

  if @open_change != :browsing { @record_change(@snapshot()) }
  @open_change = :browsing
  @show_whole_map()
  @arrangement = @arrangement.next()
  @carried = none
  tabletop = @arrangement.tabletop()
  grid = Grid.fitting(tabletop, @basins.grid().columns, @basins.grid().rows)
  @start_over(tabletop, Viewport.whole(grid))
}

pub fn App.paint_next(edit self) { @basins.paint_next() }

// Does nothing at either end of the range.
pub fn App.change_friction(edit self, change: Int) {
  claim if 0 <= old @basins.tabletop.friction + change <= 10 {
    @basins.tabletop.friction == old @basins.tabletop.friction + change
      and @basins.tabletop.magnets == old @basins.tabletop.magnets
  } else {
    @basins == old @basins
  }

  claim @basins.viewport == old @basins.viewport and @pointer == old @pointer

  if change == 0 { return }
  friction = Friction.of(@basins.tabletop.friction + change) else return
  @record_change(@snapshot())
  @start_over(@basins.tabletop.with_friction(friction), @basins.viewport)
}

spec fn Direction.leads(self, from: Point, to: Point) -> Bool {
  match self {
    :left => to.x < from.x
    :right => to.x > from.x
    :up => to.y < from.y
    :down => to.y > from.y
  }
}

proof fn a_step_leads_onward(whole: Viewport, from: Point, direction: Direction, to: Cell) {
  require not whole.is_magnified() and whole.grid.has(to)
  require to
    == whole.grid.nearest_inside(whole.cell_at(from)).moved(direction.columns, direction.rows)

  claim direction.leads(from, whole.grid.center_of(to).point())

  // That center is the cell's start, and `from` is nearer to the start of a cell behind it.
  the_whole_view_is_the_grid(whole, to)
}

// Whether a step has cleared the map, and left the carry in the history just once.
spec fn App.has_carried_on_from(self, earlier: App) -> Bool {
  @basins.is_blank()
    and @swing is none
    and @is_mid_carry()
    and if earlier.is_mid_carry() {
      @history == earlier.history
    } else {
      @is_one_change_after(earlier)
    }
}

fn App.carry_along(edit self, hue: Hue, direction: Direction, cells: Size) {
  proved require not @is_magnified() and @carried == hue

  claim @basins.viewport == old @basins.viewport
  claim if @basins.tabletop == old @basins.tabletop {
    identical(self, old self)
  } else {
    @has_carried_on_from(old self)
  }

  grid = @basins.grid()
  for steps in 0..cells {
    invariant @basins.viewport == old @basins.viewport and @carried == hue
    invariant if steps == 0 { identical(self, old self) } else { @has_carried_on_from(old self) }

    // Each step leads farther away, so the table never comes back to what it was.
    invariant steps == 0 or direction.leads(old @pointer, @pointer)

    to = @cursor().moved(direction.columns, direction.rows)
    if not grid.has(to) { return }
    proof a_step_leads_onward(@basins.viewport, @pointer, direction, to)
    @carry_to(hue, grid.center_of(to))
  }
}

fn App.carry_to(edit self, hue: Hue, spot: Spot) {
  proved require @basins.grid().shows(spot) and @carried == hue

  claim @basins.viewport == old @basins.viewport and @carried == hue
  claim if fails { identical(self, old self) }
  claim if succeeds { @pointer == spot.point() and @has_carried_on_from(old self) }

  before = @snapshot()
  @put_magnet(hue, spot)
  if @open_change != :carry { @record_change(before) }
  @pointer = spot.point()
  @carried = hue
  @open_change = :carry
}

// Afterward no magnet is being carried, since the cursor may not be where this one went.
fn App.put_magnet(edit self, hue: Hue, spot: Spot) {
  proved require @basins.grid().shows(spot) and not @is_magnified()

  claim @basins.viewport == old @basins.viewport
  claim succeeds == (old @basins.tabletop).has_room(hue, spot)

  tabletop = @basins.tabletop.with_magnet(hue, spot) catch e { fail Refusal.blocked(e) }
  @carried = none
  @start_over(tabletop, @basins.viewport)
}

pub fn App.add_magnet(edit self) {
  claim if fails { @basins == old @basins }

  // On the whole map it's refused only if there's no color or no room for it, and it never replaces
  // a magnet.
  claim if not @is_magnified() and (old @basins.tabletop).unused_hue() is some(hue) {
    spot = @basins.grid().center_of((old self).cursor())
    succeeds == (old @basins.tabletop).has_room(hue, spot)
      and if succeeds {
        @basins.tabletop.magnet(hue) == spot
          and @basins.tabletop.differs_only_in(old @basins.tabletop, hue)
      }
  } else {
    fails
  }

  if @is_magnified() { fail Refusal.magnified }
  hue = @basins.tabletop.unused_hue() else fail Refusal.no_color_left
  before = @snapshot()
  @put_magnet(hue, @basins.grid().center_of(@cursor()))
  @record_change(before)
}

// Picking a magnet up doesn't move it, so the map stays as it is.
pub fn App.pick_up_or_put_down(edit self) {
  claim @basins == old @basins

  if @carried is not none {
    @carried = none
    return
  }

  if @is_magnified() { fail Refusal.magnified }
  (hue, spot) = @magnet_in_reach() else fail Refusal.no_magnet_here
  @pointer = spot.point()
  @carried = hue
  if @open_change == :carry { @open_change = none }
}

pub fn App.remove_magnet(edit self) {
  claim if (old self).magnet_in_reach() is some((hue, _)) {
    succeeds
      and @basins.tabletop.magnet(hue) is none
      and @basins.tabletop.differs_only_in(old @basins.tabletop, hue)
  } else {
    fails and @basins == old @basins
  }

  if @is_magnified() { fail Refusal.magnified }
  (hue, _) = @magnet_in_reach() else fail Refusal.no_magnet_here
  @record_change(@snapshot())
  @carried = none
  @start_over(@basins.tabletop.without_magnet(hue), @basins.viewport)
}

// Replaces any earlier swing.
pub fn App.release(edit self) {
  claim @swing is some(watched) and watched.start == @cursor()
  claim @basins == old @basins

  @swing = Swing.new(@basins, @cursor())
}

pub fn App.clear_swing(edit self) { @swing = none }

// A bob would leave a magnified view at once, so its swing is shown over the whole table instead.
pub fn App.is_showing_bare_table(self) -> Bool { @is_magnified() and @swing is not none }

pub fn App.is_swinging(self) -> Bool { @swing is some(watched) and watched.ending() is none }

pub fn App.play_swing(edit self) {
  if edit @swing is some(watched) { watched.play() }
}
