// What's needed to take back a visitor's latest changes.
import ./arrangements { Arrangement }
import ./grid { Grid, a_map_that_shows_more_is_wider }
import ./tabletop { Tabletop }

const max_changes = 20

// How things stood just before a change.
pub data Snapshot { tabletop: Tabletop, arrangement: Arrangement, grid: Grid }

// The old grid brings back the very same map, but a resize may have ruled it out. This never zooms
// in, which could leave the cursor's spot off the map.
pub fn Snapshot.grid_to_restore(self, present: Grid) -> Grid {
  claim result.is_no_closer_than(present)
  claim result.shows_every_magnet(@tabletop)

  is_same_size = @grid.columns == present.columns and @grid.rows == present.rows
  grid = if is_same_size and @grid.pitch > present.pitch { @grid } else { present }
  if @tabletop.magnets.any(magnet => magnet is some(spot) and not grid.has(grid.cell_at(spot))) {
    wider = Grid.fitting(@tabletop, grid.columns, grid.rows)
    proof a_map_that_shows_more_is_wider(wider, grid, @tabletop)
    wider
  } else {
    grid
  }
}

pub type History {
  pub readonly snapshots: List<Snapshot> = [],  // oldest first
}
  claim @snapshots.size <= 20

// Whether this is the last twenty of the earlier history's changes and one more.
pub spec fn History.adds_to(self, earlier: History, before: Snapshot) -> Bool {
  @snapshots == earlier.snapshots[max(earlier.snapshots.size - 19, 0)..] + [before]
}

pub fn History.new() -> History { History {} }

// Forgets the oldest change, if there's no room for another.
pub fn History.push(edit self, before: Snapshot) {
  claim @adds_to(old self, before)

  if @snapshots.size == max_changes { _ = @snapshots.remove(0) }
  @snapshots.push(before)
}

pub fn History.pop(edit self) -> Snapshot? { @snapshots.pop() }
