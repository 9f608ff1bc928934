// A visitor's latest changes, and the rule for when one begins and ends.
//
// Each edit of the table begins a change, and most also end it. A carry or a run of `n`s stays
// open, so that more of the same is part of it. It ends at any other edit (`record`) or when it's
// taken back (`pop`). A carry also ends when its magnet is put down (`end_carry`).
import ./arrangements { Arrangement }
import ./grid { Grid, a_map_that_shows_more_is_wider }
import ./tabletop { Tabletop }

// The claims spell out 20 on purpose, so that a slip here can't change the rule along with the
// code.
const max_changes = 20

// A change that takes any number of keys.
pub type LongChange =
  | carry     // the steps of one magnet, while it's in hand
  | browsing  // a run of `n`s

// How things stood just before a change.
pub data Snapshot { tabletop: Tabletop, arrangement: Arrangement, grid: Grid }

// The old grid brings back the very same map, but a resize may have ruled it out. This never zooms
// in, which could leave the cursor's spot off the map.
pub fn Snapshot.grid_to_restore(self, present: Grid) -> Grid {
  claim result.is_no_closer_than(present)
  claim result.shows_every_magnet(@tabletop)

  is_same_size = @grid.columns == present.columns and @grid.rows == present.rows
  grid = if is_same_size and @grid.pitch > present.pitch { @grid } else { present }
  if @tabletop.magnets.any(
    magnet => magnet is some(spot) and not grid.has(grid.cell_containing(spot))
  ) {
    wider = Grid.fitting(@tabletop, grid.columns, grid.rows)
    proof a_map_that_shows_more_is_wider(wider, grid, @tabletop)
    wider
  } else {
    grid
  }
}

pub type History {
  pub readonly snapshots: List<Snapshot> = [],   // oldest first
  pub readonly open_change: LongChange? = none,  // the latest change, if it hasn't ended
}
  claim @snapshots.size <= 20

// Whether this is the last twenty of the earlier history's changes and one more.
pub spec fn History.adds_to(self, earlier: History, before: Snapshot) -> Bool {
  changes = earlier.snapshots + [before]
  @snapshots == changes[max(changes.size - 20, 0)..]
}

pub fn History.new() -> History { History {} }

// Takes note of an edit of the table. A new change pushes out the oldest, if there's no room.
pub fn History.record(edit self, before: Snapshot, part_of: LongChange?) {
  claim @open_change == part_of
  claim if part_of is not none and part_of == old @open_change {
    @snapshots == old @snapshots
  } else {
    @adds_to(old self, before)
  }

  if part_of is not none and part_of == @open_change { return }
  if @snapshots.size == max_changes { _ = @snapshots.remove(0) }
  @snapshots.push(before)
  @open_change = part_of
}

// A run of `n`s stays open, since a carry with no step is no change.
pub fn History.end_carry(edit self) {
  if @open_change == :carry { @open_change = none }
}

pub fn History.pop(edit self) -> Snapshot? {
  latest = try @snapshots.pop()
  @open_change = none
  latest
}
