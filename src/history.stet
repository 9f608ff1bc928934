// What's needed to take back a visitor's latest changes.
import ./arrangements { Arrangement }
import ./tabletop { Tabletop }

const max_changes = 20

// How things stood just before a change.
pub data Snapshot { tabletop: Tabletop, arrangement: Arrangement }

pub type History {
  pub readonly snapshots: List<Snapshot> = [],  // oldest first
}

pub fn History.new() -> History { History {} }

// Forgets the oldest change, if there's no room for another.
pub fn History.push(edit self, before: Snapshot) {
  if @snapshots.size == max_changes { _ = @snapshots.remove(0) }
  @snapshots.push(before)
}

pub fn History.pop(edit self) -> Snapshot? { @snapshots.pop() }
