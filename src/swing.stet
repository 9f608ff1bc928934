// A swing that the visitor watches, a few steps in each frame.
import ./basins { Basins, true_ending }
import ./grid { Cell, Grid }
import ./pendulum { Bob, Ending, Outcome }
import ./tabletop { FineSpot, Tabletop }
import ./viewport { Viewport }

pub type Swing {
  pub readonly tabletop: Tabletop,
  pub readonly viewport: Viewport,
  pub readonly start: Cell,
  bob: Bob,
  // The cells of the whole map where the bob was released, and where it was after each step.
  pub readonly path: List<Cell>,
} where path.size > 0
  // Wherever the bob has got to, it's bound for the ending that the map gives its starting cell.
  claim @bob.fate(@tabletop) == true_ending(@tabletop, @viewport, @start)

// A swing is always shown on the whole map, even if it began in a magnified view.
fn cell_on_whole_map(grid: Grid, fine_spot: FineSpot) -> Cell {
  Viewport.whole(grid).cell_nearest(fine_spot)
}

pub fn Swing.new(map: Basins, start: Cell) -> Swing {
  claim result.tabletop == map.tabletop
    and result.viewport == map.viewport
    and result.start == start

  fine_spot = map.viewport.start_of(start)
  Swing {
    tabletop: map.tabletop,
    viewport: map.viewport,
    start,
    bob: Bob.released_at(fine_spot),
    path: [cell_on_whole_map(map.grid(), fine_spot)],
  }
}

// What will become of the bob, or already has.
pub spec fn Swing.outcome(self) -> Outcome { @bob.fate(@tabletop).outcome }

// Returns none while the bob is still swinging.
pub fn Swing.ending(self) -> Ending? {
  claim result is none or result == true_ending(@tabletop, @viewport, @start)

  @bob.ending(@tabletop)
}

// A captured bob rests a hair off its magnet, which may be over a cell's border. It's shown on the
// magnet, so that it doesn't look like a near miss.
pub fn Swing.bob_cell(self) -> Cell {
  if @ending()?.outcome is some(:captured(hue)) {
    magnet = @tabletop.magnet(hue) else panic("the winner is on the table")
    return cell_on_whole_map(@viewport.grid, magnet.fine())
  }

  @path[@path.size - 1]
}

// Plays one frame. It starts slowly enough to follow, and speeds up so that even a swing that never
// settles is over in half a minute.
pub fn Swing.play(edit self) {
  claim @tabletop == old @tabletop and @viewport == old @viewport and @start == old @start
  claim @ending() is not none or @bob.steps > old @bob.steps

  for _ in 0..2 + @bob.steps / 150 {
    if @ending() is not none { return }
    @bob = @bob.next(@tabletop)
    @path.push(cell_on_whole_map(@viewport.grid, @bob.spot().fine()))
  }
}
