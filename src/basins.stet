// The map of where a swing from each cell ends. It's worked out cell by cell, coarse to fine.
//
// A map belongs to one table and one viewport for life, so a change to either takes a new, blank
// map.
import ./grid { Cell, Grid }
import ./pendulum { Bob, Ending, Outcome, swing_from }
import ./tabletop { Tabletop }
import ./viewport { Viewport }

// Each pass tries the top left cell of every block of this size.
const block_sizes = [8, 4, 2, 1]

pub type Basins {
  pub readonly tabletop: Tabletop,
  pub readonly viewport: Viewport,
  endings: List<Ending?>,     // row by row
  order: Frozen<List<Size>>,  // positions in `endings`, in the order that they're tried
  pub readonly finished_count: Size = 0,
}
  claim @endings.size == @viewport.grid.columns * @viewport.grid.rows
  claim @order.size == @endings.size and @finished_count <= @order.size
  claim every index in @order { index < @endings.size }

  // A finished cell holds the true ending of a swing from its own start, on this very table.
  claim every index, ending in @endings {
    ending is none or ending == true_ending(@tabletop, @viewport, cell_of(@viewport.grid, index))
  }

  // No cell is skipped.
  claim every index in 0..@endings.size { @order.has(index) }
  claim every turn in 0..@finished_count { @endings[@order[turn]] is not none }

pub spec fn true_ending(tabletop: Tabletop, viewport: Viewport, cell: Cell) -> Ending {
  Bob.released_at(viewport.start_of(cell)).fate(tabletop)
}

pub spec fn Basins.is_blank(self) -> Bool {
  @finished_count == 0 and every cell: Cell { @ending(cell) is none }
}

fn cell_of(grid: Grid, index: Size) -> Cell {
  Cell { column: index % grid.columns, row: index / grid.columns }
}

fn block_corner(cell: Cell, size: Int) -> Cell {
  Cell { column: cell.column - cell.column % size, row: cell.row - cell.row % size }
}

// Cells are tried pass by pass, and within a pass from the pivot outward.
fn turn_key(grid: Grid, cell: Cell) -> Int {
  pass =
    block_sizes.find_where(size => block_corner(cell, size) == cell) else panic("1 always fits")
  across = cell.column - grid.columns / 2
  down = cell.row - grid.rows / 2
  pass * (grid.columns + grid.rows) + (across * across + down * down).isqrt()
}

pub fn Basins.new(tabletop: Tabletop, viewport: Viewport) -> Basins {
  claim result.tabletop == tabletop and result.viewport == viewport and result.is_blank()

  grid = viewport.grid
  count = grid.columns * grid.rows
  var order = List.filled_by(count, index => Size(index))
  order.sort_by_int(index => turn_key(grid, cell_of(grid, index)))
  Basins { tabletop, viewport, endings: List.filled(count, none), order: Frozen.of(order) }
}

// Returns a blank map of another table or view, on the same grid. It reuses the order of the cells,
// which on a large screen takes too long to sort at every key.
pub fn Basins.blank_for(self, tabletop: Tabletop, viewport: Viewport) -> Basins {
  proved require viewport.grid == @viewport.grid

  claim result.tabletop == tabletop and result.viewport == viewport and result.is_blank()

  Basins { tabletop, viewport, endings: List.filled(@order.size, none), order: @order }
}

pub fn Basins.grid(self) -> Grid { @viewport.grid }

pub fn Basins.cell_count(self) -> Size { @order.size }

pub fn Basins.is_finished(self) -> Bool {
  claim result == (@finished_count == @grid().columns * @grid().rows)
  claim if result {
    every cell: Cell {
      if @grid().has(cell) { @ending(cell) is not none }
    }
  }

  @finished_count == @cell_count()
}

// Returns none unless the cell is finished.
pub fn Basins.ending(self, cell: Cell) -> Ending? {
  claim result is none or result == true_ending(@tabletop, @viewport, cell)

  if @grid().has(cell) { @endings[cell.row * @grid().columns + cell.column] } else { none }
}

// Returns the outcome of the smallest block around this cell that has been tried.
pub fn Basins.guess(self, cell: Cell) -> Outcome? {
  claim if @is_blank() { result is none }

  for size in reverse block_sizes {
    if @ending(block_corner(cell, size)) is some(ending) { return ending.outcome }
  }

  none
}

// Finishes one more cell, if any is left.
pub fn Basins.paint_next(edit self) {
  claim @tabletop == old @tabletop and @viewport == old @viewport
  claim @finished_count == min(old @finished_count + 1, @cell_count())

  // A finished cell stays finished.
  claim every cell: Cell {
    if (old self).ending(cell) is not none { @ending(cell) is not none }
  }

  index = @order.get(@finished_count) else return
  @endings[index] = swing_from(@viewport.start_of(cell_of(@grid(), index)), @tabletop)
  @finished_count += 1
}
