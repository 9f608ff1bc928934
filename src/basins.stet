// The map of where a swing from each cell ends. It's worked out cell by cell, coarse to fine.
//
// A map belongs to one table and one viewport for life, so a change to either takes a new map.
// It's blank, unless the view has only slid.
import ./grid { Cell, Grid }
import ./pendulum { Bob, Ending, Outcome, swing_from }
import ./tabletop { Tabletop }
import ./viewport { Viewport, no_offset, parts_are_a_third_apart }

// Each pass tries the top left cell of every block of this size. They're powers of two, since
// drawing a large map finds too many corners to divide for each.
const block_sizes = [8, 4, 2, 1]

// How far the painting has got. Each pass goes through the whole of a map's `order`.
data Turn { pass: Pass = 0, place: Size = 0 }
type Pass = Int where 0 <= it < block_sizes.size

pub type Basins {
  pub readonly tabletop: Tabletop,
  pub readonly viewport: Viewport,
  endings: List<Ending?>,     // row by row
  order: Frozen<List<Size>>,  // positions in `endings`, from the middle of the view outward
  turn: Turn = Turn {},
  pub readonly finished_count: Size = 0,
}
  claim @endings.size == @viewport.grid.columns * @viewport.grid.rows
  claim @order.size == @endings.size and @turn.place <= @order.size
  claim @finished_count == @endings.count(ending => ending is not none)
  claim every index in @order { index < @endings.size }

  // A finished cell holds the true ending of a swing from its own start, on this very table.
  claim every index, ending in @endings {
    ending is none or ending == true_ending(@tabletop, @viewport, cell_of(@viewport.grid, index))
  }

  // No cell is skipped.
  claim every index in 0..@endings.size { @order.has(index) }
  claim if block_sizes[@turn.pass] == 1 {
    every place in 0..@turn.place { @endings[@order[place]] is not none }
  }

pub spec fn true_ending(tabletop: Tabletop, viewport: Viewport, cell: Cell) -> Ending {
  Bob.released_at(viewport.true_start(cell)).fate(tabletop)
}

// A starting point has one fate on a given table, in whatever view it's painted.
pub proof fn a_start_has_one_fate(one: Basins, cell: Cell, other: Basins, same: Cell) {
  require one.tabletop == other.tabletop
  require one.viewport.start_of(cell) == other.viewport.start_of(same)

  claim if one.ending(cell) is some(first) and other.ending(same) is some(second) {
    first == second
  }
}

pub proof fn a_cell_agrees_with_its_middle(wide: Basins, cell: Cell, close: Basins, middle: Cell) {
  require wide.tabletop == close.tabletop
  require wide.viewport.splits_into(cell, close.viewport, middle, no_offset)

  claim close.viewport.start_of(middle) == wide.viewport.start_of(cell)
    and if wide.ending(cell) is some(whole) and close.ending(middle) is some(part) { whole == part }

  parts_are_a_third_apart(wide.viewport, cell, close.viewport, middle, no_offset)
}

pub spec fn Basins.is_blank(self) -> Bool {
  @finished_count == 0 and every cell: Cell { @ending(cell) is none }
}

fn cell_of(grid: Grid, index: Size) -> Cell {
  Cell { column: index % grid.columns, row: index / grid.columns }
}

// Blocks keep their places on the table as the view slides, so that the guesses slide with it. One
// that the view's edge cuts has its corner at that edge.
fn block_corner(viewport: Viewport, cell: Cell, size: Int) -> Cell {
  Cell {
    column: max(cell.column - ((viewport.corner.column + cell.column) & (size - 1)), 0),
    row: max(cell.row - ((viewport.corner.row + cell.row) & (size - 1)), 0),
  }
}

fn distance_from_middle(grid: Grid, cell: Cell) -> Int {
  across = cell.column - grid.columns / 2
  down = cell.row - grid.rows / 2
  (across * across + down * down).isqrt()
}

pub fn Basins.new(tabletop: Tabletop, viewport: Viewport) -> Basins {
  claim result.tabletop == tabletop and result.viewport == viewport and result.is_blank()

  grid = viewport.grid
  count = grid.columns * grid.rows
  var order = List.filled_by(count, index => Size(index))
  order.sort_by_int(index => distance_from_middle(grid, cell_of(grid, index)))
  Basins { tabletop, viewport, endings: List.filled(count, none), order: Frozen.of(order) }
}

// Returns a blank map of another table or view, on the same grid. It reuses the order of the cells,
// which on a large screen takes too long to sort at every key.
pub fn Basins.blank_for(self, tabletop: Tabletop, viewport: Viewport) -> Basins {
  proved require viewport.grid == @viewport.grid

  claim result.tabletop == tabletop and result.viewport == viewport and result.is_blank()

  Basins { tabletop, viewport, endings: List.filled(@order.size, none), order: @order }
}

// Returns the map of a view that has slid from this one. It keeps the cells that are in both.
pub fn Basins.slid_to(self, viewport: Viewport) -> Basins {
  proved require viewport.grid == @viewport.grid and viewport.zoom == @viewport.zoom

  claim result.tabletop == @tabletop and result.viewport == viewport
  claim every cell: Cell {
    across = viewport.corner.column - @viewport.corner.column
    down = viewport.corner.row - @viewport.corner.row
    if viewport.grid.has(cell) { result.ending(cell) == @ending(cell.moved(across, down)) }
  }

  across = viewport.corner.column - @viewport.corner.column
  down = viewport.corner.row - @viewport.corner.row
  endings = List.filled_by(@order.size, index => {
    @ending(cell_of(viewport.grid, index).moved(across, down))
  })

  finished_count = endings.count(ending => ending is not none)
  Basins { tabletop: @tabletop, viewport, endings, order: @order, finished_count }
}

pub fn Basins.grid(self) -> Grid { @viewport.grid }

pub fn Basins.cell_count(self) -> Size { @order.size }

pub fn Basins.is_finished(self) -> Bool {
  claim result == (@finished_count == @grid().columns * @grid().rows)
  claim if result {
    every cell: Cell {
      if @grid().has(cell) { @ending(cell) is not none }
    }
  }

  @finished_count == @cell_count()
}

// Returns none unless the cell is finished.
pub fn Basins.ending(self, cell: Cell) -> Ending? {
  claim result is none or result == true_ending(@tabletop, @viewport, cell)

  if @grid().has(cell) { @endings[cell.row * @grid().columns + cell.column] } else { none }
}

// Returns the outcome of the smallest block around this cell that has been tried.
pub fn Basins.guess(self, cell: Cell) -> Outcome? {
  claim if @is_blank() { result is none }

  for size in reverse block_sizes {
    if @ending(block_corner(@viewport, cell, size)) is some(ending) { return ending.outcome }
  }

  none
}

// Returns the first turn from the present one whose cell needs painting in its pass.
fn Basins.next_turn(self) -> Turn? {
  claim if result is some(turn) {
    turn.place < @order.size
      and @endings[@order[turn.place]] is none
      and if block_sizes[turn.pass] == 1 {
        every place in 0..turn.place { @endings[@order[place]] is not none }
      }
  } else {
    every place in 0..@order.size { @endings[@order[place]] is not none }
  }

  for pass in @turn.pass..block_sizes.size {
    first = if pass == @turn.pass { @turn.place } else { 0 }
    for place in first..@order.size {
      if @endings[@order[place]] is not none { continue }
      cell = cell_of(@grid(), @order[place])
      if block_corner(@viewport, cell, block_sizes[pass]) == cell { return Turn { pass, place } }
    }
  }

  none
}

// Finishes one more cell, if any is left.
pub fn Basins.paint_next(edit self) {
  claim @tabletop == old @tabletop and @viewport == old @viewport
  claim @finished_count == min(old @finished_count + 1, @cell_count())

  // A finished cell stays finished.
  claim every cell: Cell {
    if (old self).ending(cell) is not none { @ending(cell) is not none }
  }

  @turn = @next_turn() else return
  index = @order[@turn.place]
  @endings[index] = swing_from(@viewport.start_of(cell_of(@grid(), index)), @tabletop)
  @finished_count += 1
}
