import ./arrangements { Arrangement }
import ./tabletop { Hue, Spot }

type Side = Int where 2 <= it <= 20

fn blank_map(columns: Side, rows: Side) -> Basins {
  tabletop = Tabletop.new()
    .with_magnet(:red, Spot { x: -1000, y: 0 })
    .with_magnet(:blue, Spot { x: 1000, y: 0 })
  Basins.new(tabletop, Viewport.whole(Grid.fitting(tabletop, columns, rows)))
}

fn cells(grid: Grid) -> List<Cell> {
  List.filled_by(grid.columns * grid.rows, index => cell_of(grid, index))
}

test "a new map has neither colors nor guesses" {
  basins = blank_map(16, 16)
  expect cells(basins.grid()).all(cell => basins.guess(cell) is none)
}

test "each pass covers the whole map in smaller blocks" {
  var basins = blank_map(16, 16)
  for size in [8, 4, 2, 1] {
    while basins.finished_count < 256 / (size * size) { basins.paint_next() }
    for cell in cells(basins.grid()) {
      corner = Cell { column: cell.column / size * size, row: cell.row / size * size }
      expect (basins.ending(cell) is not none) == (cell == corner)
      expect basins.guess(cell) is not none and basins.guess(cell) == basins.ending(corner)?.outcome
    }
  }
}

test "in the end, each cell gets its own swing" (columns: Side, rows: Side) {
  var basins = blank_map(columns, rows)
  while not basins.is_finished() { basins.paint_next() }
  for cell in cells(basins.grid()) {
    expect basins.ending(cell) == swing_from(basins.grid().center_of(cell).fine(), basins.tabletop)
  }
}

test "in every arrangement, each magnet has a pool, and few cells are neutral" {
  tabletop = each(Arrangement.all).tabletop()
  var basins = Basins.new(tabletop, Viewport.whole(Grid.fitting(tabletop, 30, 20)))
  while not basins.is_finished() { basins.paint_next() }
  outcomes = cells(basins.grid()).filter_map(cell => basins.ending(cell)?.outcome)
  expect outcomes.count(outcome => outcome is :captured(_)) >= 570
  for hue in Hue.all {
    spot = tabletop.magnet(hue) else continue
    expect basins.ending(basins.grid().cell_containing(spot))?.outcome == :captured(hue)
    expect outcomes.count(outcome => outcome == :captured(hue)) >= 20
  }
}

fn magnified_map() -> Basins {
  whole = blank_map(20, 16)
  closer = whole.viewport.zoomed_in(Cell { column: 13, row: 6 }) else panic("it's at 1x")
  whole.blank_for(whole.tabletop, closer)
}

type Shift = Int where -25 <= it <= 45

test "a slide keeps each cell that stays in view, and the rest get their own swings" (
  slides: List<(u8, Shift, Shift)>,
) {
  var basins = magnified_map()
  for (painted, column, row) in slides.first_items(6) {
    for _ in 0..painted { basins.paint_next() }
    before = basins
    basins = basins.slid_to(basins.viewport.slid_toward(Cell { column, row }))
    for cell in cells(basins.grid()) {
      former = before.viewport.cell_nearest(basins.viewport.start_of(cell))
      expect basins.ending(cell) == before.ending(former)
    }
  }

  for _ in basins.finished_count..basins.cell_count() {
    expect not basins.is_finished()
    basins.paint_next()
  }

  expect basins.is_finished()
  for cell in cells(basins.grid()) {
    expect basins.ending(cell) == swing_from(basins.viewport.start_of(cell), basins.tabletop)
  }
}

test "a magnified map is sketched in first, and its guesses slide with it" {
  var basins = magnified_map()
  for _ in 0..3 * 3 { basins.paint_next() }
  expect cells(basins.grid()).all(cell => basins.guess(cell) is not none)

  slid = basins.slid_to(basins.viewport.slid_toward(Cell { column: 20, row: 0 }))
  for cell in cells(slid.grid()) {
    if 8 <= cell.column < 19 { expect slid.guess(cell) == basins.guess(cell.moved(1, 0)) }
  }
}
