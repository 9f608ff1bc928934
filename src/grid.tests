type Side = Int where 2 <= it <= 1000
type Offset = Int where -4200 <= it <= 4200

test "a cell's center is in that cell" (columns: Side, rows: Side, column: Offset, row: Offset) {
  grid = Grid.fitting(Tabletop.new(), columns, rows)
  expect grid.cell_containing(grid.center_of(Cell { column, row })) == Cell { column, row }
}

test "a magnet is in view, whatever the shape" (columns: Side, rows: Side, x: Offset, y: Offset) {
  grid = Grid.fitting(Tabletop.new().with_magnet(:red, Spot { x, y }), columns, rows)
  expect grid.has(grid.cell_containing(Spot { x, y }))
}

test "the shorter side sets the scale" {
  expect Grid.fitting(Tabletop.new(), 80, 40).pitch == 121
  expect Grid.fitting(Tabletop.new(), 40, 80).pitch == 121
}

test "the pivot is at a corner of four cells, so no swing starts on an axis" {
  grid = Grid { columns: each(8, 9), rows: each(4, 5), pitch: 100 }
  expect grid.center_of(Cell { column: 4, row: 2 }) == Spot { x: 50, y: 50 }
  expect grid.center_of(Cell { column: 3, row: 1 }) == Spot { x: -50, y: -50 }
}
