import ./tabletop { Spot }

type Side = Int where 2 <= it <= 500
type Pitch = Int where 1 <= it <= 6001

// Zooms in once for each pair, at a cell that the pair picks.
fn viewport_after(columns: Side, rows: Side, pitch: Pitch, picks: [(u16, u16)]) -> Viewport {
  var viewport = Viewport.whole(Grid { columns, rows, pitch })
  for pick in picks {
    viewport = viewport.zoomed_in(viewport.picked(pick)) else break
  }

  viewport
}

fn Viewport.picked(self, pick: (u16, u16)) -> Cell {
  Cell { column: Int(pick.0) % @grid.columns, row: Int(pick.1) % @grid.rows }
}

test "the whole view has the grid's own cells" (
  columns: Side,
  rows: Side,
  pitch: Pitch,
  x: i16,
  y: i16,
) {
  grid = Grid { columns, rows, pitch }
  (cell, spot) = (Cell { column: x, row: y }, Spot { x, y })
  expect Viewport.whole(grid).start_of(cell) == grid.center_of(cell).fine()
  expect Viewport.whole(grid).cell_nearest(spot.fine()) == grid.cell_containing(spot)
}

test "a cell splits into nine, a third of its width apart, and they join again" (
  columns: Side,
  rows: Side,
  pitch: Pitch,
  picks: List<(u16, u16)>,
  pick: (u16, u16),
) {
  wide = viewport_after(columns, rows, pitch, picks.first_items(5))
  cell = wide.picked(pick)
  close = wide.zoomed_in(cell) else panic("five steps leave room for a sixth")
  expect 3 * close.cell_width() == wide.cell_width() and close.zoomed_out(cell) == wide
  for across in -1..=1 {
    for down in -1..=1 {
      part = Cell { column: cell.column + across, row: cell.row + down }
      start = close.start_of(part)
      expect 3 * (start.x - wide.start_of(cell).x) == across * wide.cell_width()
      expect 3 * (start.y - wide.start_of(cell).y) == down * wide.cell_width()
      expect close.cell_nearest(start) == part and wide.cell_nearest(start) == cell
    }
  }
}

test "zooming stops at 1x and at 729x" {
  cell = Cell { column: 0, row: 0 }
  expect viewport_after(80, 42, 115, []).zoomed_out(cell) is none
  closest = viewport_after(80, 42, 115, List.filled(6, (u16(7), u16(9))))
  expect closest.zoom.times == 729 and closest.cell_width() == 115
  expect closest.zoomed_in(cell) is none
}

test "zooming out keeps a cell's place on the screen, unless the whole map's edge is in the way" {
  close = viewport_after(80, 42, 115, [(0, 41), (0, 41)])
  expect close.corner == Cell { column: 4, row: 332 }
  expect close.zoomed_out(Cell { column: 1, row: 40 })?.corner == Cell { column: 0, row: 84 }
  expect close.zoomed_out(Cell { column: 0, row: 41 })?.corner == Cell { column: 1, row: 83 }
  expect close.zoomed_out(Cell { column: 79, row: 0 })?.corner == Cell { column: 0, row: 84 }
}
