import extra/tui { Color }
import ./visits/kiosk { Kiosk, cells_apart }

// The counts include the cells under the labels and the cursor, which the screen doesn't show.
test "the first map's red cells come in four shades" {
  var kiosk = Kiosk.new()
  expect kiosk.counts("R") == [1222]
  var painted = Map<Cell, Color>()
  for row in 0..42 {
    for column in 0..80 {
      cell = Cell { column, row }
      painted[cell] = map_ink(kiosk.exhibit.app.basins, cell).color(:rich)
    }
  }

  (number, cells) = each((203, 110), (196, 295), (160, 428), (124, 389))
  expect painted.count((_, color) => color == Color.numbered(u8(number))) == cells

  shown = kiosk.colors()
  expect shown[Cell { column: 40, row: 19 }] == Color.numbered(203)
  expect shown[Cell { column: 40, row: 20 }] == Color.numbered(196)
  for cell, color in shown {
    expect color == painted[cell] or cells_apart(cell, kiosk.exhibit.app.cursor_cell()) == 1
  }
}
