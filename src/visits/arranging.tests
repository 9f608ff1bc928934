// Moving the cursor, and changing the magnets and the friction.
import ../grid { Cell }
import ../inks { Ink }
import ../tabletop { Hue }
import ./kiosk { Kiosk, cells_apart, first_tabletop }

const right = "\x1b[C"
const shift_up = "\x1b[1;2A"

test "the cursor moves by one cell or by five, and stops at the edge" {
  var kiosk = Kiosk.new()
  _ = kiosk.press("H".repeat(20) + "J".repeat(20))
  expect kiosk.exhibit.app.cursor_cell() == Cell { column: 0, row: 41 }
  _ = kiosk.press(right + "l" + shift_up)
  expect kiosk.exhibit.app.cursor_cell() == Cell { column: 2, row: 36 }
  for cell, color in kiosk.colors() {
    expect (color == Ink.cursor.color(:rich))
      == (cells_apart(cell, kiosk.exhibit.app.cursor_cell()) == 1)
  }
}

test "resizing there and back puts the cursor back, even after a refused u" {
  (before, between) = each(("LLLLLax", ""), ("LLLLL", "u"))
  var kiosk = Kiosk.new()
  _ = kiosk.press(before)
  _ = kiosk.resize(80, 48)
  _ = kiosk.press(between)
  _ = kiosk.resize(80, 24)
  expect kiosk.cursor() == (79, 9)
}

test "a magnet is added, carried, put down and removed" {
  var kiosk = Kiosk.new()
  start = kiosk.exhibit.app.cursor_cell()
  expect kiosk.press("a").contains("[G]") and kiosk.magnet_cell(:green) == start
  expect kiosk.press("cLj").contains("Carrying the green magnet")
  expect kiosk.press("cLL").contains("(G)")
  expect kiosk.magnet_cell(:green) == Cell { column: start.column + 5, row: start.row + 1 }
  expect kiosk.press("x").contains("no magnet here")
  _ = kiosk.press("HHx")
  expect kiosk.magnet_cell(:green) is none
}

test "a carried magnet bumps into another, and can back away" {
  var kiosk = Kiosk.new()
  expect kiosk.press("\t\tcLLLLL").contains("too close to the yellow magnet")
  expect kiosk.press("h").contains("Carrying the blue magnet")
}

test "a carried magnet stops six meters from the pivot" {
  var kiosk = Kiosk.new(120, 24)
  expect kiosk.press("\t\t\tc" + "L".repeat(12)).contains("too far out")
  spot = kiosk.tabletop().magnet(:yellow) else panic("it's still on the table")
  expect 5850 < spot.x < 6000 and kiosk.exhibit.app.carried == Hue.yellow
}

test "a magnet can be added up to six meters from the pivot, and no farther" {
  var inside = Kiosk.new(120, 24), outside = Kiosk.new(120, 24)
  _ = inside.press("LLLLLLllla")
  expect inside.magnet_cell(:green) == Cell { column: 110, row: 9 }
  expect outside.press("LLLLLLlllla").contains("That's too far out for a magnet to hold the bob.")
  expect outside.tabletop() == first_tabletop()
}

test "Backspace removes a magnet on a terminal that sends it as Ctrl-H" {
  var kiosk = Kiosk.new()
  _ = kiosk.press("\t\x08")
  expect kiosk.magnet_cell(:red) is none
}

test "a seventh magnet is refused, and all six can be removed" {
  var kiosk = Kiosk.new()
  expect kiosk.press("aLaLaLa").contains("All six magnets")
  expect kiosk.press("\tx".repeat(6) + "\t").contains("no magnets")
}

test "a magnet near the edge stays in view when the screen narrows" {
  var kiosk = Kiosk.new()
  _ = kiosk.press("LLLLac")
  expect kiosk.resize(40, 40).contains("[G")
  expect kiosk.magnet_cell(:green) == kiosk.exhibit.app.cursor_cell()
}

test "+ and - change the friction, and stop at its ends" {
  var kiosk = Kiosk.new()
  expect kiosk.press("++-").contains("friction 6/10")
  expect kiosk.press("+".repeat(9)).contains("friction 10/10")
  expect kiosk.press("-".repeat(19)).contains("friction 0/10")
}

test "n goes around the arrangements, and forgets the visitor's changes" {
  var kiosk = Kiosk.new()
  first = kiosk.exhibit.app.basins
  expect not kiosk.press("a+cn").contains("(Y)") and kiosk.exhibit.app.carried is none
  _ = kiosk.press("nnnnn")
  expect kiosk.exhibit.app.basins == first
}

test "n brings the arrangement's own friction" {
  var kiosk = Kiosk.new()
  expect kiosk.press("+++n").contains("friction 4/10")
}
