// Which magnet the cursor can grab, and where Tab goes.
import ../tabletop { Hue }
import ./kiosk { Kiosk, letter_of }

// A cell is 115 mm wide here.
test "a magnet can be grabbed from half a meter, and another added from beyond that" {
  var kiosk = Kiosk.new()
  expect kiosk.press("allll").contains("[G]")
  expect kiosk.press("a").contains("too close to the green magnet")
  expect kiosk.press("l").contains("(G)")
  expect kiosk.press("a").contains("[M]")

  // Between the two, it's the nearer one.
  expect kiosk.press("hh").contains("[M]")
  expect kiosk.press("h").contains("[G]")
}

test "a magnet in the cursor's cell can be grabbed, however large the cell" {
  var kiosk = Kiosk.new(80, 4)
  expect kiosk.magnet_cell(:red) == kiosk.exhibit.app.cursor_cell()
  expect kiosk.press("c").contains("Carrying the red magnet")
}

test "a magnet in the cursor's cell can be grabbed, even if one next door is nearer its middle" {
  var kiosk = Kiosk.new()
  _ = kiosk.press("\tx\tx\tx" + "H".repeat(16) + "K".repeat(9))
  _ = kiosk.press("L".repeat(8) + "JJJJj" + "a" + "hJa" + "l")
  _ = kiosk.resize(80, 5)
  expect kiosk.magnet_cell(:red) == kiosk.exhibit.app.cursor_cell()
  expect kiosk.press("c").contains("Carrying the red magnet")
}

// On a short screen a cell is so large that its center may be nearer to another magnet.
test "Tab reaches each magnet in turn, however short the screen" {
  var kiosk = Kiosk.new()
  _ = kiosk.press(each("aLaLa", "nnnnn") + "\t")
  _ = kiosk.resize(80, each(4..10))
  var reached = Set<Hue>()
  for _ in Hue.all {
    _ = kiosk.press("\t")
    (hue, _) = kiosk.exhibit.app.magnet_in_reach() else panic("Tab goes to a magnet")
    reached.add(hue)
  }

  expect reached.size == 6
}

test "Tab goes to the magnet after the one in reach, or to the first if none is" {
  (steps, hue, cursor) = each((3, Hue.yellow, (47, 25)), (5, Hue.red, (40, 12)))
  var kiosk = Kiosk.new()
  _ = kiosk.press("\t\t" + "h".repeat(steps) + "\t")
  expect kiosk.cursor() == cursor and kiosk.magnet_cell(hue) == kiosk.exhibit.app.cursor_cell()
}

test "of magnets that share a character, the one in reach is shown" {
  var kiosk = Kiosk.new(80, 4)
  _ = kiosk.press("nnnnn")
  for _ in Hue.all {
    _ = kiosk.press("\t")
    (hue, _) = kiosk.exhibit.app.magnet_in_reach() else panic("Tab goes to a magnet")
    expect kiosk.label_at(hue).0 == letter_of(hue)
  }
}
