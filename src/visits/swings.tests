// Watching a bob swing, from the whole map and from a magnified view.
import extra/tui { Color }
import ../grid { Cell }
import ../inks { Ink, Palette }
import ../pendulum { Bob }
import ./kiosk { Kiosk, cells_apart, winner_shown_by }

test "the README's example runs as shown" {
  var kiosk = Kiosk.new()
  _ = kiosk.press("\tcLLc")
  kiosk.wait_for_calm()
  expect kiosk.title().contains("map finished")
  expect kiosk.press("KK").contains("From here the bob settles on the blue magnet.")
  _ = kiosk.press(" ")
  kiosk.wait_for_calm()
  expect kiosk.text().contains("The bob settled on the blue magnet. Esc clears its path.")
}

test "the bob is seen to end on the magnet whose color was under the cursor" {
  var kiosk = Kiosk.new()
  _ = kiosk.press(each("", "l", "j", "LLL", "HHHHHHHHHHJJJJJ"))
  kiosk.wait_for_calm()
  color =
    kiosk.colors().get(kiosk.exhibit.app.cursor_cell()) else panic("the cursor's cell is in view")
  hue = winner_shown_by(color) else panic("it has a color")
  expect kiosk.text().contains("settles on the {hue.name} magnet")
  expect kiosk.press(" ").contains("The map promises {hue.name}")

  kiosk.wait_for_calm()
  expect kiosk.text().contains("settled on the {hue.name} magnet")
  magnet = kiosk.magnet_cell(hue) else panic("it's on the table")
  expect kiosk.find_on_map("●") == (magnet.column, magnet.row / 2)

  // The path that was drawn leads there too.
  last = kiosk.exhibit.app.swing?.path.last() else panic("the swing is still shown")
  expect cells_apart(last, magnet) <= 1
}

fn is_path_color(color: Color) -> Bool {
  color == Ink.fresh_path.color(:rich) or color == Ink.old_path.color(:rich)
}

test "the bob and its path are drawn where it has really been, and Esc leaves no trace" {
  var kiosk = Kiosk.new()
  kiosk.wait_for_calm()
  before = kiosk.colors()
  _ = kiosk.press(" ")
  kiosk.wait_frames(each(10, 60, 120))

  // The swing is run again here, with no Swing.
  app = kiosk.exhibit.app
  watched = app.swing else panic("it was released")
  grid = app.basins.grid()
  var bob = Bob.released_at(grid.center_of(app.cursor_cell()).fine())
  var visited = [app.cursor_cell()] + List<Cell>()
  for _ in 1..watched.path.size {
    bob = bob.next(app.basins.tabletop)
    visited.push(grid.cell_containing(bob.spot()))
  }

  now = visited[visited.size - 1]
  expect now != app.cursor_cell() and kiosk.find_on_map("●") == (now.column, now.row / 2)
  for cell, color in kiosk.colors() {
    if cells_apart(cell, app.cursor_cell()) <= 1 { continue }
    if visited.has(cell) { expect is_path_color(color) }
    if visited.last_items(10).has(cell) { expect color == Ink.fresh_path.color(:rich) }
    if visited.all(step => cells_apart(step, cell) > 1) { expect color == before[cell] }
  }

  _ = kiosk.press("\x1b")
  expect kiosk.colors() == before
}

test "the bob is shown just when it's over the map" {
  var kiosk = Kiosk.new(80, 14)
  _ = kiosk.press("------" + "J".repeat(5) + "L".repeat(2) + " ")
  var has_been_just_above = false
  while kiosk.exhibit.app.is_swinging() and not has_been_just_above {
    kiosk.wait_frames(1)
    cell = kiosk.exhibit.app.swing?.bob_cell() else panic("it was released")
    expect kiosk.shows_bob() == kiosk.grid().has(cell)
    has_been_just_above = cell.row == -1
  }

  expect has_been_just_above
}

test "a swing goes on while a magnet is held still" {
  var kiosk = Kiosk.new(40, 14)
  _ = kiosk.press(" \tc")
  kiosk.wait_frames(900)
  expect kiosk.exhibit.app.swing?.ending() is not none and kiosk.exhibit.app.carried is not none
}

test "moving the cursor doesn't change what's promised for the bob in flight" {
  var kiosk = Kiosk.new()
  _ = kiosk.press("\t")
  kiosk.wait_for_calm()
  expect kiosk.press(" ").contains("The map promises red")
  expect kiosk.press("\t").contains("The map promises red")

  // Afterward the caption goes with the cursor again.
  kiosk.wait_for_calm()
  expect kiosk.text().contains("From here the bob settles on the blue magnet")
  expect kiosk.press("\t\t").contains("The bob settled on the red magnet")
}

test "a change or Esc takes the bob away, and moving the cursor doesn't" {
  var kiosk = Kiosk.new()
  _ = kiosk.press(" ")
  kiosk.wait_frames(5)
  expect kiosk.press("L").contains("●")
  expect not kiosk.press(each("+", "n", "a", "\tx", "\tch", "\x1b")).contains("●")
}

test "zooming clears a path on the whole map, and a refused zoom leaves it" {
  var kiosk = Kiosk.new()
  expect kiosk.press(" o").contains("●")
  expect not kiosk.press("i").contains("●") and not kiosk.press("o").contains("●")
}

// ## From a magnified view

const down_a_border = "ihhhh" + "ilj" + "il" + "ilj" + "ill" + "ilj"

test "at 729x, bobs from neighboring cells end on different magnets, as promised" {
  var kiosk = Kiosk.new()
  expect kiosk.press(down_a_border).contains("729x   cell 0.16 mm") and kiosk.cursor() == (59, 12)
  expect kiosk.counts("RBY") == [715, 270, 2375]
  expect kiosk.press(" ").contains("The map promises yellow.") and not kiosk.has_map_colors()
  kiosk.wait_for_calm()
  expect kiosk.text().contains("The bob settled on the yellow magnet.")
  expect kiosk.find_on_map("●") == (47, 12) and not kiosk.has_map_colors()

  screen = kiosk.press("l")
  expect screen.contains("map finished") and not screen.contains("●") and kiosk.has_map_colors()
  expect kiosk.cursor() == (60, 12) and kiosk.press(" ").contains("The map promises blue.")
  kiosk.wait_for_calm()
  expect kiosk.text().contains("The bob settled on the blue magnet.")

  _ = kiosk.press("oooooo")
  expect kiosk.magnification() == 1 and kiosk.cursor() == (56, 9) and kiosk.promises(:red)
}

test "a swing from a magnified view shows the whole table, its start and a bright path" {
  var kiosk = Kiosk.new()
  palette = each(Palette.rich, Palette.basic)
  kiosk.exhibit.palette = palette
  places = ["(R)", "(B)", "(Y)"].map(label => kiosk.find_on_map(label))
  _ = kiosk.press(down_a_border + " ")
  kiosk.wait_frames(60)
  expect ["(R)", "(B)", "(Y)"].map(label => kiosk.find_on_map(label)) == places
  expect kiosk.find_on_map("+") == (56, 4) and kiosk.find_on_map("↓") is none

  // The swing is run again here, with no Swing.
  app = kiosk.exhibit.app
  watched = app.swing else panic("it was released")
  var bob = Bob.released_at(app.basins.viewport.start_of(app.cursor_cell())), visited = List<Cell>()
  for _ in watched.path {
    visited.push(app.basins.grid().cell_containing(bob.spot()))
    bob = bob.next(app.basins.tabletop)
  }

  bright = [Ink.pale_path.color(palette), Ink.fresh_path.color(palette)]
  for cell, color in kiosk.colors() {
    if visited.has(cell) and cell != visited[0] { expect bright.has(color) }
    if visited.all(step => cells_apart(step, cell) > 1) { expect color == Ink.blank.color(palette) }
  }
}

test "without colors, a swing from a magnified view shows its path and none of the map's letters" {
  var kiosk = Kiosk.new()
  kiosk.exhibit.palette = :letters
  _ = kiosk.press("ii ")
  kiosk.wait_frames(60)
  picture = kiosk.map_lines().join("")
  expect picture.char_list().count(char => char is '█' | '▀' | '▄') > 20 and picture.count("+") == 1
  expect picture.count("R") == 1 and picture.count("r") == 0
}

test "any command but q ends a swing from a magnified view, and then does its usual job" {
  var watcher = Kiosk.new(30, 12), other = Kiosk.new(30, 12)
  setup = each("ii", "iiiiii+++++" + "L".repeat(6), "\tx\tx\txi")
  _ = watcher.press(setup)
  _ = other.press(setup)
  expect watcher.finish_map() == other.finish_map()
  _ = watcher.press(" ")
  watcher.wait_frames(5)
  _ = watcher.press("z")
  expect watcher.exhibit.app.swing is not none and not watcher.has_map_colors()

  key = each("h", "L", "i", "o", "a", "c", "x", "+", "-", "n", "u", "\t", " ", "\x1b")
  expect watcher.press(key) == other.press(key) and watcher.exhibit == other.exhibit
}

test "q leaves a swing from a magnified view on the screen, and a resize goes back to 1x" {
  var kiosk = Kiosk.new()
  expect kiosk.press("ii q").contains("●") and kiosk.session.has_quit()

  var resized = Kiosk.new()
  _ = resized.press("ii ")
  expect not resized.resize(100, 30).contains("●") and resized.magnification() == 1
}
