// Zooming and sliding, and what the other keys do while the map is magnified.
import ../app { Direction }
import ../grid { Cell }
import ../pendulum { swing_from }
import ../tabletop { FineSpot, Hue }
import ./kiosk { Kiosk, winner_shown_by }

test "i magnifies three times around the cursor" {
  var kiosk = Kiosk.new()
  expect kiosk.press("i").contains("painting 0%") and kiosk.magnification() == 3
  expect kiosk.cursor() == (57, 9) and kiosk.promises(:red)
  expect kiosk.counts("RBY") == [1649, 635, 1076]
  expect kiosk.magnet_cell(:red) == Cell { column: 5, row: 17 } and kiosk.label_at(:red).0 == 'R'
  _ = kiosk.press("i")
  expect kiosk.counts("RBY") == [1887, 578, 895]
}

test "zooming goes from 1x to 729x and back, and is refused past either end" {
  var kiosk = Kiosk.new()
  expect kiosk.press("o").contains("This is the whole map already")
  for times in [3, 9, 27, 81, 243, 729] {
    _ = kiosk.press("i")
    expect kiosk.magnification() == times and kiosk.cursor() == (57, 9) and kiosk.promises(:red)
  }

  screen = kiosk.press("i")
  expect screen.contains("as close as it goes") and screen.contains("map finished")
  expect kiosk.magnification() == 729
  _ = kiosk.press("oooooo")
  expect kiosk.counts("RBY") == [1222, 1061, 1077] and kiosk.cursor() == (57, 9)
}

test "each finished cell agrees with the middle one of its nine" {
  var kiosk = Kiosk.new(30, 13)
  for _ in 0..6 {
    _ = kiosk.finish_map()
    (wide, cursor) = (kiosk.exhibit.app.basins, kiosk.exhibit.app.cursor_cell())
    _ = kiosk.press("i")
    _ = kiosk.finish_map()
    for across in -2..=2 {
      for down in -1..=1 {
        cell = Cell { column: cursor.column + across, row: cursor.row + down }
        middle = Cell { column: cursor.column + 3 * across, row: cursor.row + 3 * down }
        ending = kiosk.exhibit.app.basins.ending(middle)
        expect ending is not none and ending == wide.ending(cell)
      }
    }
  }
}

test "the view slides with the cursor, and keeps its finished cells" {
  var kiosk = Kiosk.new()
  _ = kiosk.press("i")
  before = kiosk.finish_map()
  _ = kiosk.press("LLLLL")
  basins = kiosk.exhibit.app.basins
  expect kiosk.cursor() == (79, 9) and basins.finished_count == 77 * 42
  for row in 0..42 {
    for column in 0..80 {
      expect (basins.ending(Cell { column, row }) is none) == (column >= 77)
    }
  }

  for row, letters in kiosk.finish_map() { expect letters[..77] == before[row][3..] }
  expect kiosk.counts("RBY") == [1562, 671, 1127] and kiosk.promises(:yellow)
  _ = kiosk.press("o")
  expect kiosk.cursor() == (65, 9) and kiosk.magnification() == 1
}

test "the whole map's edge stops a slide" {
  var kiosk = Kiosk.new()
  _ = kiosk.press("i")
  corner = kiosk.exhibit.app.basins.viewport.corner
  _ = kiosk.press("L".repeat(30))
  expect kiosk.exhibit.app.basins.viewport.corner == corner.moved(45, 0)
  expect kiosk.cursor() == (79, 9) and kiosk.promises(:red)
  _ = kiosk.press("o")
  expect kiosk.cursor() == (79, 9) and kiosk.magnification() == 1
}

test "a slide reaches each corner of the whole map" {
  (keys, corner) = each(("HK", (0, 0)), ("LK", (79, 0)), ("HJ", (0, 41)), ("LJ", (79, 41)))
  var kiosk = Kiosk.new()
  _ = kiosk.press("i" + keys.repeat(40))
  expect kiosk.cursor() == corner
  _ = kiosk.press("o")
  expect kiosk.cursor() == corner
}

// ## Other keys, while magnified

test "a change of friction keeps a magnified view and its cursor, and repaints" {
  var kiosk = Kiosk.new()
  _ = kiosk.press("iii")
  expect kiosk.counts("RBY") == [2559, 92, 709]
  expect kiosk.press("---").contains("friction 2/10") and not kiosk.has_map_colors()
  expect kiosk.magnification() == 27 and kiosk.cursor() == (57, 9)
  expect kiosk.counts("RBY") == [1176, 1300, 884] and kiosk.promises(:blue)
}

test "magnets are arranged on the whole map only" {
  var kiosk = Kiosk.new()
  _ = kiosk.press("ii")
  _ = kiosk.finish_map()
  for key in ["a", "c", "x"] {
    screen = kiosk.press(key)
    expect screen.contains("whole map. Press o") and screen.contains("map finished")
  }

  expect kiosk.press("\t").contains("[R]") and kiosk.magnification() == 1
  expect kiosk.magnet_cell(:red) == kiosk.exhibit.app.cursor_cell()
  expect kiosk.press("ci").contains("can't magnify while carrying")
  expect kiosk.exhibit.app.carried == Hue.red and kiosk.magnification() == 1
}

test "even a magnet that's right at a magnified cursor can't be grabbed" {
  var kiosk = Kiosk.new()
  expect kiosk.press("aiii").contains("(G)")
  expect kiosk.press(each("a", "c", "x")).contains("whole map. Press o")
  expect kiosk.magnet_cell(:green) == kiosk.exhibit.app.cursor_cell()
}

test "with no magnets, Tab is refused and a magnified view stays" {
  var kiosk = Kiosk.new()
  kiosk.leave_only([])
  expect kiosk.press("ii\t").contains("no magnets") and kiosk.magnification() == 9
}

test "n and a resize go back to the whole map" {
  var kiosk = Kiosk.new()
  expect kiosk.press("iin").contains("friction 4/10") and kiosk.magnification() == 1
  _ = kiosk.press("ii")
  screen = kiosk.resize(100, 30)
  expect kiosk.magnification() == 1 and screen.contains("(R)") and screen.contains("(B)")
}

test "Tab, n and a resize act just as they would after repeated o" {
  (key, columns, lines) = each(("\t", 80, 24), ("n", 80, 24), ("", 200, 55))
  keys = each("iii", "iHHHHHHHHHHJJiLLLiKKk", "\tiliji")
  var direct = Kiosk.new(), stepwise = Kiosk.new()
  _ = direct.press(keys + key)
  _ = stepwise.press(keys + "ooo" + key)
  expect direct.resize(columns, lines) == stepwise.resize(columns, lines)
  expect direct.exhibit.app == stepwise.exhibit.app
}

// ## Against a plain model

// A plain model of zooming and sliding, along one side of the screen.
type Axis {
  size: Int,
  times: Int = 1,
  cell: Int,   // the cursor's, among all of the map's cells at this magnification
  place: Int,  // the cursor's, on the screen
}

fn Axis.step(edit self, by: Int) {
  if not 0 <= @cell + by < @size * @times { return }
  @cell += by
  if 0 <= @place + by < @size { @place += by }
}

fn Axis.zoom_in(edit self) {
  if @times < 729 { (@times, @cell) = (@times * 3, @cell * 3 + 1) }
}

fn Axis.zoom_out(edit self) {
  if @times == 1 { return }
  (@times, @cell) = (@times / 3, @cell / 3)
  while @cell - @place < 0 { @place -= 1 }
  while @cell - @place + @size > @size * @times { @place += 1 }
}

// Where a place on the screen starts its bob, in 729ths of a millimeter. It's found by going back
// through the cells that it was split from.
fn Axis.start(self, place: Int, pitch: Int) -> Int {
  var cell = @cell - @place + place, times = @times, offset = 0
  while times > 1 {
    offset += (cell % 3 - 1) * pitch * 729 / times
    (cell, times) = (cell / 3, times / 3)
  }

  ((cell - @size / 2) * pitch + pitch / 2) * 729 + offset
}

type Presses = Int where 1 <= it <= 12
type Look = zoom_in | zoom_out | go(Direction, Presses, is_leap: Bool) | swing | paint(u8)
type Columns = Int where 12 <= it <= 20
type Lines = Int where 12 <= it <= 16

test "however a visitor zooms and slides, each color is its own starting point's" (
  columns: Columns,
  lines: Lines,
  first_zooms: u8,
  looks: List<Look>,
) {
  set_time_limit(120s)
  var kiosk = Kiosk.new(columns, lines)
  (tabletop, grid) = (kiosk.tabletop(), kiosk.grid())
  (column, row) = kiosk.cursor()
  var across = Axis { size: grid.columns, cell: column, place: column }
  var down = Axis { size: grid.rows, cell: row, place: row }
  for look in List.filled(first_zooms % 7, Look.zoom_in) + looks.first_items(25) {
    match look {
      :zoom_in => {
        _ = kiosk.press("i")
        across.zoom_in()
        down.zoom_in()
      }
      :zoom_out => {
        _ = kiosk.press("o")
        across.zoom_out()
        down.zoom_out()
      }
      :go(direction, presses, is_leap) => {
        key = (if is_leap { "HLKJ" } else { "hlkj" })[Int(direction)..Int(direction) + 1]
        _ = kiosk.press(key.repeat(presses))
        for _ in 0..presses * (if is_leap { 5 } else { 1 }) {
          across.step(direction.columns)
          down.step(direction.rows)
        }
      }
      :swing => {
        _ = kiosk.press(" ")
        kiosk.finish_swing()
        start = FineSpot {
          x: across.start(across.place, grid.pitch),
          y: down.start(down.place, grid.pitch),
        }

        expect kiosk.exhibit.app.swing?.ending() == swing_from(start, tabletop)
        _ = kiosk.press("\x1b")
      }
      :paint(cells) => for _ in 0..cells { kiosk.exhibit.app.paint_next() }
    }

    expect kiosk.cursor() == (across.place, down.place) and kiosk.magnification() == across.times
    expect kiosk.tabletop() == tabletop
    for cell, color in kiosk.colors() {
      hue = winner_shown_by(color) else continue
      start = FineSpot {
        x: across.start(cell.column, grid.pitch),
        y: down.start(cell.row, grid.pitch),
      }

      expect swing_from(start, tabletop).outcome == :captured(hue)
    }
  }
}
