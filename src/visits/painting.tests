// How the map is painted, and when its colors are cleared.
import clock { FakeClock }
import ../inks { Ink }
import ../pendulum { swing_from }
import ./kiosk { Kiosk, Side, cells_apart, is_color_of, keys_that_stay_at_1x, winner_shown_by }

test "the whole screen is sketched in long before it's finished" {
  var kiosk = Kiosk.new()
  kiosk.wait_frames(2)
  expect kiosk.text().contains("painting 2%")
  expect kiosk.colors().count((_, color) => color == Ink.blank.color(:rich)) == 0
}

// Tests take no time on their usual clock. This one moves on at each reading, as if every cell took
// that long, so the cells that a frame finishes say how long it would keep a key waiting.
test "a frame paints for at most 30 ms, and the cell in hand" with Clock = FakeClock.new() {
  var kiosk = Kiosk.new(200, 55)
  cell_ms = each(1, 7, 1000)
  Clock.step = cell_ms
  for _ in 0..3 {
    before = kiosk.exhibit.app.basins.finished_count
    kiosk.wait_frames(1)
    painted = kiosk.exhibit.app.basins.finished_count - before
    expect painted >= 1 and (painted - 1) * cell_ms <= 30
  }
}

test "a key is answered without any painting first" {
  var kiosk = Kiosk.new()
  _ = kiosk.press(each("l", " ", "+", "n", "a", "\tx", "\tch"))
  expect kiosk.exhibit.app.basins.finished_count == 0
}

test "painting goes on during a swing, a carry or a refusal" {
  var kiosk = Kiosk.new(40, 14)
  _ = kiosk.press(each(" ", "\tc", "x"))
  for frame in 1..=3 {
    kiosk.wait_frames(1)
    expect kiosk.exhibit.app.basins.finished_count >= frame
  }

  kiosk.wait_for_calm()
  expect kiosk.text().contains("map finished")
}

test "a finished map shows each cell's own outcome, and then the program rests" {
  var kiosk = Kiosk.new(40, 14)
  kiosk.wait_for_calm()
  expect kiosk.text().contains("map finished")
  for cell, color in kiosk.colors() {
    ending = kiosk.exhibit.app.basins.ending(cell) else panic("the map is finished")
    expect is_color_of(color, ending.outcome)
      or cells_apart(cell, kiosk.exhibit.app.cursor_cell()) == 1
  }
}

test "the title says that the map is finished only once it is" {
  var kiosk = Kiosk.new(40, 14)
  while not kiosk.exhibit.app.basins.is_finished() {
    expect kiosk.text().contains("painting")
    kiosk.exhibit.app.paint_next()
  }

  expect kiosk.text().contains("map finished")
}

test "a change clears the colors at once" {
  var kiosk = Kiosk.new()
  kiosk.wait_frames(5)
  expect kiosk.has_map_colors()
  expect kiosk.press(each("+", "-", "n", "a", "\tx", "\tch")).contains("painting 0%")
  expect not kiosk.has_map_colors()
}

test "a resize clears the colors at once" {
  var kiosk = Kiosk.new()
  kiosk.wait_frames(5)
  kiosk.session.resize((60, 30))  // This draws nothing, so the colors are the very next frame's.
  expect not kiosk.has_map_colors() and kiosk.grid().columns == 60
}

test "a resize that leaves the map's size the same changes nothing" {
  (columns, from, to) = each((80, 3, 4), (80, 4, 3), (80, 0, 4), (40, 5, 6), (40, 6, 4), (40, 1, 6))
  var kiosk = Kiosk.new(columns, from)
  _ = kiosk.press(each(" ", "iix", "ii "))
  kiosk.wait_frames(2)
  before = kiosk.exhibit
  _ = kiosk.resize(columns, to)
  expect kiosk.exhibit == before
}

test "keys that change nothing keep the map" {
  var kiosk = Kiosk.new()
  kiosk.wait_frames(5)
  before = kiosk.exhibit.app.basins
  _ = kiosk.press(each("hjkl", "x", "c", "\tcc", "\ta", "z"))
  expect kiosk.exhibit.app.basins == before
}

type KeyNumber = Int where 0 <= it < keys_that_stay_at_1x.size
type Step = press(KeyNumber) | wait | resize(Side, Side)

test "whatever a visitor does, the magnets are in view and no color is stale" (steps: List<Step>) {
  set_time_limit(120s)
  var kiosk = Kiosk.new(30, 12)
  for step in steps {
    before = kiosk.exhibit.app.basins
    match step {
      :press(key) => _ = kiosk.press(keys_that_stay_at_1x[key..key + 1])
      :wait => kiosk.wait_frames(1)
      :resize(columns, lines) => _ = kiosk.resize(columns, lines)
    }

    basins = kiosk.exhibit.app.basins
    kiosk.expect_every_magnet_in_view()

    // Whatever has moved, nothing that was on the screen before is left.
    if basins.tabletop != before.tabletop or basins.grid() != before.grid() {
      expect not kiosk.has_map_colors() and not kiosk.shows_bob()
    }
  }

  basins = kiosk.exhibit.app.basins
  for cell, color in kiosk.colors() {
    if winner_shown_by(color) is some(hue) {
      expect swing_from(basins.grid().center_of(cell).fine(), basins.tabletop).outcome
        == :captured(hue)
    }
  }
}
