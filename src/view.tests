import extra/tui { Color, Frame }
import ./app { Direction }
import ./visits/kiosk {
  Kiosk, Side, cells_apart, first_tabletop, is_color_of, keys_that_stay_at_1x, letter_of,
  magnet_letters, undo_refusal, winner_shown_by,
}

test "the map fills the room between the title and the caption" {
  (columns, lines) = each((80, 24), (81, 25), (200, 55))
  var kiosk = Kiosk.new(columns, lines)
  grid = kiosk.grid()
  expect grid.columns == columns and grid.rows == 2 * (lines - 3)
  expect kiosk.text().lines()[lines - 2].contains("This cell isn't finished")
}

test "a screen of any shape can be drawn, and its map has every magnet" {
  var kiosk = Kiosk.new(each(0, 1, 2, 7, 300), each(0, 1, 3, 4, 5, 60))
  kiosk.wait_frames(2)
  expect kiosk.screen() succeeds
  kiosk.expect_every_magnet_in_view()
}

test "the title gives the magnification and a cell's width" {
  var kiosk = Kiosk.new()
  expect kiosk.title().starts_with("Magnet Pendulum   friction 5/10")
  for scale in [
    "3x   cell 38 mm",
    "9x   cell 13 mm",
    "27x   cell 4.3 mm",
    "81x   cell 1.4 mm",
    "243x   cell 0.47 mm",
    "729x   cell 0.16 mm",
  ] {
    expect kiosk.press("i").starts_with("{scale}   friction 5/10")
  }
}

test "however narrow the screen, the title gives the magnification" {
  columns = each(8, 12, 20, 30, 40, 50, 59, 60, 79, 80, 99, 100)
  var kiosk = Kiosk.new(columns, 60)
  _ = kiosk.press("+++++iiiiii")
  expect kiosk.title().contains("729x") and kiosk.title().contains(" mm") == (columns >= 60)
}

test "a screen with no room for the map still has the title" {
  var kiosk = Kiosk.new(80, each(1, 2, 3))
  expect kiosk.title().contains("friction 5/10   i magnify  o back")
}

test "from 80 columns up the screen always tells of i and o, and the map is no smaller" {
  (columns, lines) = each((80, 4), (80, 24), (80, 135), (99, 24), (100, 135), (200, 55))
  var kiosk = Kiosk.new(columns, lines)
  for keys in ["+++++", "o", "\tc", "ci", "iiiii", "x", " "] {
    _ = kiosk.press(keys)
    kiosk.wait_frames(1)
    expect kiosk.title().contains("i magnify  o back") and not kiosk.title().contains("…")
    expect kiosk.grid().rows == 2 * (lines - 3)
  }
}

test "a magnified screen of any shape can be drawn" {
  var kiosk = Kiosk.new(each(0, 1, 2, 7, 300), each(0, 1, 3, 4, 5, 60))
  for key in "nnnnniLiJiiHiKi o".chars {
    _ = kiosk.press("{key}")
    kiosk.wait_frames(1)
  }

  expect kiosk.magnification() == 243
}

test "a resize takes away a refusal that was about the magnified view" {
  var kiosk = Kiosk.new()
  expect kiosk.press(each("ix", "iiiiiii")).contains("Press o")
  expect not kiosk.resize(100, 30).contains("Press o")
}

const list_of_keys = "←↑↓→ move  space swing  a add  c carry  x remove  +- friction  n new  q quit"

test "from 80 columns up the screen at 1x tells of u and every other key, and the map is no smaller" {
  (columns, lines) = each((80, 4), (80, 24), (81, 25), (80, 135), (100, 30))
  var kiosk = Kiosk.new(columns, lines)
  _ = kiosk.press("+++++")
  kiosk.wait_frames(10)
  painting = kiosk.text()
  _ = kiosk.finish_map()
  for (screen, progress) in [(painting, "%"), (kiosk.text(), "map finished")] {
    title = screen.lines()[0].trim_end()
    expect title.starts_with("Magnet Pendulum   friction 10/10   i magnify  o back  u undo")
    expect title.ends_with(progress) and not title.contains("…")
    expect screen.lines()[lines - 1].trim_end() == list_of_keys
  }

  expect kiosk.grid().rows == 2 * (lines - 3)
}

test "at 40 columns a caption has two lines, and a new one leaves the map finished" {
  var kiosk = Kiosk.new(40, 24)
  _ = kiosk.finish_map()
  expect kiosk.footer().caption == ["From here the bob settles on the red", "magnet."]
  expect kiosk.map_size() == (40, 38) and kiosk.cursor() == (35, 8)
  expect kiosk.press("\tc").contains("map finished")
  expect kiosk.footer().caption
    == ["Carrying the red magnet. Move it, and", "press c to put it down."]
  expect kiosk.press("i").contains("map finished")
  expect kiosk.footer().caption
    == ["You can't magnify while carrying a", "magnet. Press c to put it down."]
}

test "from 72 columns up a caption has one line" {
  expect Kiosk.new(71, 24).map_size() == (71, 38)
  var kiosk = Kiosk.new(72, 24)
  _ = kiosk.press("ia")
  expect kiosk.map_size() == (72, 40)
  expect kiosk.footer().caption
    == ["Magnets are arranged on the whole map. Press o until you're back there."]
}

test "the caption and the map follow a resize at once" {
  var kiosk = Kiosk.new()
  for (columns, rows) in [(71, 38), (72, 40), (40, 38), (80, 42), (39, 38)] {
    var fresh = Kiosk.new(columns, 24)
    expect kiosk.resize(columns, 24) == fresh.text() and kiosk.map_size() == (columns, rows)
  }
}

// The screen has to show all of the caption, with no word broken, in lines that are always there.
fn Kiosk.expect_whole_caption(edit self) {
  lines = @footer().caption
  caption = if @exhibit.refusal is some(refusal) {
    captions.for_refusal(refusal)
  } else {
    captions.status(@exhibit.app)
  }

  columns = @map_size().0
  expect lines.join(" ").trim_end() == caption
  expect lines.size == if columns < 72 { 2 } else { 1 }
  if caption.char_count() <= columns { expect lines[0] == caption }
}

type TallEnough = Int where 6 <= it <= 12

test "from 40 columns up every refusal is shown whole, and leaves the map alone" (
  refusal: Refusal,
  lines: TallEnough,
) {
  var kiosk = Kiosk.new(each(40, 41, 55, 71, 72, 76), lines)
  _ = kiosk.press("i")
  kiosk.exhibit.app.paint_next()
  before = kiosk.exhibit.app
  kiosk.exhibit.refusal = refusal
  kiosk.expect_whole_caption()
  expect kiosk.exhibit.app == before
}

// Six lines are the fewest that have room for the map at all of these widths.
test "from 40 columns up every status caption is shown whole, and leaves the map alone" {
  set_time_limit(120s)
  var kiosk = Kiosk.new(each(40..=76), 6)
  size = kiosk.map_size()

  // A bob is released on each of six magnets, then with none, and then with no friction either.
  for keys in ["nnnnn\t", "\t", "\t", "\t", "\t", "\t", "\tx".repeat(6), "-------LL"] {
    _ = kiosk.press(keys)
    kiosk.expect_whole_caption()
    while kiosk.exhibit.app.basins.ending(kiosk.exhibit.app.cursor()) is none {
      kiosk.exhibit.app.paint_next()
    }

    before = kiosk.exhibit.app.basins
    for key in ["", "c", "i", "c", " "] {
      if key == "i" and kiosk.exhibit.app.carried is none { continue }
      _ = kiosk.press(key)
      kiosk.expect_whole_caption()
    }

    kiosk.finish_swing()
    kiosk.expect_whole_caption()
    expect kiosk.exhibit.app.basins == before and kiosk.map_size() == size
  }
}

test "the list of keys breaks before a key" {
  (columns, rest) = each(
    (41, "x remove  +- friction  n new  q quit"),
    (60, "+- friction  n new  q quit"),
    (64, "n new  q quit"),
    (72, "q quit"),
    (76, ""),
  )

  var kiosk = Kiosk.new(columns, 24)
  expect kiosk.footer().key_list[1..].join("\n") == rest
}

test "from 40 columns up each key is beside its word, in order and in as few lines as will do" {
  columns = each(40..=100)
  var kiosk = Kiosk.new(columns, 8)
  lines = kiosk.footer().key_list

  // One space follows a key and two follow its word, so this fails for a break after a key.
  expect lines.join("  ") == list_of_keys
  expect lines.size == if columns < list_of_keys.char_count() { 2 } else { 1 }
}

test "under 40 columns the list of keys breaks at any word, which saves lines" {
  columns = each(12..40)
  var kiosk = Kiosk.new(columns, 24)
  expect kiosk.footer().key_list.size == tui.wrap([tui.Run { text: list_of_keys }], columns).size
}
