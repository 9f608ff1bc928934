// The map's size, the title and the list of keys, on screens of many shapes.
import extra/tui
import ./kiosk { Kiosk }

const list_of_keys = "←↑↓→ move  space swing  a add  c carry  x remove  +- friction  n new  q quit"

test "the map fills the room between the title and the caption" {
  (columns, lines) = each((80, 24), (81, 25), (200, 55))
  var kiosk = Kiosk.new(columns, lines)
  grid = kiosk.grid()
  expect grid.columns == columns and grid.rows == 2 * (lines - 3)
  expect kiosk.text().lines()[lines - 2].contains("This cell isn't finished")
}

test "a screen of any shape can be drawn, and its map has every magnet" {
  var kiosk = Kiosk.new(each(0, 1, 2, 7, 300), each(0, 1, 3, 4, 5, 60))
  kiosk.wait_frames(2)
  expect kiosk.screen() succeeds
  kiosk.expect_every_magnet_in_view()
}

test "a magnified screen of any shape can be drawn" {
  var kiosk = Kiosk.new(each(0, 1, 2, 7, 300), each(0, 1, 3, 4, 5, 60))
  for key in "nnnnniLiJiiHiKi o".chars {
    _ = kiosk.press("{key}")
    kiosk.wait_frames(1)
  }

  expect kiosk.magnification() == 243
}

// ## The title

test "the title gives the magnification and a cell's width" {
  var kiosk = Kiosk.new()
  expect kiosk.title().starts_with("Magnet Pendulum   friction 5/10")
  for scale in [
    "3x   cell 38 mm",
    "9x   cell 13 mm",
    "27x   cell 4.3 mm",
    "81x   cell 1.4 mm",
    "243x   cell 0.47 mm",
    "729x   cell 0.16 mm",
  ] {
    expect kiosk.press("i").starts_with("{scale}   friction 5/10")
  }
}

test "the title has the exhibit's name from 50 columns up, or from 100 while magnified" {
  (columns, keys, start) = each(
    (49, "", "friction 5/10"),
    (50, "", "Magnet Pendulum   friction 5/10"),
    (99, "i", "3x   cell 38 mm"),
    (100, "i", "Magnet Pendulum   3x   cell 38 mm"),
  )

  var kiosk = Kiosk.new(columns, 24)
  _ = kiosk.press(keys)
  _ = kiosk.finish_map()
  expect kiosk.title().starts_with(start)
}

test "however narrow the screen, the title gives the magnification" {
  columns = each(8, 12, 20, 30, 40, 50, 59, 60, 79, 80, 99, 100)
  var kiosk = Kiosk.new(columns, 60)
  _ = kiosk.press("+++++iiiiii")
  expect kiosk.title().contains("729x") and kiosk.title().contains(" mm") == (columns >= 60)
}

test "a screen with no room for the map still has the title" {
  var kiosk = Kiosk.new(80, each(1, 2, 3))
  expect kiosk.title().contains("friction 5/10   i magnify  o back")
}

test "from 80 columns up the screen always tells of i and o, and the map is no smaller" {
  (columns, lines) = each((80, 4), (80, 24), (80, 135), (99, 24), (100, 135), (200, 55))
  var kiosk = Kiosk.new(columns, lines)
  for keys in ["+++++", "o", "\tc", "ci", "iiiii", "x", " "] {
    _ = kiosk.press(keys)
    kiosk.wait_frames(1)
    expect kiosk.title().contains("i magnify  o back") and not kiosk.title().contains("…")
    expect kiosk.grid().rows == 2 * (lines - 3)
  }
}

test "from 80 columns up the screen at 1x tells of u and every other key, and the map is no smaller" {
  (columns, lines) = each((80, 4), (80, 24), (81, 25), (80, 135), (100, 30))
  var kiosk = Kiosk.new(columns, lines)
  _ = kiosk.press("+++++")
  kiosk.wait_frames(10)
  painting = kiosk.text()
  _ = kiosk.finish_map()
  for (screen, progress) in [(painting, "%"), (kiosk.text(), "map finished")] {
    title = screen.lines()[0].trim_end()
    expect title.starts_with("Magnet Pendulum   friction 10/10   i magnify  o back  u undo")
    expect title.ends_with(progress) and not title.contains("…")
    expect screen.lines()[lines - 1].trim_end() == list_of_keys
  }

  expect kiosk.grid().rows == 2 * (lines - 3)
}

// ## The list of keys

test "the list of keys breaks before a key" {
  (columns, rest) = each(
    (41, "x remove  +- friction  n new  q quit"),
    (60, "+- friction  n new  q quit"),
    (64, "n new  q quit"),
    (72, "q quit"),
    (76, ""),
  )

  var kiosk = Kiosk.new(columns, 24)
  expect kiosk.footer().key_list[1..].join("\n") == rest
}

test "from 40 columns up each key is beside its word, in order and in as few lines as will do" {
  columns = each(40..=100)
  var kiosk = Kiosk.new(columns, 8)
  lines = kiosk.footer().key_list

  // One space follows a key and two follow its word, so this fails for a break after a key.
  expect lines.join("  ") == list_of_keys
  expect lines.size == if columns < list_of_keys.char_count() { 2 } else { 1 }
}

test "under 40 columns the list of keys breaks at any word, which saves lines" {
  columns = each(12..40)
  var kiosk = Kiosk.new(columns, 24)
  expect kiosk.footer().key_list.size == tui.wrap([tui.Run { text: list_of_keys }], columns).size
}
