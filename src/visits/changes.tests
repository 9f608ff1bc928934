// What counts as one change, and how many are kept. undo.tests has what `u` brings back.
import ../app { App }
import ../arrangements { Arrangement }
import ../grid { Cell }
import ../tabletop { Hue }
import ./kiosk { Kiosk, first_tabletop, keys_that_stay_at_1x, undo_refusal }

test "each step of friction, added or removed magnet, carry and run of n is one change" {
  (keys, changes) = each(
    ("hJ xcoiaxcLLLLLo\ta", 0),
    ("\tcc", 0),
    ("KKacKc", 1),       // The edge keeps the magnet from taking a step.
    ("aLachc", 2),       // So does another magnet.
    ("\tclhc", 1),       // It ends in the cell where it began.
    ("aclhc", 2),        // This one ends at the very spot.
    ("aLllacH", 3),      // A leap is stopped partway.
    ("\tcLiaoz L", 1),   // Refused keys and a swing don't split a carry.
    ("+++++\tcL+L", 6),  // Nor does friction at its limit.
    ("\tc+Lc", 2),
    ("\tcL+c", 2),
    ("\tcLccL", 2),
    ("\tcL\tcH", 2),
    ("\tcLx", 2),
    ("\tcLn", 2),
    ("\tcLu\tcL", 1),
    ("nlio n", 1),      // Moving, zooming and a swing don't split the presses of n.
    ("nxoian", 1),      // Nor do refused keys.
    ("n\tccn\tcn", 1),  // Nor does a carry with no step.
    ("nan", 3),
    ("n\txn", 3),
    ("n\tcLn", 3),
    ("nn\tcLun", 2),
    ("+-".repeat(10) + "\tcc", 20),
  )

  var kiosk = Kiosk.new()
  _ = kiosk.press(keys)
  expect kiosk.undo_all() == changes
  expect kiosk.tabletop() == first_tabletop()
}

test "a change of friction by nothing is no change" {
  var app = App.new()
  app.change_friction(0)
  expect app.undo() fails :nothing_to_undo
}

test "u reaches the last twenty changes" {
  var kiosk = Kiosk.new()
  _ = kiosk.press("a" + "+-".repeat(10))
  for _ in 0..20 { expect not kiosk.press("u").contains(undo_refusal) }
  expect kiosk.press("u").contains(undo_refusal) and kiosk.title().contains("friction 5/10")
  expect kiosk.counts("RBYG") == [1105, 1001, 1002, 252]
}

test "whichever key is held down, u can bring back the table from before it" {
  set_time_limit(120s)
  var kiosk = Kiosk.new()
  _ = kiosk.press(each("a", "ac", "acLcc", "aLaLa", "a-----", "aii", "na"))
  before = kiosk.tabletop()
  key = each((keys_that_stay_at_1x.replace("u", "") + "io").char_list())
  _ = kiosk.press("{key}".repeat(45))
  while kiosk.tabletop() != before { expect not kiosk.press("u").contains(undo_refusal) }
  expect kiosk.tabletop() == before
}

// ## A carry

test "one u takes back a whole carry, whether or not the magnet was put down" {
  var kiosk = Kiosk.new()
  _ = kiosk.press("\tcLLj" + each("c", ""))
  expect kiosk.magnet_cell(:red) == Cell { column: 50, row: 13 }
  expect kiosk.counts("RBY") == [870, 1172, 1318]
  _ = kiosk.press("u")
  kiosk.expect_first_map()
  expect kiosk.cursor() == (50, 13) and kiosk.promises(:blue)
  expect kiosk.press("l").contains("map finished") and kiosk.cursor() == (51, 13)
  kiosk.expect_first_map()
}

test "a step of friction splits a carry in two" {
  var kiosk = Kiosk.new()
  expect kiosk.press("\tcL+L").contains("friction 6/10")
  expect kiosk.magnet_cell(:red) == Cell { column: 50, row: 12 }
  expect kiosk.press("u").contains("friction 6/10") and kiosk.counts("RBY") == [1192, 984, 1184]
  expect kiosk.magnet_cell(:red) == Cell { column: 45, row: 12 }
  expect kiosk.press("u").contains("friction 5/10") and kiosk.counts("RBY") == [1135, 923, 1302]
  _ = kiosk.press("u")
  kiosk.expect_first_map()
}

// A cell is so large here that its middle is over half a meter from the magnet in hand.
test "adding a magnet ends a carry, and a refused one doesn't" {
  var kiosk = Kiosk.new()
  expect kiosk.press("\tcLa").contains("too close") and kiosk.exhibit.app.carried == Hue.red
  _ = kiosk.resize(80, 4)
  _ = kiosk.press("a")
  expect kiosk.magnet_cell(:green) is not none and kiosk.exhibit.app.carried is none
  expect kiosk.undo_all() == 2
}

test "before a carried magnet's first step, u takes back the change before, or leaves it in hand" {
  var kiosk = Kiosk.new()
  expect kiosk.press("+\tcu").contains("friction 5/10") and kiosk.exhibit.app.carried is none
  expect kiosk.press("cu").contains(undo_refusal) and kiosk.exhibit.app.carried == Hue.red
}

test "a resize is no change, and doesn't split a carry" {
  var kiosk = Kiosk.new()
  _ = kiosk.press("\tcL")
  _ = kiosk.resize(100, 30)
  _ = kiosk.press("L")
  expect kiosk.undo_all() == 1
  _ = kiosk.resize(80, 24)
  kiosk.expect_first_map()
}

// ## A run of `n`s

test "one u brings back the table from before a held n" {
  var kiosk = Kiosk.new()
  _ = kiosk.press("a" + "n".repeat(21))
  expect kiosk.press("u").contains("friction 5/10")
  expect kiosk.magnet_cell(:green) == Cell { column: 57, row: 9 }
  expect kiosk.counts("RBYG") == [1105, 1001, 1002, 252]
  expect kiosk.press("n").contains("friction 4/10")
    and kiosk.tabletop() == Arrangement.pair.tabletop()
  _ = kiosk.press("uu")
  kiosk.expect_first_map()
  expect kiosk.press("u").contains(undo_refusal)
}

test "six presses of n come back to the first map, and are still a change" {
  var kiosk = Kiosk.new()
  _ = kiosk.press("nnnnnn")
  kiosk.expect_first_map()
  screen = kiosk.press("u")
  expect not screen.contains(undo_refusal) and screen.contains("painting 0%")
  expect not kiosk.has_map_colors() and kiosk.press("u").contains(undo_refusal)
}

test "another change splits the presses of n" {
  var kiosk = Kiosk.new()
  expect kiosk.press("nn+nnu").contains("friction 7/10")
  expect kiosk.tabletop() == Arrangement.square.tabletop().with_friction(7)
  expect kiosk.press("u").contains("friction 6/10")
    and kiosk.tabletop() == Arrangement.square.tabletop()
  _ = kiosk.press("u")
  kiosk.expect_first_map()
  expect kiosk.press("u").contains(undo_refusal)
}

test "moving and zooming don't split the presses of n" {
  var kiosk = Kiosk.new()
  _ = kiosk.press("nliinu")
  kiosk.expect_first_map()
  expect kiosk.cursor() == (58, 9) and kiosk.press("u").contains(undo_refusal)
}

test "u splits the presses of n" {
  var kiosk = Kiosk.new()
  expect kiosk.press("n+unu").contains("friction 4/10")
    and kiosk.tabletop() == Arrangement.pair.tabletop()
  _ = kiosk.press("u")
  kiosk.expect_first_map()
}

test "a resize doesn't split the presses of n, and nor does a long wait" {
  var kiosk = Kiosk.new()
  _ = kiosk.press("n")
  _ = kiosk.resize(40, 14)
  kiosk.wait_for_calm()
  kiosk.session.advance(1h)
  _ = kiosk.press("n")
  expect kiosk.undo_all() == 1 and kiosk.tabletop() == first_tabletop()
}
