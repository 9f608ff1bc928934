import extra/tui { Color, Frame }
import ./app { Direction }
import ./arrangements { Arrangement }
import ./grid { Cell }
import ./tabletop { Hue, Point, Tabletop }
import ./visits/kiosk {
  Kiosk, Side, cells_apart, first_tabletop, is_color_of, keys_that_stay_at_1x, letter_of,
  magnet_letters, undo_refusal, winner_shown_by,
}

test "the map fills the room between the title and the caption" {
  (columns, lines) = each((80, 24), (81, 25), (200, 55))
  var kiosk = Kiosk.new(columns, lines)
  grid = kiosk.grid()
  expect grid.columns == columns and grid.rows == 2 * (lines - 3)
  expect kiosk.text().lines()[lines - 2].contains("This cell isn't finished")
}

test "a screen of any shape can be drawn, and its map has every magnet" {
  var kiosk = Kiosk.new(each(0, 1, 2, 7, 300), each(0, 1, 3, 4, 5, 60))
  kiosk.wait_frames(2)
  expect kiosk.screen() succeeds
  kiosk.expect_every_magnet_in_view()
}

test "the title gives the magnification and a cell's width" {
  var kiosk = Kiosk.new()
  expect kiosk.title().starts_with("Magnet Pendulum   friction 5/10")
  for scale in [
    "3x   cell 38 mm",
    "9x   cell 13 mm",
    "27x   cell 4.3 mm",
    "81x   cell 1.4 mm",
    "243x   cell 0.47 mm",
    "729x   cell 0.16 mm",
  ] {
    expect kiosk.press("i").starts_with("{scale}   friction 5/10")
  }
}

test "however narrow the screen, the title gives the magnification" {
  columns = each(8, 12, 20, 30, 40, 50, 59, 60, 79, 80, 99, 100)
  var kiosk = Kiosk.new(columns, 60)
  _ = kiosk.press("+++++iiiiii")
  expect kiosk.title().contains("729x") and kiosk.title().contains(" mm") == (columns >= 60)
}

test "a screen with no room for the map still has the title" {
  var kiosk = Kiosk.new(80, each(1, 2, 3))
  expect kiosk.title().contains("friction 5/10   i magnify  o back")
}

test "from 80 columns up the screen always tells of i and o, and the map is no smaller" {
  (columns, lines) = each((80, 4), (80, 24), (80, 135), (99, 24), (100, 135), (200, 55))
  var kiosk = Kiosk.new(columns, lines)
  for keys in ["+++++", "o", "\tc", "ci", "iiiii", "x", " "] {
    _ = kiosk.press(keys)
    kiosk.wait_frames(1)
    expect kiosk.title().contains("i magnify  o back") and not kiosk.title().contains("…")
    expect kiosk.grid().rows == 2 * (lines - 3)
  }
}

test "a magnified screen of any shape can be drawn" {
  var kiosk = Kiosk.new(each(0, 1, 2, 7, 300), each(0, 1, 3, 4, 5, 60))
  for key in "nnnnniLiJiiHiKi o".chars {
    _ = kiosk.press("{key}")
    kiosk.wait_frames(1)
  }

  expect kiosk.magnification() == 243
}

test "a resize takes away a refusal that was about the magnified view" {
  var kiosk = Kiosk.new()
  expect kiosk.press(each("ix", "iiiiiii")).contains("Press o")
  expect not kiosk.resize(100, 30).contains("Press o")
}

test "with nothing to take back, u is refused and the view stays" {
  var kiosk = Kiosk.new()
  _ = kiosk.finish_map()
  screen = kiosk.press(" u")
  expect screen.contains(undo_refusal) and screen.contains("map finished") and screen.contains("●")
  expect kiosk.press("iiu").contains(undo_refusal) and kiosk.magnification() == 9
}

test "u takes back an added magnet, and only once" {
  var kiosk = Kiosk.new()
  _ = kiosk.press("a")
  expect kiosk.counts("G") == [252]
  expect kiosk.press("u").contains("painting 0%") and not kiosk.has_map_colors()
  kiosk.expect_first_map()
  expect kiosk.cursor() == (57, 9)
  expect kiosk.watch_from(57, 9).contains("The bob settled on the red magnet.")
  expect kiosk.press("u").contains(undo_refusal)
}

test "U brings back a removed magnet, and its map cell for cell" {
  var kiosk = Kiosk.new()
  first = kiosk.finish_map()
  _ = kiosk.press("\tx")
  expect kiosk.counts("RBY") == [0, 1680, 1680]
  _ = kiosk.press("U")
  expect kiosk.finish_map() == first
}

test "u takes back n and its friction, and n then offers the same arrangement" {
  var kiosk = Kiosk.new()
  _ = kiosk.press("a--n")
  second = kiosk.tabletop()
  expect second.magnets.count(magnet => magnet is not none) == 2
  expect kiosk.press("u").contains("friction 3/10")
  expect kiosk.counts("RBYG") == [1108, 970, 1044, 238]
  expect kiosk.press("n").contains("friction 4/10") and kiosk.tabletop() == second
}

test "one u brings back the table from before a held n" {
  var kiosk = Kiosk.new()
  _ = kiosk.press("a" + "n".repeat(21))
  expect kiosk.press("u").contains("friction 5/10")
  expect kiosk.magnet_cell(:green) == Cell { column: 57, row: 9 }
  expect kiosk.counts("RBYG") == [1105, 1001, 1002, 252]
  expect kiosk.press("n").contains("friction 4/10")
    and kiosk.tabletop() == Arrangement.pair.tabletop()
  _ = kiosk.press("uu")
  kiosk.expect_first_map()
  expect kiosk.press("u").contains(undo_refusal)
}

test "another change splits the presses of n" {
  var kiosk = Kiosk.new()
  expect kiosk.press("nn+nnu").contains("friction 7/10")
  expect kiosk.tabletop() == Arrangement.square.tabletop().with_friction(7)
  expect kiosk.press("u").contains("friction 6/10")
    and kiosk.tabletop() == Arrangement.square.tabletop()
  _ = kiosk.press("u")
  kiosk.expect_first_map()
  expect kiosk.press("u").contains(undo_refusal)
}

test "moving and zooming don't split the presses of n" {
  var kiosk = Kiosk.new()
  _ = kiosk.press("nliinu")
  kiosk.expect_first_map()
  expect kiosk.cursor() == (58, 9) and kiosk.press("u").contains(undo_refusal)
}

test "u splits the presses of n" {
  var kiosk = Kiosk.new()
  expect kiosk.press("n+unu").contains("friction 4/10")
    and kiosk.tabletop() == Arrangement.pair.tabletop()
  _ = kiosk.press("u")
  kiosk.expect_first_map()
}

test "u passes over what isn't a change, goes back to 1x and clears the path" {
  var kiosk = Kiosk.new()
  expect kiosk.press("++++++\tcciii ").contains("●")
  expect kiosk.press("u").contains("friction 9/10")
  expect kiosk.magnification() == 1 and not kiosk.shows_bob() and kiosk.cursor() == (40, 12)
  expect kiosk.counts("RBY") == [859, 1251, 1250]
}

test "u reaches the last twenty changes" {
  var kiosk = Kiosk.new()
  _ = kiosk.press("a" + "+-".repeat(10))
  for _ in 0..20 { expect not kiosk.press("u").contains(undo_refusal) }
  expect kiosk.press("u").contains(undo_refusal) and kiosk.title().contains("friction 5/10")
  expect kiosk.counts("RBYG") == [1105, 1001, 1002, 252]
}

test "one u takes back a whole carry, whether or not the magnet was put down" {
  var kiosk = Kiosk.new()
  _ = kiosk.press("\tcLLj" + each("c", ""))
  expect kiosk.magnet_cell(:red) == Cell { column: 50, row: 13 }
  expect kiosk.counts("RBY") == [870, 1172, 1318]
  _ = kiosk.press("u")
  kiosk.expect_first_map()
  expect kiosk.cursor() == (50, 13) and kiosk.promises(:blue)
  expect kiosk.press("l").contains("map finished") and kiosk.cursor() == (51, 13)
  kiosk.expect_first_map()
}

test "a step of friction splits a carry in two" {
  var kiosk = Kiosk.new()
  expect kiosk.press("\tcL+L").contains("friction 6/10")
  expect kiosk.magnet_cell(:red) == Cell { column: 50, row: 12 }
  expect kiosk.press("u").contains("friction 6/10") and kiosk.counts("RBY") == [1192, 984, 1184]
  expect kiosk.magnet_cell(:red) == Cell { column: 45, row: 12 }
  expect kiosk.press("u").contains("friction 5/10") and kiosk.counts("RBY") == [1135, 923, 1302]
  _ = kiosk.press("u")
  kiosk.expect_first_map()
}

test "each step of friction, added or removed magnet, carry and run of n is one change" {
  (keys, changes) = each(
    ("hJ xcoiaxcLLLLLo\ta", 0),
    ("\tcc", 0),
    ("KKacKc", 1),       // The edge keeps the magnet from taking a step.
    ("aLachc", 2),       // So does another magnet.
    ("\tclhc", 1),       // It ends in the cell where it began.
    ("aclhc", 2),        // This one ends at the very spot.
    ("aLllacH", 3),      // A leap is stopped partway.
    ("\tcLiaoz L", 1),   // Refused keys and a swing don't split a carry.
    ("+++++\tcL+L", 6),  // Nor does friction at its limit.
    ("\tc+Lc", 2),
    ("\tcL+c", 2),
    ("\tcLccL", 2),
    ("\tcL\tcH", 2),
    ("\tcLx", 2),
    ("\tcLn", 2),
    ("\tcLu\tcL", 1),
    ("nlio n", 1),      // Moving, zooming and a swing don't split the presses of n.
    ("nxoian", 1),      // Nor do refused keys.
    ("n\tccn\tcn", 1),  // Nor does a carry with no step.
    ("nan", 3),
    ("n\txn", 3),
    ("n\tcLn", 3),
    ("nn\tcLun", 2),
    ("+-".repeat(10) + "\tcc", 20),
  )

  var kiosk = Kiosk.new()
  _ = kiosk.press(keys)
  expect kiosk.undo_all() == changes
  expect kiosk.tabletop() == first_tabletop()
}

test "whichever key is held down, u can bring back the table from before it" {
  set_time_limit(120s)
  var kiosk = Kiosk.new()
  _ = kiosk.press(each("a", "ac", "acLcc", "aLaLa", "a-----", "aii", "na"))
  before = kiosk.tabletop()
  key = each((keys_that_stay_at_1x.replace("u", "") + "io").char_list())
  _ = kiosk.press("{key}".repeat(45))
  while kiosk.tabletop() != before { expect not kiosk.press("u").contains(undo_refusal) }
  expect kiosk.tabletop() == before
}

test "a change of friction by nothing is no change" {
  var app = App.new()
  app.change_friction(0)
  expect app.undo() fails :nothing_to_undo
}

test "before a carried magnet's first step, u takes back the change before, or leaves it in hand" {
  var kiosk = Kiosk.new()
  expect kiosk.press("+\tcu").contains("friction 5/10") and kiosk.exhibit.app.carried is none
  expect kiosk.press("cu").contains(undo_refusal) and kiosk.exhibit.app.carried == Hue.red
}

test "u brings back the very same map, on a screen that had zoomed out for a magnet" {
  var kiosk = Kiosk.new()
  _ = kiosk.press("LLLLa")
  _ = kiosk.resize(40, 40)
  _ = kiosk.press(each("", "x", "cHHc"))
  before = kiosk.exhibit.app.basins
  _ = kiosk.press(each("+u", "nu", "n+nuuu"))
  expect kiosk.exhibit.app.basins == before
}

// Fitting a grid afresh to this magnet would zoom out a little.
test "u keeps the scale with a magnet in the last of an odd number of columns" {
  var kiosk = Kiosk.new(81, 24)
  _ = kiosk.press("LLLLLa")
  before = kiosk.exhibit.app.basins
  _ = kiosk.press("xu")
  expect kiosk.exhibit.app.basins == before
}

test "u zooms out to bring back a magnet that a narrower screen has no room for" {
  var kiosk = Kiosk.new()
  _ = kiosk.press("LLLLa")
  before = kiosk.tabletop()
  _ = kiosk.press("x")
  _ = kiosk.resize(40, 40)
  expect kiosk.press("u").contains("(G") and kiosk.tabletop() == before
}

test "u doesn't zoom in and lose the cursor's spot" {
  var kiosk = Kiosk.new(40, 40)
  _ = kiosk.press("+")
  _ = kiosk.resize(80, 24)
  _ = kiosk.press("LLLLa")
  _ = kiosk.resize(40, 40)
  (grid, cursor) = (kiosk.grid(), kiosk.cursor())
  expect kiosk.undo_all() == 2
  expect kiosk.grid() == grid and kiosk.cursor() == cursor
}

test "u leaves a cursor that a resize pushed to the edge over the spot where it was shown" {
  (size, pushed, green, cursor) = each(
    ((80, 48), (79, 23), Cell { column: 79, row: 33 }, (61, 33)),
    ((40, 24), (39, 8), Cell { column: 39, row: 13 }, (30, 13)),
  )

  var kiosk = Kiosk.new()
  _ = kiosk.press("LLLLLax")
  _ = kiosk.resize(size.0, size.1)
  expect kiosk.cursor() == pushed
  _ = kiosk.press("u")
  expect kiosk.magnet_cell(:green) == green and kiosk.cursor() == cursor and kiosk.promises(:yellow)
}

test "u leaves a cursor that n pushed to the edge over the spot where it was shown" {
  var kiosk = Kiosk.new()
  _ = kiosk.press("LLLLLa")
  _ = kiosk.resize(80, 48)
  _ = kiosk.press("n")
  expect kiosk.cursor() == (79, 23)
  _ = kiosk.press("u")
  expect kiosk.magnet_cell(:green) == Cell { column: 79, row: 33 } and kiosk.cursor() == (61, 33)
}

// The middle of the cell that it was split from is in column 57 of the new map.
test "u leaves a magnified cursor over its spot, when it zooms out for a magnet" {
  var kiosk = Kiosk.new()
  _ = kiosk.press("LLLLLax")
  _ = kiosk.resize(80, 48)
  _ = kiosk.press("Hhil")
  spot = kiosk.exhibit.app.basins.viewport.start_of(kiosk.exhibit.app.cursor())
  _ = kiosk.press("u")
  expect kiosk.exhibit.app.cursor() == kiosk.exhibit.app.basins.viewport.cell_at(spot)
}

test "a resize is no change, and doesn't split a carry" {
  var kiosk = Kiosk.new()
  _ = kiosk.press("\tcL")
  _ = kiosk.resize(100, 30)
  _ = kiosk.press("L")
  expect kiosk.undo_all() == 1
  _ = kiosk.resize(80, 24)
  kiosk.expect_first_map()
}

test "a resize doesn't split the presses of n, and nor does a long wait" {
  var kiosk = Kiosk.new()
  _ = kiosk.press("n")
  _ = kiosk.resize(40, 14)
  kiosk.wait_for_calm()
  kiosk.session.advance(1h)
  _ = kiosk.press("n")
  expect kiosk.undo_all() == 1 and kiosk.tabletop() == first_tabletop()
}

const list_of_keys = "←↑↓→ move  space swing  a add  c carry  x remove  +- friction  n new  q quit"

test "from 80 columns up the screen at 1x tells of u and every other key, and the map is no smaller" {
  (columns, lines) = each((80, 4), (80, 24), (81, 25), (80, 135), (100, 30))
  var kiosk = Kiosk.new(columns, lines)
  _ = kiosk.press("+++++")
  kiosk.wait_frames(10)
  painting = kiosk.text()
  _ = kiosk.finish_map()
  for (screen, progress) in [(painting, "%"), (kiosk.text(), "map finished")] {
    title = screen.lines()[0].trim_end()
    expect title.starts_with("Magnet Pendulum   friction 10/10   i magnify  o back  u undo")
    expect title.ends_with(progress) and not title.contains("…")
    expect screen.lines()[lines - 1].trim_end() == list_of_keys
  }

  expect kiosk.grid().rows == 2 * (lines - 3)
}

// A plain model of the history. It learns of changes by watching the table, and forgets none.
type Diary {
  tables: List<(Tabletop, Int)> = [],  // before each change, with the count of `n`s in force
  reachable: Int = 0,
  arrangements_passed: Int = 0,
  is_mid_carry: Bool = false,
  follows_n: Bool = false,  // with no other change and no `u` since
}

fn Diary.watch(edit self, key: Char, before: App, after: App) {
  if key == 'n' or after.basins.tabletop != before.basins.tabletop {
    is_step = "hjkl".contains("{key.lower_ascii()}")
    if not (is_step and @is_mid_carry) and not (key == 'n' and @follows_n) {
      @tables.push((before.basins.tabletop, @arrangements_passed))
      @reachable = min(@reachable + 1, 20)
    }

    (@is_mid_carry, @follows_n) = (is_step, key == 'n')
  }

  if after.carried is none { @is_mid_carry = false }
  if key == 'n' {
    @arrangements_passed += 1
    expect after.basins.tabletop == Arrangement.all[@arrangements_passed % 6].tabletop()
  }
}

fn Diary.check_undo(edit self, edit kiosk: Kiosk) {
  before = kiosk.exhibit.app
  _ = kiosk.press("u")
  after = kiosk.exhibit.app
  @follows_n = false
  if @reachable == 0 {
    expect kiosk.exhibit.refusal == Refusal.nothing_to_undo
    expect after.basins == before.basins and after.carried == before.carried
    return
  }

  (tabletop, passed) = @tables.pop() else panic("a change is within reach")
  (@reachable, @arrangements_passed, @is_mid_carry) = (@reachable - 1, passed, false)
  expect kiosk.exhibit.refusal is none and after.basins.tabletop == tabletop
  expect kiosk.magnification() == 1 and after.carried is none
  expect not kiosk.has_map_colors() and not kiosk.shows_bob()
  kiosk.expect_every_magnet_in_view()

  spot = before.basins.viewport.start_of(before.cursor())
  if before.is_magnified() or after.basins.grid() == before.basins.grid() {
    expect after.cursor() == after.basins.viewport.cell_at(spot)
  } else {
    // The cursor's spot may have been anywhere in its old cell, so the two cells have to overlap.
    middle = after.basins.viewport.start_of(after.cursor())
    widths = before.basins.viewport.cell_width() + after.basins.viewport.cell_width()
    expect 2 * max((middle.x - spot.x).abs(), (middle.y - spot.y).abs()) < widths
  }
}

// Some are several keys, so that a short visit often carries a magnet or fills the history.
const phrases = [
  "h", "j", "K", "L", "\t", "a", "c", "x", "+", "-", "n", "i", "o", " ", "\tc", "\tcH", "LLLLa",
  "++++++", "-+-+-+-+-+-+", "nnn",
]

type PhraseNumber = Int where 0 <= it < phrases.size
type Act = press(PhraseNumber, PhraseNumber, PhraseNumber) | undo | resize(Side, Side)

test "whatever a visitor does, u takes back the last twenty changes one by one" (acts: List<Act>) {
  set_time_limit(120s)
  var kiosk = Kiosk.new(30, 12), diary = Diary {}
  for act in acts.first_items(25) {
    match act {
      :press(a, b, c) => for key in "{phrases[a]}{phrases[b]}{phrases[c]}".chars {
        before = kiosk.exhibit.app
        _ = kiosk.press("{key}")
        diary.watch(key, before, kiosk.exhibit.app)
      }
      :undo => diary.check_undo(edit kiosk)
      :resize(columns, lines) => _ = kiosk.resize(columns, lines)
    }
  }

  for _ in 0..=diary.reachable { diary.check_undo(edit kiosk) }
}

test "at 40 columns a caption has two lines, and a new one leaves the map finished" {
  var kiosk = Kiosk.new(40, 24)
  _ = kiosk.finish_map()
  expect kiosk.footer().caption == ["From here the bob settles on the red", "magnet."]
  expect kiosk.map_size() == (40, 38) and kiosk.cursor() == (35, 8)
  expect kiosk.press("\tc").contains("map finished")
  expect kiosk.footer().caption
    == ["Carrying the red magnet. Move it, and", "press c to put it down."]
  expect kiosk.press("i").contains("map finished")
  expect kiosk.footer().caption
    == ["You can't magnify while carrying a", "magnet. Press c to put it down."]
}

test "from 72 columns up a caption has one line" {
  expect Kiosk.new(71, 24).map_size() == (71, 38)
  var kiosk = Kiosk.new(72, 24)
  _ = kiosk.press("ia")
  expect kiosk.map_size() == (72, 40)
  expect kiosk.footer().caption
    == ["Magnets are arranged on the whole map. Press o until you're back there."]
}

test "the caption and the map follow a resize at once" {
  var kiosk = Kiosk.new()
  for (columns, rows) in [(71, 38), (72, 40), (40, 38), (80, 42), (39, 38)] {
    var fresh = Kiosk.new(columns, 24)
    expect kiosk.resize(columns, 24) == fresh.text() and kiosk.map_size() == (columns, rows)
  }
}

// The screen has to show all of the caption, with no word broken, in lines that are always there.
fn Kiosk.expect_whole_caption(edit self) {
  lines = @footer().caption
  caption = if @exhibit.refusal is some(refusal) {
    captions.for_refusal(refusal)
  } else {
    captions.status(@exhibit.app)
  }

  columns = @map_size().0
  expect lines.join(" ").trim_end() == caption
  expect lines.size == if columns < 72 { 2 } else { 1 }
  if caption.char_count() <= columns { expect lines[0] == caption }
}

type TallEnough = Int where 6 <= it <= 12

test "from 40 columns up every refusal is shown whole, and leaves the map alone" (
  refusal: Refusal,
  lines: TallEnough,
) {
  var kiosk = Kiosk.new(each(40, 41, 55, 71, 72, 76), lines)
  _ = kiosk.press("i")
  kiosk.exhibit.app.paint_next()
  before = kiosk.exhibit.app
  kiosk.exhibit.refusal = refusal
  kiosk.expect_whole_caption()
  expect kiosk.exhibit.app == before
}

// Six lines are the fewest that have room for the map at all of these widths.
test "from 40 columns up every status caption is shown whole, and leaves the map alone" {
  set_time_limit(120s)
  var kiosk = Kiosk.new(each(40..=76), 6)
  size = kiosk.map_size()

  // A bob is released on each of six magnets, then with none, and then with no friction either.
  for keys in ["nnnnn\t", "\t", "\t", "\t", "\t", "\t", "\tx".repeat(6), "-------LL"] {
    _ = kiosk.press(keys)
    kiosk.expect_whole_caption()
    while kiosk.exhibit.app.basins.ending(kiosk.exhibit.app.cursor()) is none {
      kiosk.exhibit.app.paint_next()
    }

    before = kiosk.exhibit.app.basins
    for key in ["", "c", "i", "c", " "] {
      if key == "i" and kiosk.exhibit.app.carried is none { continue }
      _ = kiosk.press(key)
      kiosk.expect_whole_caption()
    }

    kiosk.finish_swing()
    kiosk.expect_whole_caption()
    expect kiosk.exhibit.app.basins == before and kiosk.map_size() == size
  }
}

test "the list of keys breaks before a key" {
  (columns, rest) = each(
    (41, "x remove  +- friction  n new  q quit"),
    (60, "+- friction  n new  q quit"),
    (64, "n new  q quit"),
    (72, "q quit"),
    (76, ""),
  )

  var kiosk = Kiosk.new(columns, 24)
  expect kiosk.footer().key_list[1..].join("\n") == rest
}

test "from 40 columns up each key is beside its word, in order and in as few lines as will do" {
  columns = each(40..=100)
  var kiosk = Kiosk.new(columns, 8)
  lines = kiosk.footer().key_list

  // One space follows a key and two follow its word, so this fails for a break after a key.
  expect lines.join("  ") == list_of_keys
  expect lines.size == if columns < list_of_keys.char_count() { 2 } else { 1 }
}

test "under 40 columns the list of keys breaks at any word, which saves lines" {
  columns = each(12..40)
  var kiosk = Kiosk.new(columns, 24)
  expect kiosk.footer().key_list.size == tui.wrap([tui.Run { text: list_of_keys }], columns).size
}
