// What `u` brings back. changes.tests has what counts as one change.
import ../app { App, Refusal }
import ../arrangements { Arrangement }
import ../grid { Cell }
import ../tabletop { Tabletop }
import ./kiosk { Kiosk, Side, undo_refusal }

test "with nothing to take back, u is refused and the view stays" {
  var kiosk = Kiosk.new()
  _ = kiosk.finish_map()
  screen = kiosk.press(" u")
  expect screen.contains(undo_refusal) and screen.contains("map finished") and screen.contains("●")
  expect kiosk.press("iiu").contains(undo_refusal) and kiosk.magnification() == 9
}

test "u takes back an added magnet, and only once" {
  var kiosk = Kiosk.new()
  _ = kiosk.press("a")
  expect kiosk.counts("G") == [252]
  expect kiosk.press("u").contains("painting 0%") and not kiosk.has_map_colors()
  kiosk.expect_first_map()
  expect kiosk.cursor() == (57, 9)
  expect kiosk.watch_from(57, 9).contains("The bob settled on the red magnet.")
  expect kiosk.press("u").contains(undo_refusal)
}

test "U brings back a removed magnet, and its map cell for cell" {
  var kiosk = Kiosk.new()
  first = kiosk.finish_map()
  _ = kiosk.press("\tx")
  expect kiosk.counts("RBY") == [0, 1680, 1680]
  _ = kiosk.press("U")
  expect kiosk.finish_map() == first
}

test "u takes back n and its friction, and n then offers the same arrangement" {
  var kiosk = Kiosk.new()
  _ = kiosk.press("a--n")
  second = kiosk.tabletop()
  expect second.magnets.count(magnet => magnet is not none) == 2
  expect kiosk.press("u").contains("friction 3/10")
  expect kiosk.counts("RBYG") == [1108, 970, 1044, 238]
  expect kiosk.press("n").contains("friction 4/10") and kiosk.tabletop() == second
}

test "u passes over what isn't a change, goes back to 1x and clears the path" {
  var kiosk = Kiosk.new()
  expect kiosk.press("++++++\tcciii ").contains("●")
  expect kiosk.press("u").contains("friction 9/10")
  expect kiosk.magnification() == 1 and not kiosk.shows_bob() and kiosk.cursor() == (40, 12)
  expect kiosk.counts("RBY") == [859, 1251, 1250]
}

// ## The map's scale

test "u brings back the very same map, on a screen that had zoomed out for a magnet" {
  var kiosk = Kiosk.new()
  _ = kiosk.press("LLLLa")
  _ = kiosk.resize(40, 40)
  _ = kiosk.press(each("", "x", "cHHc"))
  before = kiosk.exhibit.app.basins
  _ = kiosk.press(each("+u", "nu", "n+nuuu"))
  expect kiosk.exhibit.app.basins == before
}

// Fitting a grid afresh to this magnet would zoom out a little.
test "u keeps the scale with a magnet in the last of an odd number of columns" {
  var kiosk = Kiosk.new(81, 24)
  _ = kiosk.press("LLLLLa")
  before = kiosk.exhibit.app.basins
  _ = kiosk.press("xu")
  expect kiosk.exhibit.app.basins == before
}

test "u zooms out to bring back a magnet that a narrower screen has no room for" {
  var kiosk = Kiosk.new()
  _ = kiosk.press("LLLLa")
  before = kiosk.tabletop()
  _ = kiosk.press("x")
  _ = kiosk.resize(40, 40)
  expect kiosk.press("u").contains("(G") and kiosk.tabletop() == before
}

test "u doesn't zoom in and lose the cursor's spot" {
  var kiosk = Kiosk.new(40, 40)
  _ = kiosk.press("+")
  _ = kiosk.resize(80, 24)
  _ = kiosk.press("LLLLa")
  _ = kiosk.resize(40, 40)
  (grid, cursor) = (kiosk.grid(), kiosk.cursor())
  expect kiosk.undo_all() == 2
  expect kiosk.grid() == grid and kiosk.cursor() == cursor
}

// ## The cursor

test "u leaves a cursor that a resize pushed to the edge over the spot where it was shown" {
  (size, pushed, green, cursor) = each(
    ((80, 48), (79, 23), Cell { column: 79, row: 33 }, (61, 33)),
    ((40, 24), (39, 8), Cell { column: 39, row: 13 }, (30, 13)),
  )

  var kiosk = Kiosk.new()
  _ = kiosk.press("LLLLLax")
  _ = kiosk.resize(size.0, size.1)
  expect kiosk.cursor() == pushed
  _ = kiosk.press("u")
  expect kiosk.magnet_cell(:green) == green and kiosk.cursor() == cursor and kiosk.promises(:yellow)
}

test "u leaves a cursor that n pushed to the edge over the spot where it was shown" {
  var kiosk = Kiosk.new()
  _ = kiosk.press("LLLLLa")
  _ = kiosk.resize(80, 48)
  _ = kiosk.press("n")
  expect kiosk.cursor() == (79, 23)
  _ = kiosk.press("u")
  expect kiosk.magnet_cell(:green) == Cell { column: 79, row: 33 } and kiosk.cursor() == (61, 33)
}

// The middle of the cell that it was split from is in column 57 of the new map.
test "u leaves a magnified cursor over its spot, when it zooms out for a magnet" {
  var kiosk = Kiosk.new()
  _ = kiosk.press("LLLLLax")
  _ = kiosk.resize(80, 48)
  _ = kiosk.press("Hhil")
  spot = kiosk.exhibit.app.basins.viewport.start_of(kiosk.exhibit.app.cursor_cell())
  _ = kiosk.press("u")
  expect kiosk.exhibit.app.cursor_cell() == kiosk.exhibit.app.basins.viewport.cell_nearest(spot)
}

test "u brings a magnified cursor back to the middle of its cell, and leaves another at its spot" {
  (keys, cursor) = each(("+u", (142, 24)), ("+iu", (142, 23)))
  var kiosk = Kiosk.new()
  _ = kiosk.press(keys)
  _ = kiosk.resize(200, 55)
  expect kiosk.cursor() == cursor
}

// ## Against a plain model

// A plain model of the history. It learns of changes by watching the table, and forgets none.
type Diary {
  tables: List<(Tabletop, Int)> = [],  // before each change, with the count of `n`s in force
  reachable: Int = 0,
  arrangements_passed: Int = 0,
  is_mid_carry: Bool = false,
  follows_n: Bool = false,  // with no other change and no `u` since
}

fn Diary.watch(edit self, key: Char, before: App, after: App) {
  if key == 'n' or after.basins.tabletop != before.basins.tabletop {
    is_step = "hjkl".contains("{key.lower_ascii()}")
    if not (is_step and @is_mid_carry) and not (key == 'n' and @follows_n) {
      @tables.push((before.basins.tabletop, @arrangements_passed))
      @reachable = min(@reachable + 1, 20)
    }

    (@is_mid_carry, @follows_n) = (is_step, key == 'n')
  }

  if after.carried is none { @is_mid_carry = false }
  if key == 'n' {
    @arrangements_passed += 1
    expect after.basins.tabletop == Arrangement.all[@arrangements_passed % 6].tabletop()
  }
}

fn Diary.check_undo(edit self, edit kiosk: Kiosk) {
  before = kiosk.exhibit.app
  _ = kiosk.press("u")
  after = kiosk.exhibit.app
  @follows_n = false
  if @reachable == 0 {
    expect kiosk.exhibit.refusal == Refusal.nothing_to_undo
    expect after.basins == before.basins and after.carried == before.carried
    return
  }

  (tabletop, passed) = @tables.pop() else panic("a change is within reach")
  (@reachable, @arrangements_passed, @is_mid_carry) = (@reachable - 1, passed, false)
  expect kiosk.exhibit.refusal is none and after.basins.tabletop == tabletop
  expect kiosk.magnification() == 1 and after.carried is none
  expect not kiosk.has_map_colors() and not kiosk.shows_bob()
  kiosk.expect_every_magnet_in_view()

  spot = before.basins.viewport.start_of(before.cursor_cell())
  if before.is_magnified() or after.basins.grid() == before.basins.grid() {
    expect after.cursor_cell() == after.basins.viewport.cell_nearest(spot)
  } else {
    // The cursor's spot may have been anywhere in its old cell, so the two cells have to overlap.
    middle = after.basins.viewport.start_of(after.cursor_cell())
    widths = before.basins.viewport.cell_width() + after.basins.viewport.cell_width()
    expect 2 * max((middle.x - spot.x).abs(), (middle.y - spot.y).abs()) < widths
  }
}

// Some are several keys, so that a short visit often carries a magnet or fills the history.
const phrases = [
  "h", "j", "K", "L", "\t", "a", "c", "x", "+", "-", "n", "i", "o", " ", "\tc", "\tcH", "LLLLa",
  "++++++", "-+-+-+-+-+-+", "nnn",
]

type PhraseNumber = Int where 0 <= it < phrases.size
type Act = press(PhraseNumber, PhraseNumber, PhraseNumber) | undo | resize(Side, Side)

test "whatever a visitor does, u takes back the last twenty changes one by one" (acts: List<Act>) {
  set_time_limit(120s)
  var kiosk = Kiosk.new(30, 12), diary = Diary {}
  for act in acts.first_items(25) {
    match act {
      :press(a, b, c) => for key in "{phrases[a]}{phrases[b]}{phrases[c]}".chars {
        before = kiosk.exhibit.app
        _ = kiosk.press("{key}")
        diary.watch(key, before, kiosk.exhibit.app)
      }
      :undo => diary.check_undo(edit kiosk)
      :resize(columns, lines) => _ = kiosk.resize(columns, lines)
    }
  }

  for _ in 0..=diary.reachable { diary.check_undo(edit kiosk) }
}
