// How the caption fits on the screen, and how long a refusal stays in it.
import ../app { Refusal }
import ../captions
import ./kiosk { Kiosk, undo_refusal }

test "at 40 columns a caption has two lines, and a new one leaves the map finished" {
  var kiosk = Kiosk.new(40, 24)
  _ = kiosk.finish_map()
  expect kiosk.footer().caption == ["From here the bob settles on the red", "magnet."]
  expect kiosk.map_size() == (40, 38) and kiosk.cursor() == (35, 8)
  expect kiosk.press("\tc").contains("map finished")
  expect kiosk.footer().caption
    == ["Carrying the red magnet. Move it, and", "press c to put it down."]
  expect kiosk.press("i").contains("map finished")
  expect kiosk.footer().caption
    == ["You can't magnify while carrying a", "magnet. Press c to put it down."]
}

test "from 72 columns up a caption has one line" {
  expect Kiosk.new(71, 24).map_size() == (71, 38)
  var kiosk = Kiosk.new(72, 24)
  _ = kiosk.press("ia")
  expect kiosk.map_size() == (72, 40)
  expect kiosk.footer().caption
    == ["Magnets are arranged on the whole map. Press o until you're back there."]
}

test "the caption and the map follow a resize at once" {
  var kiosk = Kiosk.new()
  for (columns, rows) in [(71, 38), (72, 40), (40, 38), (80, 42), (39, 38)] {
    var fresh = Kiosk.new(columns, 24)
    expect kiosk.resize(columns, 24) == fresh.text() and kiosk.map_size() == (columns, rows)
  }
}

// The screen has to show all of the caption, with no word broken, in lines that are always there.
fn Kiosk.expect_whole_caption(edit self) {
  lines = @footer().caption
  caption = if @exhibit.refusal is some(refusal) {
    captions.for_refusal(refusal)
  } else {
    captions.status(@exhibit.app)
  }

  columns = @map_size().0
  expect lines.join(" ").trim_end() == caption
  expect lines.size == if columns < 72 { 2 } else { 1 }
  if caption.char_count() <= columns { expect lines[0] == caption }
}

type TallEnough = Int where 6 <= it <= 12

test "from 40 columns up every refusal is shown whole, and leaves the map alone" (
  refusal: Refusal,
  lines: TallEnough,
) {
  var kiosk = Kiosk.new(each(40, 41, 55, 71, 72, 76), lines)
  _ = kiosk.press("i")
  kiosk.exhibit.app.paint_next()
  before = kiosk.exhibit.app
  kiosk.exhibit.refusal = refusal
  kiosk.expect_whole_caption()
  expect kiosk.exhibit.app == before
}

// Six lines are the fewest that have room for the map at all of these widths.
test "from 40 columns up every status caption is shown whole, and leaves the map alone" {
  set_time_limit(120s)
  var kiosk = Kiosk.new(each(40..=76), 6)
  size = kiosk.map_size()

  // A bob is released on each of six magnets, then with none, and then with no friction either.
  for keys in ["nnnnn\t", "\t", "\t", "\t", "\t", "\t", "\tx".repeat(6), "-------LL"] {
    _ = kiosk.press(keys)
    kiosk.expect_whole_caption()
    while kiosk.exhibit.app.basins.ending(kiosk.exhibit.app.cursor_cell()) is none {
      kiosk.exhibit.app.paint_next()
    }

    before = kiosk.exhibit.app.basins
    for key in ["", "c", "i", "c", " "] {
      if key == "i" and kiosk.exhibit.app.carried is none { continue }
      _ = kiosk.press(key)
      kiosk.expect_whole_caption()
    }

    kiosk.finish_swing()
    kiosk.expect_whole_caption()
    expect kiosk.exhibit.app.basins == before and kiosk.map_size() == size
  }
}

test "a resize takes away a refusal that was about the magnified view" {
  var kiosk = Kiosk.new()
  expect kiosk.press(each("ix", "iiiiiii")).contains("Press o")
  expect not kiosk.resize(100, 30).contains("Press o")
}

test "a resize leaves a refusal that wasn't about the magnified view" {
  var kiosk = Kiosk.new()
  _ = kiosk.press("iiu")
  _ = kiosk.resize(100, 30)
  _ = kiosk.finish_map()
  expect kiosk.magnification() == 1 and kiosk.footer().caption == [undo_refusal]
}

test "a refusal stays until the next command, past a swing's end and a key that's no command" {
  refusal = "There's no magnet here. Tab jumps to one."
  var kiosk = Kiosk.new()
  expect kiosk.press(" x").contains(refusal)
  kiosk.wait_for_calm()
  expect kiosk.text().contains(refusal) and kiosk.press("z").contains(refusal)
  expect kiosk.press("lh").contains("The bob settled on the red magnet. Esc clears its path.")
}
