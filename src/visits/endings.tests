// The physics as a visitor meets it: where bobs end, on tables that are set up by keys.
import crc
import extra/tui { Color }
import ./kiosk { Kiosk }

test "a bob that stalls or never settles starts from a gray cell" {
  (keys, report) = each(("\tx\tx\txKKL", "stalled away"), ("------LLL", "still swinging"))
  var kiosk = Kiosk.new(60, 8)
  _ = kiosk.press(keys + " ")
  kiosk.wait_for_calm()
  expect kiosk.text().contains(report)
  expect kiosk.colors().get(kiosk.exhibit.app.cursor_cell()) == Color.numbered(243)
}

test "a bob that creeps toward a lone magnet is won by it" {
  var kiosk = Kiosk.new()
  kiosk.leave_only([(40, 0)])
  expect kiosk.counts("R") == [3360]
  kiosk.move_to(40, 13)
  expect kiosk.press(" ").contains("The map promises red.")
  expect kiosk.watch_from(40, 13).contains("The bob settled on the red magnet.")
}

test "a bob that pauses on a ridge rolls on" {
  var kiosk = Kiosk.new()
  _ = kiosk.press("nn++++")
  rows = kiosk.finish_map()
  expect kiosk.counts("-") == [0]
  expect [rows[8][27], rows[8][52], rows[33][52], rows[33][27]] == ['R', 'B', 'Y', 'G']
}

test "a bob that creeps past one magnet is won by the next" {
  set_time_limit(120s)
  var kiosk = Kiosk.new(200, 55)
  kiosk.leave_only([(42, 24), (52, 28), (50, 39), (63, 24), (62, 36)])
  expect Char(kiosk.finish_map()[25][44]) == 'B'
}

// The other four and gravity pull the bob 12.1 cm off the red magnet.
test "a bob at rest on a crowded magnet is won by it" {
  var kiosk = Kiosk.new()
  kiosk.leave_only([(2, 20), (9, 18), (5, 16), (12, 22), (6, 22)])
  expect kiosk.counts("-") == [0]
  expect kiosk.watch_from(3, 20).contains("The bob settled on the red magnet.")
}

test "a magnet that's far enough out leaves a hollow near the pivot, where the bob stalls" {
  var kiosk = Kiosk.new()
  kiosk.leave_only([(45, 0)])
  expect kiosk.counts("R-") == [869, 2491]
  expect kiosk.watch_from(40, 20).contains("The bob stalled away from every magnet.")
}

test "with no magnets, a bob from the corner stalls unless there's no friction" {
  friction = each(0..=10)
  var kiosk = Kiosk.new()
  kiosk.leave_only([])
  _ = kiosk.press("-----" + "+".repeat(friction))
  report = if friction == 0 { "still swinging when its time ran out" } else { "The bob stalled" }
  expect kiosk.watch_from(0, 0).contains(report)
}

// Each checksum is of a whole map, so it changes if any cell changes its magnet.
test "the six arrangements keep their maps" {
  (keys, checksum) = each(
    ("", 166058460),
    ("n", 53948535),
    ("nn", 736777835),
    ("nnn", 609054281),
    ("nnnn", 2922307608),
    ("nnnnn", 2556668676),
  )

  var kiosk = Kiosk.new()
  _ = kiosk.press(keys)
  cells = kiosk.finish_map().join("")
  expect Int(crc.crc32(0, cells.bytes)) == checksum
  if keys == "" { expect kiosk.counts("RBY") == [1222, 1061, 1077] }
}
