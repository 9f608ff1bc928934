const middle = Spot { x: 0, y: 0 }

test "a magnet is added, moved and removed" {
  added = Tabletop.new().with_magnet(:yellow, middle)
  expect added.magnet(:yellow) == middle and added.magnet(:red) is none

  // A magnet isn't in its own way.
  moved = added.with_magnet(:yellow, Spot { x: 1, y: 0 })
  expect moved.magnet(:yellow) == Spot { x: 1, y: 0 }
  expect moved.without_magnet(:yellow) == Tabletop.new()
}

test "magnets stay half a meter apart" {
  tabletop = Tabletop.new().with_magnet(:red, middle)
  expect tabletop.with_magnet(:blue, Spot { x: 300, y: 399 }) fails :too_close_to(:red)
  expect tabletop.with_magnet(:blue, Spot { x: 300, y: 400 }).magnet(:blue) is not none
}

test "a magnet stays within six meters of the middle" {
  expect Tabletop.new().with_magnet(:red, Spot { x: -6001, y: 0 }) fails :too_far_out
  expect Tabletop.new().with_magnet(:red, Spot { x: -6000, y: 0 }).magnet(:red) is not none
}

test "there are six colors, and a removed one is used again" {
  var tabletop = Tabletop.new()
  for place in 0..6 {
    hue = tabletop.unused_hue() else panic("a color is left")
    tabletop = tabletop.with_magnet(hue, Spot { x: place * 600, y: 0 })
  }

  expect tabletop.unused_hue() is none
  expect tabletop.without_magnet(:blue).unused_hue() == :blue
}
