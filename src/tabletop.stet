// What a visitor can arrange: the magnets on the table, and the friction.

// How far from the middle a magnet may be, in millimeters. Much farther out, it would be too weak
// to hold the bob against gravity.
pub const max_magnet_distance = 6000

// The least distance between two magnets, in millimeters, so that a bob is never on both.
pub const magnet_spacing = 500

pub type Friction = Int where 0 <= it <= max_friction
pub const max_friction = 10
const usual_friction = 5

// A magnet is known by its color, so there's at most one of each. They're used in this order, which
// begins with three that most color-blind visitors can tell apart.
pub type Hue = red | blue | yellow | green | magenta | cyan

// A place on the table, in millimeters right of and below the pendulum's pivot.
pub data Spot { x: Int, y: Int }

pub fn Spot.distance_squared(self, other: Spot) -> Int {
  (@x - other.x) * (@x - other.x) + (@y - other.y) * (@y - other.y)
}

// A place that's given more finely than a Spot, in 729ths of a millimeter. A cell's width can then
// be cut in three six times over, with no rounding.
pub data FineSpot { x: Int, y: Int }
pub const fine_units_per_millimeter = 729

pub fn Spot.fine(self) -> FineSpot {
  FineSpot { x: @x * fine_units_per_millimeter, y: @y * fine_units_per_millimeter }
}

// Why a magnet can't go somewhere.
pub type Obstacle = too_far_out | too_close_to(Hue)

pub type Tabletop {
  pub readonly magnets: [Spot?; 6] = [none; 6],  // in the order of Hue's cases
  pub readonly friction: Friction = usual_friction,
}
  // No two magnets crowd each other.
  claim every a in 0..6 {
    every b in 0..6 {
      if a != b and @magnets[a] is some(one) and @magnets[b] is some(other) {
        are_apart(one, other)
      }
    }
  }

  claim every magnet in @magnets {
    if magnet is some(spot) { is_within_six_meters(spot) }
  }

// Whether this magnet could be put here, by the rules above.
pub spec fn Tabletop.has_room(self, hue: Hue, spot: Spot) -> Bool {
  is_within_six_meters(spot) and every other: Hue {
    if other != hue and @magnet(other) is some(taken) { are_apart(spot, taken) }
  }
}

// Whether the two tables are the same, apart from this one magnet.
pub spec fn Tabletop.differs_only_in(self, other: Tabletop, hue: Hue) -> Bool {
  @friction == other.friction
    and every kept: Hue { kept == hue or @magnet(kept) == other.magnet(kept) }
}

spec fn is_within_six_meters(spot: Spot) -> Bool {
  spot.x * spot.x + spot.y * spot.y <= 6000 * 6000
}

spec fn are_apart(a: Spot, b: Spot) -> Bool {
  (a.x - b.x) * (a.x - b.x) + (a.y - b.y) * (a.y - b.y) >= 500 * 500
}

// Returns a table with no magnets.
pub fn Tabletop.new() -> Tabletop { Tabletop {} }

pub fn Tabletop.magnet(self, hue: Hue) -> Spot? { @magnets[Int(hue)] }

pub fn Tabletop.unused_hue(self) -> Hue? {
  claim if result is some(hue) {
    @magnet(hue) is none
  } else {
    every hue: Hue { @magnet(hue) is not none }
  }

  for hue in Hue.all {
    if @magnet(hue) is none { return hue }
  }

  none
}

// Returns the table with this magnet added or moved, or fails with the Obstacle that's in its way.
pub fn Tabletop.with_magnet(self, hue: Hue, spot: Spot) -> Tabletop {
  claim succeeds == @has_room(hue, spot)
  claim if succeeds {
    result.magnet(hue) == spot and result.differs_only_in(self, hue)
  }

  if spot.distance_squared(Spot { x: 0, y: 0 }) > max_magnet_distance * max_magnet_distance {
    fail Obstacle.too_far_out
  }

  for other in Hue.all {
    if other != hue and @magnet(other) is some(taken) {
      if spot.distance_squared(taken) < magnet_spacing * magnet_spacing {
        fail Obstacle.too_close_to(other)
      }
    }
  }

  var magnets = @magnets
  magnets[Int(hue)] = spot
  Tabletop { ..self, magnets }
}

pub fn Tabletop.without_magnet(self, hue: Hue) -> Tabletop {
  var magnets = @magnets
  magnets[Int(hue)] = none
  Tabletop { ..self, magnets }
}

pub fn Tabletop.with_friction(self, friction: Friction) -> Tabletop {
  Tabletop { ..self, friction }
}
