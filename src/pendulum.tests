import ./arrangements { Arrangement }
import ./tabletop { Friction }

// A coordinate in steps of a tenth of a meter.
type Tenths = Int where -45 <= it <= 45

fn spot_at(place: (Tenths, Tenths)) -> Spot { Spot { x: place.0 * 100, y: place.1 * 100 } }

// The places are in tenths of a meter, and it leaves out those that the table refuses.
fn tabletop_of_those_that_fit(places: [(Tenths, Tenths)], friction: Friction) -> Tabletop {
  var tabletop = Tabletop.new().with_friction(friction)
  for place in places {
    hue = tabletop.unused_hue() else break
    tabletop = tabletop.with_magnet(hue, spot_at(place)) catch _ { continue }
  }

  tabletop
}

// The places are in millimeters, and it fails if the table refuses one.
fn tabletop_of_exactly(places: [(Int, Int)]) -> Tabletop {
  var tabletop = Tabletop.new()
  for index, (x, y) in places {
    tabletop = tabletop.with_magnet(Hue.all[index], Spot { x, y })
  }

  tabletop
}

fn outcome_from(start: (Tenths, Tenths), tabletop: Tabletop) -> Outcome {
  swing_from(spot_at(start).fine(), tabletop).outcome
}

test "the bob is where it was released, to the millimeter" (x: i16, y: i16) {
  expect Bob.released_at(Spot { x, y }.fine()).spot() == Spot { x, y }
}

test "a whole millimeter starts a bob at the same bits that a magnet there has" {
  for x in -100_000..=100_000 {
    spot = Spot { x, y: -x }
    expect Bob.released_at(spot.fine()).position == Vector.of(spot)
  }
}

test "a start isn't rounded to the millimeter" (x: i32) {
  (here, next) = (FineSpot { x, y: x }, FineSpot { x: Int(x) + 1, y: Int(x) + 1 })
  apart = Bob.released_at(next).position - Bob.released_at(here).position
  expect (apart.x * 729_000.0 - 1.0).abs() < 0.001 and apart.y == apart.x
}

test "a bob released beside a magnet settles on it" {
  tabletop = tabletop_of_those_that_fit([(-10, 0), (10, 0)], each(1..=10))
  expect outcome_from((-11, 1), tabletop) == :captured(:red)
  expect outcome_from((11, 1), tabletop) == :captured(:blue)
}

test "with no magnets, the bob stalls" {
  expect outcome_from((20, 10), tabletop_of_those_that_fit([], each(1..=10))) == :stalled
}

test "a bob that balances between two magnets belongs to neither" {
  expect outcome_from((0, 15), tabletop_of_those_that_fit([(-10, 0), (10, 0)], 5)) == :unsettled
}

test "with no friction, a bob that keeps crossing a magnet never settles" {
  ending = swing_from(spot_at((20, 0)).fine(), tabletop_of_those_that_fit([(0, 0)], 0))
  expect ending == Ending { outcome: :unsettled, steps: max_steps }
}

test "a bob that's held still over one magnet hasn't settled yet" {
  tabletop = tabletop_of_those_that_fit([(0, 0)], 5)
  expect Bob.released_at(spot_at((0, 0)).fine()).next(tabletop).ending(tabletop) is none
  expect outcome_from((0, 0), tabletop) == :captured(:red)
}

test "a lone magnet can hold the bob even at the farthest that it may be" {
  tabletop = Tabletop.new().with_magnet(:red, Spot { x: 6000, y: 0 })
  expect swing_from(Spot { x: 6000, y: 0 }.fine(), tabletop).outcome == :captured(:red)
}

// These two go by the limit in NOTES.md, and not by the code's.
fn Bob.is_near(self, magnet: Spot) -> Bool {
  (@position - Vector.of(magnet)).length_squared().sqrt() < 0.15
}

fn Bob.magnet_near(self, tabletop: Tabletop) -> Hue? {
  Hue.all.first_where(hue => tabletop.magnet(hue) is some(spot) and @is_near(spot))
}

// Keeps a captured bob swinging until its time is up, and checks that it stays by its magnet.
fn expect_no_escape(start: Spot, tabletop: Tabletop) {
  ending = swing_from(start.fine(), tabletop)
  :captured(hue) = ending.outcome else return
  magnet = tabletop.magnet(hue) else panic("the winner isn't on the table")
  var bob = Bob.released_at(start.fine())
  while bob.steps < max_steps {
    bob = bob.next(tabletop)
    if bob.steps >= ending.steps { expect bob.is_near(magnet) }
  }
}

test "a captured bob would never have left its magnet" (
  places: List<(Tenths, Tenths)>,
  friction: Friction,
  start: (Tenths, Tenths),
) {
  expect_no_escape(spot_at(start), tabletop_of_those_that_fit(places, friction))
}

test "a captured bob would never have left one of six magnets that are packed together" {
  tabletop =
    tabletop_of_those_that_fit([(0, 0), (5, 0), (10, 0), (0, 5), (5, 5), (10, 5)], each(1, 5, 10))
  for x in -2000..2000 by 410 {
    for y in -2000..2000 by 390 { expect_no_escape(Spot { x, y }, tabletop) }
  }
}

test "a captured bob would never have left its magnet in any arrangement, at friction 1 or 10" {
  tabletop = each(Arrangement.all).tabletop().with_friction(each(1, 10))
  for x in -2300..2400 by 1130 {
    for y in -2300..2400 by 1170 { expect_no_escape(Spot { x, y }, tabletop) }
  }
}

// Gravity and the other four all but cancel the red magnet's pull, 11 cm from it.
test "a bob that lingers beside a magnet and then rolls away isn't won by it" {
  tabletop = tabletop_of_exactly([
    (-2703, -1293),
    (-2233, -1105),
    (-2327, -588),
    (-1716, -1293),
    (-1763, -729),
  ])
  start = Spot { x: -2609, y: -1246 }
  expect_no_escape(start, tabletop)
  expect swing_from(start.fine(), tabletop).outcome != :captured(:red)
}

// The places 8 to 15 cm to the right of a magnet where the pulls on a still bob nearly cancel.
fn lingering_spots(magnet: Spot, tabletop: Tabletop) -> List<Spot> {
  var spots = List<Spot>()
  for across in 80..150 by 4 {
    for down in -40..=40 {
      spot = Spot { x: magnet.x + across, y: magnet.y + down }
      pull = Bob.released_at(spot.fine()).acceleration(tabletop)
      if pull.length_squared() < 0.1 * 0.1 { spots.push(spot) }
    }
  }

  spots
}

// Whether the bob stays within 15 cm of the magnet until its time is up.
fn never_leaves(start: Spot, magnet: Spot, tabletop: Tabletop) -> Bool {
  var bob = Bob.released_at(start.fine())
  while bob.is_near(magnet) and bob.steps < max_steps { bob = bob.next(tabletop) }
  bob.is_near(magnet)
}

type Gap = Int where 0 <= it <= 30
type Nudge = Int where 0 <= it <= 150

// A crowd of magnets is slid away from the pivot, until they and gravity together overpower the
// outermost. On the way its hollow gets shallower and vanishes, and there a bob can linger.
test "a crowded magnet wins a lingering bob just when the bob would never leave it" (
  gap: Gap,
  nudges: [Nudge; 3],
  friction: Friction,
) {
  set_time_limit(120s)
  crowd = [
    (0, 0),
    (500 + gap, 0),
    (800 + nudges[0], 450),
    (800 + nudges[1], -450),
    (1250 + nudges[2], 0),
  ]

  var tried = 0
  for distance in 0..6000 by 100 {
    tabletop = tabletop_of_exactly(crowd.map(((x, y)) => (x - distance, y))).with_friction(friction)
    magnet = Spot { x: -distance, y: 0 }
    for start in lingering_spots(magnet, tabletop) {
      tried += 1
      expect_no_escape(start, tabletop)
      if friction > 0 and never_leaves(start, magnet, tabletop) {
        expect swing_from(start.fine(), tabletop).outcome == :captured(:red)
      }
    }
  }

  expect tried > 0
}

// The bob's energy, written from the model at the top of pendulum.stet. The pulls are its slope.
fn energy(bob: Bob, tabletop: Tabletop) -> F64 {
  var total = bob.velocity.length_squared() / 2.0 + bob.position.length_squared() / 4.0
  for magnet in tabletop.magnets {
    spot = magnet else continue
    total -= 1.0 / ((Vector.of(spot) - bob.position).length_squared() + 0.2 * 0.2).sqrt()
  }

  total
}

// A magnet's well is 5 deep. Steps of a fixed size blur the energy while the bob crosses one.
test "with no friction, the bob neither gains nor loses energy" {
  tabletop = each(Arrangement.all).tabletop().with_friction(0)
  var bob = Bob.released_at(Spot { x: 2000, y: -1300 }.fine())
  at_release = energy(bob, tabletop)
  while bob.steps < max_steps {
    bob = bob.next(tabletop)
    expect (energy(bob, tabletop) - at_release).abs() < 0.5
  }
}

// How sharply the energy of a still bob curves upward, in the direction where it does so least.
fn least_curve(position: Vector, tabletop: Tabletop) -> F64 {
  here = energy(Bob { position }, tabletop)
  var least = F64.infinity()
  for degrees in 0..180 {
    angle = F64(degrees).to_radians()
    push = Vector { x: angle.cos(), y: angle.sin() } * 0.0001
    ahead = energy(Bob { position: position + push }, tabletop)
    behind = energy(Bob { position: position - push }, tabletop)
    least = min(least, (ahead + behind - 2.0 * here) / push.length_squared())
  }

  least
}

type Beside = Int where -150 <= it <= 150

test "stiffness is the energy's least curve, and changes no faster than its limit" (
  x: Beside,
  y: Beside,
) {
  tabletop =
    tabletop_of_exactly([(0, 0), (500, 0), (250, 434), (-250, 434), (-500, 0), (250, -434)])
  bob = Bob.released_at(Spot { x, y }.fine())
  expect (bob.stiffness(tabletop) - least_curve(bob.position, tabletop)).abs() < 0.02

  a_millimeter_on = Bob.released_at(Spot { x: x + 1, y }.fine())
  change = (a_millimeter_on.stiffness(tabletop) - bob.stiffness(tabletop)) * 1000.0
  expect change.abs() < max_stiffness_change
}

// One more step, for a bob that nobody is timing.
fn Bob.rolled_on(self, tabletop: Tabletop) -> Bob {
  Bob { position: @position, velocity: @velocity }.next(tabletop)
}

// What a visitor would say of a bob that's left to roll for five minutes, if it has plainly come to
// rest by then: it was slow for the whole last minute, at the bottom of a hollow.
fn plain_outcome(start: Spot, tabletop: Tabletop) -> Outcome? {
  var bob = Bob.released_at(start.fine())
  while bob.steps < 5 * 60 * 50 { bob = bob.next(tabletop) }
  if tabletop.friction == 0 or bob.slow_steps < 60 * 50 { return none }
  if least_curve(bob.position, tabletop) < 0.1 { return none }
  if bob.magnet_near(tabletop) is some(hue) { :captured(hue) } else { :stalled }
}

// Checks a swing's ending against what the bob does when nothing stops it.
fn expect_true_ending(start: Spot, tabletop: Tabletop) {
  ending = swing_from(start.fine(), tabletop)
  if plain_outcome(start, tabletop) is some(outcome) { expect ending.outcome == outcome }
  if ending.outcome is not :stalled { return }

  var bob = Bob.released_at(start.fine())
  for step in 1..ending.steps + max_steps {
    bob = bob.rolled_on(tabletop)
    if step >= ending.steps { expect bob.magnet_near(tabletop) is none }
  }
}

// Up to eight places where the pulls on a still bob nearly cancel: in hollows, on ridges and on
// gentle slopes.
fn quiet_spots(tabletop: Tabletop) -> List<Spot> {
  var spots = List<Spot>()
  for x in -4500..4500 by 70 {
    for y in -4500..4500 by 70 {
      pull = Bob.released_at(Spot { x, y }.fine()).acceleration(tabletop)
      if pull.length_squared() < 0.05 * 0.05 { spots.push(Spot { x, y }) }
    }
  }

  if spots.is_empty() { spots } else { spots.chunks(spots.size.ceil_div(8)).map(run => run[0]) }
}

test "on any table, the map says where a bob that's left to roll comes to rest" (
  places: List<(Tenths, Tenths)>,
  friction: Friction,
  start: (Tenths, Tenths),
) {
  set_time_limit(120s)
  tabletop = tabletop_of_those_that_fit(places, friction)
  for spot in quiet_spots(tabletop) + [spot_at(start)] { expect_true_ending(spot, tabletop) }
}

// As the magnet goes outward, the slope toward it flattens, and then a hollow opens in it.
test "the map says where a bob comes to rest, as a lone magnet is carried outward" (
  degrees: u8,
  friction: Friction,
) {
  set_time_limit(120s)
  angle = F64(degrees).to_radians()
  for centimeters in 225..250 by 2 {
    place = Vector { x: angle.cos(), y: angle.sin() } * (F64(centimeters) / 100.0)
    magnet = Bob { position: place }.spot()
    tabletop = Tabletop.new().with_magnet(:red, magnet).with_friction(friction)
    for spot in quiet_spots(tabletop) { expect_true_ending(spot, tabletop) }
  }
}

// Magnets on both flanks steady the outermost one's hollow, while the crowd and gravity pull its
// bottom farther and farther off that magnet.
test "the map says where a bob comes to rest, in a crowd that pulls it well off its magnet" (
  gap: Gap,
  nudges: [Nudge; 3],
  friction: Friction,
) {
  set_time_limit(120s)
  crowd = [
    (0, 0),
    (355 + gap, -355),
    (355 + gap, 355),
    (680 + nudges[0], -780),
    (680 + nudges[1], 780),
    (760 + nudges[2], 0),
  ]

  for distance in 0..6000 by 200 {
    tabletop = tabletop_of_exactly(crowd.map(((x, y)) => (x - distance, y))).with_friction(friction)
    expect_true_ending(Spot { x: 110 - distance, y: 0 }, tabletop)
  }
}

// It takes all six, packed almost as tightly and as far out as they can go.
test "a bob at rest just over 15 cm from a magnet has stalled" {
  tabletop = tabletop_of_exactly([
    (-2136, 5603),
    (-2312, 4619),
    (-1160, 5389),
    (-1639, 5543),
    (-1514, 5030),
    (-2268, 5120),
  ])

  start = Spot { x: -2056, y: 5475 }
  expect plain_outcome(start, tabletop) == :stalled
  expect_true_ending(start, tabletop)
}

// Releases the bob all along the line from the pivot to the magnet, as fast as it can go and still
// be held, so a hollow that's taken to be deeper than it is would let it out.
test "a bob that's held on open table never gets to a magnet, even with no friction" {
  set_time_limit(120s)
  tabletop =
    tabletop_of_exactly([(each(2370, 2380, 2400, 2450, 2600, 3000, 6000), 0)]).with_friction(0)
  var tried = 0
  for x in 0..2000 by 20 {
    var bob = Bob.released_at(Spot { x, y: 0 }.fine())
    if not bob.is_held(tabletop) { continue }
    tried += 1
    loop {
      faster = Bob { ..bob, velocity: bob.velocity + Vector { x: 0.001, y: 0.0 } }
      if not faster.is_held(tabletop) { break }
      bob = faster
    }

    for _ in 0..max_steps {
      bob = bob.rolled_on(tabletop)
      expect bob.magnet_near(tabletop) is none
    }
  }

  expect tried > 0
}

test "more friction stops the bob sooner" {
  friction = each(1..10)
  start = spot_at((20, 10))
  slower = swing_from(start.fine(), tabletop_of_those_that_fit([], friction))
  expect swing_from(start.fine(), tabletop_of_those_that_fit([], friction + 1)).steps < slower.steps
}
