// How the bob swings, and where it ends up.
//
// Gravity pulls the bob toward the middle like a spring. Each magnet lies a little below the bob
// and pulls it by the inverse square of their distance. Friction slows it, and more so right over a
// magnet, as eddy currents do. Lengths are in meters and times in seconds.
//
// Swings are chaotic, so the last bit of any sum can change the winner. That's why the map and the
// bob that a visitor watches both go through `Bob.next`, one fixed step at a time.
import ./tabletop { FineSpot, Hue, Spot, Tabletop, fine_units_per_millimeter }

const step_seconds = 0.02
const gravity_pull = 0.5
const magnet_depth = 0.2
const drag_per_friction = 0.035

// Right over a magnet, eddy currents add this many times the usual drag.
const eddy_drag = 5.0

// The bob is at rest once it has stayed under `rest_speed` for `rest_steps` in a row. One slow step
// isn't enough, since it also stops for an instant at each turn.
const rest_speed = 0.03
const rest_steps = 50

// A resting bob is on a magnet if it's this near.
const capture_radius = 0.15

// No table's stiffness changes by more than this per meter, where a bob is on a magnet. That magnet
// accounts for up to 1,210 of it, and each of the others for under 80.
const max_stiffness_change = 2000.0

// An empty table is one endless hollow. This much of it is plenty to hold a bob that's at rest.
const max_open_reach = 1.0

// A swing is given up after five minutes.
const max_steps = 15_000

pub type Steps = Int where 0 <= it <= max_steps

pub type Outcome =
  | captured(Hue)
  | stalled    // at rest for good, but on no magnet
  | unsettled  // not yet settled when its time ran out

pub data Ending { outcome: Outcome, steps: Steps }

data Vector { x: F64, y: F64 }
Vector is vector

fn Vector.of(spot: Spot) -> Vector { Vector { x: F64(spot.x) / 1000.0, y: F64(spot.y) / 1000.0 } }

fn Vector.length_squared(self) -> F64 { @x * @x + @y * @y }

pub type Bob {
  position: Vector,
  velocity: Vector = Vector { x: 0.0, y: 0.0 },
  pub readonly steps: Steps = 0,
  slow_steps: Steps = 0,  // how many of the latest steps in a row were slow
} where slow_steps <= steps

// Each coordinate takes a single division, so a whole millimeter gives the very same bits as it
// does in `Vector.of`.
pub fn Bob.released_at(start: FineSpot) -> Bob {
  per_meter = F64(1000 * fine_units_per_millimeter)
  Bob { position: Vector { x: F64(start.x) / per_meter, y: F64(start.y) / per_meter } }
}

pub fn Bob.spot(self) -> Spot {
  Spot { x: millimeters(@position.x), y: millimeters(@position.y) }
}

fn millimeters(meters: F64) -> Int {
  (meters * 1000.0).round().to_int() else panic("gravity keeps the bob near the table")
}

fn Bob.acceleration(self, tabletop: Tabletop) -> Vector {
  var pull = @position * -gravity_pull, drag = 1.0
  for magnet in tabletop.magnets {
    spot = magnet else continue
    toward = Vector.of(spot) - @position
    distance_squared = toward.length_squared() + magnet_depth * magnet_depth
    strength = 1.0 / (distance_squared * distance_squared.sqrt())
    pull += toward * strength

    // This is 1 right over the magnet, and soon falls to nothing.
    nearness = strength * (magnet_depth * magnet_depth * magnet_depth)
    drag += eddy_drag * nearness * nearness
  }

  pull - @velocity * (drag * drag_per_friction * F64(tabletop.friction))
}

// How fast the pull back grows for each meter that the bob is pushed, in the direction where that's
// least. It's positive in a hollow, and negative on a ridge.
fn Bob.stiffness(self, tabletop: Tabletop) -> F64 {
  var xx = gravity_pull, yy = gravity_pull, xy = 0.0  // the slopes of the pull
  for magnet in tabletop.magnets {
    spot = magnet else continue
    toward = Vector.of(spot) - @position
    distance_squared = toward.length_squared() + magnet_depth * magnet_depth
    strength = 1.0 / (distance_squared * distance_squared.sqrt())
    fading = 3.0 * strength / distance_squared
    xx += strength - fading * toward.x * toward.x
    yy += strength - fading * toward.y * toward.y
    xy -= fading * toward.x * toward.y
  }

  (xx + yy - ((xx - yy) * (xx - yy) + 4.0 * xy * xy).sqrt()) / 2.0
}

// Whether the bob is in a hollow that it hasn't the energy to climb out of. Being slow isn't
// enough: where the pulls all but cancel, a bob can pause or creep for minutes.
fn Bob.is_held(self, tabletop: Tabletop) -> Bool {
  stiffness = @stiffness(tabletop)
  if stiffness <= 0.0 { return false }

  // The hollow goes on for at least `reach` on every side, and takes at least `climb` to cross.
  reach = if @magnet_below(tabletop) is none {
    @open_reach(tabletop, stiffness)
  } else {
    stiffness / max_stiffness_change
  }

  pull = Bob { position: @position }.acceleration(tabletop).length_squared().sqrt()
  climb = stiffness * reach * reach / 3.0 - pull * reach
  @velocity.length_squared() / 2.0 < climb
}

// How far a hollow on open table surely goes on, without touching a magnet. Such hollows are wide
// and gentle, and `max_stiffness_change` would make them out so small that a bob with little
// friction would run out of time before it was held.
fn Bob.open_reach(self, tabletop: Tabletop, stiffness: F64) -> F64 {
  var reach = max_open_reach, stiffness_change = 0.0
  for magnet in tabletop.magnets {
    spot = magnet else continue
    across_squared = (Vector.of(spot) - @position).length_squared()
    reach = min(reach, across_squared.sqrt() - capture_radius)

    // A magnet at distance d changes the stiffness by at most 6 / d⁴ per meter. That grows as the
    // bob nears it, but up to a quarter of the way, it lowers the climb less than a steady 8 / d⁴
    // would.
    distance_squared = across_squared + magnet_depth * magnet_depth
    reach = min(reach, distance_squared.sqrt() / 4.0)
    stiffness_change += 8.0 / (distance_squared * distance_squared)
  }

  if stiffness_change * reach > stiffness { stiffness / stiffness_change } else { reach }
}

// Returns the bob one step later. The new velocity is used for the move, which keeps a swing from
// gaining energy as the steps add up.
pub fn Bob.next(self, tabletop: Tabletop) -> Bob {
  require @steps < max_steps

  claim result.steps == @steps + 1
  claim result.slow_steps == if result.is_slow() { @slow_steps + 1 } else { 0 }

  // The speed that's judged is the one that it really moved at, for a fiftieth of a second.
  claim identical(result.position, @position + result.velocity * 0.02)

  velocity = @velocity + @acceleration(tabletop) * step_seconds
  Bob {
    position: @position + velocity * step_seconds,
    velocity,
    steps: @steps + 1,
    slow_steps: if velocity.length_squared() < rest_speed * rest_speed {
      @slow_steps + 1
    } else {
      0
    },
  }
}

// This and the other spec functions spell out the limits in NOTES.md, so that a slip in a constant
// can't change the rule along with the code.
spec fn Bob.is_slow(self) -> Bool {
  @velocity.x * @velocity.x + @velocity.y * @velocity.y < 0.03 * 0.03
}

spec fn Bob.is_within_15_cm(self, magnet: Spot) -> Bool {
  across = F64(magnet.x) / 1000.0 - @position.x
  down = F64(magnet.y) / 1000.0 - @position.y
  across * across + down * down < 0.15 * 0.15
}

fn Bob.is_on(self, magnet: Spot) -> Bool {
  (Vector.of(magnet) - @position).length_squared() < capture_radius * capture_radius
}

fn Bob.magnet_below(self, tabletop: Tabletop) -> Hue? {
  for hue in Hue.all {
    if tabletop.magnet(hue) is some(spot) and @is_on(spot) { return hue }
  }

  none
}

// Returns how the swing has ended, or none if it goes on.
pub fn Bob.ending(self, tabletop: Tabletop) -> Ending? {
  spec is_settled = @slow_steps >= rest_steps and @is_held(tabletop)
  claim (result is none) == (not is_settled and @steps < max_steps)

  // A magnet wins only if the bob has come to rest on it.
  claim if result?.outcome is some(:captured(hue)) {
    is_settled and tabletop.magnet(hue) is some(spot) and @is_on(spot)
  }

  // A bob that has come to rest on a magnet never gets the neutral mark.
  claim every hue: Hue {
    if is_settled and tabletop.magnet(hue) is some(spot) and @is_on(spot) {
      result?.outcome is some(:captured(_))
    }
  }

  if @slow_steps >= rest_steps and @is_held(tabletop) {
    hue = @magnet_below(tabletop) else return Ending { outcome: :stalled, steps: @steps }
    return Ending { outcome: :captured(hue), steps: @steps }
  }

  if @steps == max_steps { Ending { outcome: :unsettled, steps: @steps } } else { none }
}

// How the swing will end if the bob is left alone.
pub spec fn Bob.fate(self, tabletop: Tabletop) -> Ending {
  decreases max_steps - @steps

  @ending(tabletop) else @next(tabletop).fate(tabletop)
}

spec fn bob_after(start: FineSpot, tabletop: Tabletop, steps: Int) -> Bob {
  require 0 <= steps <= max_steps

  claim result.steps == steps

  if steps == 0 {
    Bob.released_at(start)
  } else {
    bob_after(start, tabletop, steps - 1).next(tabletop)
  }
}

// Whether the bob was slow for the whole second up to this step, and can't climb out of its hollow,
// on a magnet or off one. It doesn't trust the bob's count.
spec fn has_settled(start: FineSpot, tabletop: Tabletop, steps: Steps) -> Bool {
  steps >= 50
    and bob_after(start, tabletop, steps).is_held(tabletop)
    and every step in steps - 49..=steps { bob_after(start, tabletop, step).is_slow() }
}

spec fn is_on_magnet(start: FineSpot, tabletop: Tabletop, steps: Steps, hue: Hue) -> Bool {
  tabletop.magnet(hue) is some(spot) and bob_after(start, tabletop, steps).is_within_15_cm(spot)
}

// Runs a whole swing at once.
pub fn swing_from(start: FineSpot, tabletop: Tabletop) -> Ending {
  claim result == Bob.released_at(start).fate(tabletop)
  claim terminates

  // Each outcome means what NOTES.md says, of the path that the bob really took.
  claim match result.outcome {
    :captured(hue) => has_settled(start, tabletop, result.steps)
      and is_on_magnet(start, tabletop, result.steps, hue)
    :stalled => has_settled(start, tabletop, result.steps)
      and every hue: Hue { not is_on_magnet(start, tabletop, result.steps, hue) }
    :unsettled => result.steps == 5 * 60 * 50 and not has_settled(start, tabletop, result.steps)
  }

  // It ends as soon as it has settled.
  claim every step in 0..result.steps { not has_settled(start, tabletop, step) }

  var bob = Bob.released_at(start)
  loop {
    invariant bob.fate(tabletop) == Bob.released_at(start).fate(tabletop)
    invariant identical(bob, bob_after(start, tabletop, bob.steps))
    invariant every step in bob.steps - bob.slow_steps + 1..=bob.steps {
      bob_after(start, tabletop, step).is_slow()
    }

    invariant bob.slow_steps == bob.steps
      or not bob_after(start, tabletop, bob.steps - bob.slow_steps).is_slow()
    invariant every step in 0..bob.steps { not has_settled(start, tabletop, step) }
    decreases max_steps - bob.steps

    if bob.ending(tabletop) is some(ending) { return ending }
    bob = bob.next(tabletop)
  }
}
