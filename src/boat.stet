// The hull: blades push it, and the water holds it back. It knows nothing of the drum.
import ./blade { Blade }
import ./crew { crew_size }
import ./units { per_minute, tick }

// Distances are in micrometers, and speeds in micrometers a second.
pub const meter = 1_000_000

// These two set the speed of a crew that's together, which is about 2 meters for each stroke.
const blade_grip = 3
const water_drag = 950 * meter

// Each clashing blade scrubs off one part in this many of the speed, in every tick.
const clash_drag = 10_000

// The hull rolls while some blades pull and others don't. A roll is the recent average of the
// number of such pairs, in thousandths, and comes to about 100 less the crew's togetherness.
type Roll = Int where 0 <= it <= 100 * roll_unit

const roll_unit = 1000

// A roll builds up and dies away over about this many ticks.
const ticks_to_roll = 50

// A crew that's 90% together rolls the hull harmlessly, and one that's under 70% rolls it fully.
const harmless_roll = 16 * roll_unit
const full_roll = 28 * roll_unit

// A rolling hull ships water above this speed. At a full roll, it loses one part in `roll_drag` of
// the excess in every tick, which even a sprint can't make up for.
const shipping_speed = 2 * meter
const roll_drag = 25

pub type Boat { pub readonly speed: Int = 0, pub readonly distance: Int = 0, roll: Roll = 0 }
  // Drag never pushes the boat backward. The upper limit is far above any race's speed.
  claim 0 <= @speed <= 20 * meter

pub fn Boat.new() -> Boat { Boat {} }

spec fn pulls(blade: Blade) -> Bool { blade.is_in_water() and not blade.is_clashing }

// The speed that these blades give the boat in a tick, if all of them are pulling.
spec fn push_of(pulling: [Blade]) -> Int {
  blade_grip * pulling.sum(each => each.rate * each.rate) * pulling.size / 400_000_000
}

// Moves on by a tick.
pub fn Boat.step(edit self, blades: [Blade]) {
  require blades.size == crew_size

  // Speed comes only from blades that are in the water and clear of the others. The boat gains no
  // more than those could give it if they were the only ones there.
  claim @speed <= old @speed + push_of(blades.filter(each => pulls(each)))

  // A boat that's at rest gains all of that, so no pulling blade is left out.
  claim if old @speed == 0 { @speed == push_of(blades.filter(each => pulls(each))) }

  claim @distance == old @distance + @speed / 100

  drag = @speed * @speed / water_drag + @speed * blades.count(each => each.is_clashing) / clash_drag
  @speed += thrust(blades) - drag - @lost_to_roll()
  @distance += @speed / (1s / tick)

  pulling = blades.count(each => each.is_pulling())
  uneven_pairs = pulling * (crew_size - pulling)
  @roll = (@roll * (ticks_to_roll - 1) + uneven_pairs * roll_unit) / ticks_to_roll
}

fn Boat.lost_to_roll(self) -> Int {
  excess = max(@speed - shipping_speed, 0)
  heel = @roll.clamp(harmless_roll, full_roll) - harmless_roll
  excess * heel / (full_roll - harmless_roll) / roll_drag
}

// The speed that the blades add in a tick. A blade bites harder the faster it's drawn, but it only
// shifts the boat as far as the others are pulling with it.
fn thrust(blades: [Blade]) -> Int {
  claim result == push_of(blades.filter(each => pulls(each)))

  pulling = blades.count(each => each.is_pulling())
  bite = blades.sum(each => if each.is_pulling() { each.rate * each.rate } else { 0 })
  prove pulling == blades.filter(each => pulls(each)).size
  prove bite == blades.filter(each => pulls(each)).sum(each => each.rate * each.rate)
  blade_grip * bite * pulling / (crew_size * per_minute).pow(2)
}

// The boat as it would be a tick later, for claims to speak of.
pub fn Boat.stepped(self, blades: [Blade]) -> Boat {
  var next = copy self
  next.step(blades)
  next
}

// Whatever the blades that aren't pulling do, the boat would be at least as fast if they were
// simply held clear of the water.
pub proof fn idle_blades_never_help(boat: Boat, blades: [Blade], held_clear: Blade) {
  require blades.size == crew_size
  require not held_clear.is_in_water() and not held_clear.is_clashing

  spec tidied = blades.map(each => if pulls(each) { each } else { held_clear })
  claim if boat.stepped(blades) returns real and boat.stepped(tidied) returns tidy {
    real.speed <= tidy.speed
  }

  prove tidied.filter(each => pulls(each)) == blades.filter(each => pulls(each))
}
