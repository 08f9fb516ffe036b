// The hull: blades push it, and the water holds it back. It knows nothing of the drum.
import ./blade { Blade }
import ./crew { crew_size }
import ./units { per_minute, tick }

// Distances are in micrometers, and speeds in micrometers a second.
pub const meter = 1_000_000

// These two set the speed of a crew that's together, which is about 2 meters for each stroke.
const blade_grip = 3
const water_drag = 950 * meter

// Each clashing blade scrubs off one part in this many of the speed, in every tick.
const clash_drag = 10_000

pub type Boat { pub readonly speed: Int = 0, pub readonly distance: Int = 0 }
  // Drag never pushes the boat backward. The upper limit is far above any race's speed.
  claim 0 <= @speed <= 20 * meter

pub fn Boat.new() -> Boat { Boat {} }

// Moves on by a tick.
pub fn Boat.step(edit self, blades: [Blade]) {
  require blades.size == crew_size

  // Speed comes only from blades that are in the water and clear of the others.
  claim if not blades.any(each => each.is_in_water() and not each.is_clashing) {
    @speed <= old @speed
  }

  claim @distance == old @distance + @speed / 100

  drag = @speed * @speed / water_drag + @speed * blades.count(each => each.is_clashing) / clash_drag
  @speed += thrust(blades) - drag
  @distance += @speed / (1s / tick)
}

// The speed that the blades add in a tick. A blade bites harder the faster it's drawn, but it only
// shifts the boat as far as the others are pulling with it.
fn thrust(blades: [Blade]) -> Int {
  pulling = blades.count(each => each.is_pulling())
  bite = blades.sum(each => if each.is_pulling() { each.rate * each.rate } else { 0 })
  blade_grip * bite * pulling / (crew_size * per_minute).pow(2)
}
