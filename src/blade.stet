// Where each blade is. The boat is driven by these and the screen draws these, so what's seen is
// what counts.
import ./crew { Crew, crew_size }
import ./paddler { Rate }
import ./units { Phase, cycle }

// The blade is in the water for this much of a stroke, and swings forward for the rest.
const drive = cycle * 45 / 100

pub const full_reach = 1000

// Two blades meet when the one behind has reached this much further forward than the one ahead.
const clashing_reach = 750

pub data Blade { phase: Phase, rate: Rate, is_clashing: Bool = false }

pub fn Blade.is_in_water(self) -> Bool { @phase < drive }

pub fn Blade.is_pulling(self) -> Bool { @is_in_water() and not @is_clashing }

// How far the blade is ahead of its paddler: `full_reach` at the catch, and as far behind at the
// end of the drive.
pub fn Blade.reach(self) -> Int {
  claim -full_reach <= result <= full_reach

  if @is_in_water() {
    full_reach - 2 * full_reach * @phase / drive
  } else {
    2 * full_reach * (@phase - drive) / (cycle - drive) - full_reach
  }
}

// Returns the blades in the order of their paddlers.
pub fn blades_of(crew: Crew) -> List<Blade> {
  var blades = crew.paddlers.map(each => Blade { phase: each.phase, rate: each.rate })
  for n in 2..crew_size {
    if blades[n].reach() - blades[n - 2].reach() > clashing_reach {
      blades[n].is_clashing = true
      blades[n - 2].is_clashing = true
    }
  }

  blades
}
