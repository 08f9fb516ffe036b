// Where each blade is. The boat is driven by these and the screen draws these, so what's seen is
// what counts.
import ./crew { Crew, crew_size }
import ./paddler { Rate }
import ./units { Phase, cycle }

// The blade is in the water for this much of a stroke, and swings forward for the rest.
const drive = cycle * 45 / 100

pub const full_reach = 1000

// Two blades meet when the one behind has reached this much further forward than the one ahead.
const clashing_reach = 750

pub data Blade { phase: Phase, rate: Rate, is_clashing: Bool = false }

pub fn Blade.is_in_water(self) -> Bool { @phase < drive }

pub fn Blade.is_pulling(self) -> Bool { @is_in_water() and not @is_clashing }

// How far the blade is ahead of its paddler: `full_reach` at the catch, and as far behind at the
// end of the drive.
pub fn Blade.reach(self) -> Int {
  claim -full_reach <= result <= full_reach

  if @is_in_water() {
    full_reach - 2 * full_reach * @phase / drive
  } else {
    2 * full_reach * (@phase - drive) / (cycle - drive) - full_reach
  }
}

// Blade `n` has reached forward into the one on the bench ahead.
spec fn meets_blade_ahead(blades: [Blade], n: Int) -> Bool {
  2 <= n < blades.size and blades[n].reach() - blades[n - 2].reach() > clashing_reach
}

// Each blade is where its own paddler has it, and clashes exactly when it meets another.
pub spec fn are_blades_of(blades: [Blade], crew: Crew) -> Bool {
  blades.size == crew_size and every n in 0..crew_size {
    blades[n].phase == crew.paddlers[n].phase
      and blades[n].rate == crew.paddlers[n].rate
      and blades[n].is_clashing
        == (meets_blade_ahead(blades, n) or meets_blade_ahead(blades, n + 2))
  }
}

// Returns the blades in the order of their paddlers.
pub fn blades_of(crew: Crew) -> List<Blade> {
  claim are_blades_of(result, crew)

  var blades = crew.paddlers.map(each => Blade { phase: each.phase, rate: each.rate })
  for n in 2..crew_size {
    invariant every m in 0..crew_size {
      blades[m].is_clashing
        == ((m < n and meets_blade_ahead(blades, m))
          or (m + 2 < n and meets_blade_ahead(blades, m + 2)))
    }

    if blades[n].reach() - blades[n - 2].reach() > clashing_reach {
      blades[n].is_clashing = true
      blades[n - 2].is_clashing = true
    }
  }

  blades
}
