import ./drummers { Drummable }
import ./race { Race }
import ./units { per_minute }

fn at(phase: Phase) -> Blade { Blade { phase, rate: 60 * per_minute } }

test "a blade enters the water at the front, and leaves it at the back" {
  expect at(0).is_in_water() and at(0).reach() == full_reach
  expect at(drive - 1).is_in_water() and at(drive - 1).reach() == 1 - full_reach
  expect not at(drive).is_in_water() and at(drive).reach() == -full_reach
  expect not at(cycle - 1).is_in_water() and at(cycle - 1).reach() == full_reach - 1
}

fn ticks_with_a_clash(gap: Duration) -> Int {
  var race = Race.new(), clashes = 0
  race.watch(:even(gap), until: :time(10s), seen => {
    if blades_of(seen.crew).any(each => each.is_clashing) { clashes += 1 }
  })

  clashes
}

test "blades clash in a rushed crew, and not in a calm one" {
  expect ticks_with_a_clash(800ms) == 0
  expect ticks_with_a_clash(500ms) > 700
}
