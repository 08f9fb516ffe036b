import ./units { cycle }

// Returns the meters covered in a minute at `pace` strokes a minute. Each blade is as many
// hundredths of a stroke ahead as its entry in `leads`.
fn meters_with(pace: Int, leads: [Int], clashing: Int = 0) -> Int {
  var boat = Boat.new(), blades = [Blade { phase: 0, rate: pace * per_minute }; crew_size]
  for count in 0..1m / tick {
    for n, edit each in blades {
      each.phase = (count * each.rate + leads[n] * cycle / 100) % cycle
      each.is_clashing = n < clashing
    }

    boat.step(blades)
  }

  boat.distance / meter
}

// Here each blade is `stagger` hundredths of a stroke ahead of the one before.
fn meters(pace: Int, stagger: Int = 0, clashing: Int = 0) -> Int {
  meters_with(pace, List.filled_by(crew_size, n => n * stagger), clashing)
}

test "faster strokes make a faster boat" { expect meters(60) < meters(80) < meters(120) }

test "a crew that's together beats a ragged one that's a third faster, even with no clashes" {
  pace = each(60, 90, 120)
  expect meters(pace) > meters(pace * 4 / 3, stagger: each(5, 15, 35))
}

type Pace = Int where 10 <= it <= 150

// The least ragged crews are the hardest to beat, so this spreads the blades in the given pattern
// until they're only just under 70% together.
test "a ragged crew of any shape and pace loses to one that's together at 80" (
  pattern: [u8; crew_size],
  pace: Pace,
) {
  for spread in 1..=100 {
    leads = pattern.map(part => Int(part) * spread / 256)
    total_gap = leads.sum(a => leads.sum(b => min((a - b).abs(), 100 - (a - b).abs())))
    if 100 - total_gap * 4 / (crew_size * crew_size) < 70 {
      expect meters_with(pace, leads) < meters(80)
      return
    }
  }
}

test "clashes cost speed, and a crew that only clashes goes nowhere" {
  expect meters(80, clashing: 2) < meters(80)
  expect meters(80, clashing: crew_size) == 0
}

test "lifted and clashing blades add nothing to the one that's pulling" {
  lifted = Blade { phase: cycle * 3 / 4, rate: 200 * per_minute }
  idle = each(
    lifted,
    Blade { ..lifted, is_clashing: true },
    Blade { ..lifted, phase: 0, is_clashing: true },
  )
  var blades = [idle; crew_size]
  blades[each(0, 7, 19)] = Blade { phase: 0, rate: 100 * per_minute }
  expect Boat.new().stepped(blades).speed == 75
}
