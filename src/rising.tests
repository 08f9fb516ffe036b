// The crew comes with a tempo that rises gently, and is scattered by a rush.
import random
import ./blade { blades_of }
import ./drummers { Drummable, Drummer, Rise, SteadyHand, gentle_rise, run, sprint, wobbly_hand }
import ./race { Race }
import ./units { tick }

const swinging_hand = [-30, 30, -30, 30, 30, 30]

type GentleStart = Int where 75 <= it <= 80
type GentleTenths = Int where 0 <= it <= 15
type GentleTop = Int where 80 <= it <= 130

fn rising_by(tenths: Int) -> Drummer { :rising(Rise { from: 80, tenths, top: 130 }) }

// Races the rise with this hand, and calls `look` after every tick from five seconds in.
fn watch_rise(rise: Rise, hand: [Int], look: fn(Race)) -> Race {
  var race = Race.new()
  race.watch(:rising(rise), hand: hand, seen => if seen.now >= 5s { look(seen) })
  race
}

// Expects the crew to stay together with no clash, the hand to cost under half a second, and the
// race to take less than `under`.
fn expect_crew_to_follow(rise: Rise, hand: [Int], under: Duration = forever) {
  race = watch_rise(rise, hand, seen => {
    expect seen.crew.togetherness() >= 80
    expect not blades_of(seen.crew).any(each => each.is_clashing)
  })

  expect race.now < run(:rising(rise)).now + 500ms and race.now < under
}

test "a fair race takes about a minute, even with an unsteady hand" {
  race = run(rising_by(10), wobbly_hand(each(0, 20, 40)))
  expect race.is_finished() and 50s < race.now < 60s
  expect race.crew.togetherness() >= 90
}

test "coaxing the tempo up beats holding it, and holding it beats rushing" {
  (brisk, gentle, steep) = (rising_by(20), rising_by(10), rising_by(40))
  expect run(brisk).now < run(gentle).now < run(:even(1m / 80)).now
  expect run(:even(1m / 80)).now < run(each(steep, :pushing(16))).now
}

test "with even taps, the rise and a steady 60 or 80 keep their times" {
  expect 57730ms <= run(:rising(gentle_rise)).now <= 58130ms
  expect (run(:even(1m / 60)).now - 97900ms).abs() <= 200ms
  expect (run(:even(1m / 80)).now - 73490ms).abs() <= 200ms
}

test "the crew follows the rise when every second tap is 50 ms late" {
  expect_crew_to_follow(gentle_rise, [0, 50], under: 60s)
}

test "the crew follows the rise when taps are on time, 30 ms late and 30 ms early" {
  expect_crew_to_follow(gentle_rise, [0, 30, -30], under: 60s)
}

test "the rise takes under a minute when two taps in four are 40 ms off" {
  expect run(:rising(gentle_rise), [0, 0, 40, -40]).now < 60s
}

test "the crew follows the rise with any steady hand" (hand: SteadyHand) {
  set_time_limit(120s)
  expect_crew_to_follow(gentle_rise, hand, under: 60s)
}

// A drawn hand seldom stays at its limits, which is where the gaps swing the most.
test "the crew follows the rise with every short pattern of taps that are 30 ms off" {
  set_time_limit(120s)
  size = each(2..=5)
  late_bits = each(0..1 << size)
  hand = List.filled_by(size, n => (late_bits >> n) % 2 * 60 - 30)
  expect_crew_to_follow(gentle_rise, hand, under: 60s)
}

test "a steady hand with no pattern is never taken for a rush on the rise" (seed: u8) {
  set_time_limit(120s)
  var rng = random.new(seed)
  hand = List.filled_by(120, _ => 30 * rng.between(-1, 1))
  race = watch_rise(gentle_rise, hand, seen => { expect seen.crew.rush(seen.cue()) == 0 })
  expect race.now < 60s
}

test "a steady hand keeps the crew on a gentle rise, and costs under half a second" (
  from: GentleStart,
  tenths: GentleTenths,
  top: GentleTop,
  hand: SteadyHand,
) {
  set_time_limit(120s)
  expect_crew_to_follow(Rise { from, tenths, top }, hand)
}

test "the crew follows the steepest gentle rises with every pattern of six taps that are 30 ms off" {
  set_time_limit(120s)
  late_bits = each(0..1 << 6)
  hand = List.filled_by(6, n => (late_bits >> n) % 2 * 60 - 30)
  expect_crew_to_follow(Rise { ..sprint, from: each(75, 80) }, hand)
}

test "a rise to 140 is too much for a hand that the crew follows up to 130" {
  expect_crew_to_follow(sprint, swinging_hand)
  expect (run(:rising(sprint), swinging_hand).now - 52190ms).abs() < 500ms

  too_high = Rise { from: 75, tenths: 15, top: 140 }
  expect run(:rising(too_high)).now == 52670ms
  expect run(:rising(too_high), swinging_hand).now == 58280ms
}

// This is the exception that README.md gives.
test "a rare steady hand does shake the crew on the steepest gentle rise" {
  hand = List.filled(35, -30) + [-5, 30, 25, -30, -20, -5, 10, 30] + List.filled(100, -30)
  var least_together = 100, has_clashed = false
  race = watch_rise(sprint, hand, seen => {
    least_together = min(least_together, seen.crew.togetherness())
    has_clashed = has_clashed or blades_of(seen.crew).any(each => each.is_clashing)
  })

  expect race.now == 53490ms and least_together == 56 and has_clashed
}

test "a rush makes strokes late, then blades clash and speed drains, and easing off mends it" {
  var race = Race.new(), most_late = 0, has_clashed = false
  race.play(:even(1m / 80), :time(12s))
  cruising_speed = race.boat.speed

  race.watch(:even(540ms), until: :time(6s), seen => {
    has_clashed = has_clashed or blades_of(seen.crew).any(each => each.is_clashing)
    if not has_clashed {
      late = seen.crew.paddlers.count(each => each.timing(seen.drum.beats, seen.now) == :late)
      most_late = max(most_late, late)
    }
  })

  expect most_late >= 10 and has_clashed and race.boat.speed < cruising_speed * 6 / 10

  race.play(:even(1m / 75), :time(4800ms))
  expect race.crew.paddlers.all(each => each.timing(race.drum.beats, race.now) == :on_time)
  expect race.boat.speed > cruising_speed * 7 / 10
}

test "as the tempo climbs too fast, late marks begin at the bow and spread to the stern" {
  var race = Race.new(), first_late: List<Duration?> = List.filled(20, none)
  race.play(:even(1m / 80), :time(7500ms))
  for tempo in 82..=130 by 2 {
    race.watch(:even((1m / tempo).round_down(tick)), until: :taps(1), seen => {
      for n, edit time in first_late {
        if time is none and seen.timing(n) == :late { time = seen.now }
      }
    })
  }

  times = first_late.map(time => time else panic("someone was never late"))
  expect times[0] + 1s < times[10] and times[10] + 1s < times[18]
  expect times[1] + 1s < times[11] and times[11] + 1s < times[19]
}

test "going straight from 80 to 120 makes strokes late, blades clash and the boat slow" {
  var race = Race.new(), most_late = 0, has_clashed = false
  race.play(:even(1m / 80), :time(10500ms))
  cruising_speed = race.boat.speed

  race.watch(:even(1m / 120), until: :time(1500ms), seen => {
    has_clashed = has_clashed or blades_of(seen.crew).any(each => each.is_clashing)
    late = seen.crew.paddlers.count(each => each.timing(seen.drum.beats, seen.now) == :late)
    most_late = max(most_late, late)
  })

  expect most_late >= 10 and has_clashed

  race.play(:even(1m / 120), :time(4500ms))
  expect race.boat.speed < cruising_speed / 2
}
