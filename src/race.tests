import random
import ./drummers {
  Drummable, Drummer, Rise, SteadyHand, coaxing, gentle_rise, run, run_on, sprint, wobbly_hand,
}
import ./ghost { Ghost }
import ./units { per_minute }

fn rising_by(tenths: Int) -> Drummer { :rising(Rise { from: 80, tenths, top: 130 }) }

test "a fair race takes about a minute, even with an unsteady hand" {
  race = run(rising_by(10), wobbly_hand(each(0, 20, 40)))
  expect race.is_finished() and 50s < race.now < 60s
  expect race.crew.togetherness() >= 90
}

test "coaxing the tempo up beats holding it, and holding it beats rushing" {
  (brisk, gentle, steep) = (rising_by(20), rising_by(10), rising_by(40))
  expect run(brisk).now < run(gentle).now < run(:even(1m / 80)).now
  expect run(:even(1m / 80)).now < run(each(steep, :pushing(16))).now
}

test "a crew that's together beats one that's drummed faster and ragged" {
  together = run(:even(1m / 60))
  ragged = run(:even(1m / each(100, 120, 160, 240)))
  expect together.crew.togetherness() >= 90 and ragged.crew.togetherness() < 30
  expect together.now < ragged.now
}

test "holding the key, or mashing it, is worse than not drumming at all" {
  drummer = each(
    Drummer.holding(250ms, 33ms),
    :holding(660ms, 40ms),
    :holding(500ms, 100ms),
    :holding(1ms, 1ms),
    :mashing(60ms, 250ms, seed: 1),
  )
  race = run(drummer)
  expect race.is_finished() and race.now > run(:silent).now > run(:even(1m / 45)).now
}

type MashGap = Int where 20 <= it <= 350
type Taps = Int where 3 <= it <= 12
type Pause = Int where 200 <= it <= 2500

test "any mashing loses to easy drumming" (a: MashGap, b: MashGap, seed: u8) {
  set_time_limit(120s)
  expect run(:mashing(1ms * min(a, b), 1ms * max(a, b), seed)).now > 100s
}

test "mashing in bursts loses to easy drumming" (taps: Taps, pause: Pause) {
  set_time_limit(120s)
  expect run(:bursts(taps, 1ms * pause)).now > 100s
}

expect run(:even(1m / 60)).now < 100s

// A race that has gone as well as it can for the first `meters`.
fn coaxed(meters: Int) -> Race { run_on(Race.new(), coaxing, :meters(meters)) }

test "a crew that has been coaxed to a sprint is still wrecked by mashing or holding" {
  race = coaxed(each(50, 100, 150, 180))
  expect race.crew.ready_tempo > 110 * per_minute and race.crew.togetherness() >= 80
  drummer = each(
    Drummer.holding(250ms, 33ms),
    :holding(430ms, 40ms),
    :holding(660ms, 100ms),
    :mashing(60ms, 250ms, seed: 1),
    :even(300ms),
    :bursts(3, 430ms),
    :stuttering(race.crew.ready_tempo / per_minute, 2, 10ms),
    :stuttering(race.crew.ready_tempo / per_minute, 2, 120ms),
    :lingering(250ms, 3, 120ms),
  )
  expect run_on(race, drummer).now > run_on(race, coaxing).now + 1s
}

type Meters = Int where 0 <= it <= 170
type Stretch = Int where 10 <= it <= 30

test "a stretch of mashing anywhere on the course loses time that isn't won back" (
  from: Meters,
  stretch: Stretch,
  a: MashGap,
  b: MashGap,
  seed: u8,
) {
  set_time_limit(120s)
  mashing = Drummer.mashing(1ms * min(a, b), 1ms * max(a, b), seed)
  race = coaxed(from)
  mashed = run_on(race, mashing, :meters(race.boat.distance / meter + stretch))
  expect run_on(mashed, coaxing).now > run_on(race, coaxing).now
}

// So near the line, the boat gets there before the crew can fall apart.
test "mashing the last few meters gains no more than a tick or two" {
  race = coaxed(each(188, 190, 192, 194, 196, 198))
  gap = each(1ms, 33ms, 100ms, 200ms, 300ms)
  expect run_on(race, :even(gap)).now >= run_on(race, coaxing).now - 2 * tick
}

// The time of a race with a tap every `beat`, except for these gaps after the first `before` beats.
fn time_with(beat: Duration, before: Int = 0, gaps: [Duration] = []) -> Duration {
  var race = Race.new()
  race.play(:even(beat), :taps(before))
  race.play(:repeating(gaps), :taps(gaps.size))
  race.play(:even(beat))
  race.now
}

type BurstGap = Int where 1 <= it <= 240
type Burst = List<BurstGap> where 1 <= it.size <= 12

// These gaps, over and over, until they've lasted `length`.
fn mash_for(length: Duration, burst: Burst) -> List<Duration> {
  var gaps = List<Duration>(), total = 0s
  while total < length {
    gap = 1ms * burst[gaps.size % burst.size]
    gaps.push(gap)
    total += gap
  }

  gaps
}

type EvenTempo = Int where 45 <= it <= 90
type BriskTempo = Int where 60 <= it <= 90
type LongMash = Int where 2000 <= it <= 6000
type ShortMash = Int where 1 <= it < 2000
type OddGap = Int where 1 <= it <= 666

test "two seconds of mashing lose to an even beat, anywhere before the last two seconds" (
  tempo: EvenTempo,
  place: u8,
  length_ms: LongMash,
  burst: Burst,
) {
  set_time_limit(120s)
  (beat, gaps) = (1m / tempo, mash_for(1ms * length_ms, burst))
  even = time_with(beat)
  before = place % ((even - 2s - 1ms * length_ms - 240ms) / beat + 1)

  // The exception is pinned below.
  most_gain = if tempo <= 46 and before == 0 { 200ms } else { 0s }
  expect even - time_with(beat, before, gaps) < most_gain
}

test "on a beat of 60 to 90 they lose, even with an odd gap before and after" (
  tempo: BriskTempo,
  place: u8,
  burst: Burst,
  odd_gaps: [OddGap; 2],
) {
  set_time_limit(120s)
  beat = 1m / tempo
  gaps = [1ms * odd_gaps[0]] + mash_for(2s, burst) + [1ms * odd_gaps[1]]
  expect time_with(beat, place % 90, gaps) > time_with(beat)
}

test "a shorter burst gains under half a second on a beat of 60 to 90" (
  tempo: BriskTempo,
  place: u8,
  length_ms: ShortMash,
  burst: Burst,
) {
  set_time_limit(120s)
  beat = 1m / tempo
  expect time_with(beat) - time_with(beat, place % 100, mash_for(1ms * length_ms, burst)) < 500ms
}

test "a short burst at the start line may gain time, but one of two seconds loses it" {
  expect time_with(677ms) == 66820ms and time_with(1333ms) == 130090ms
  expect time_with(677ms, 0, List.filled(2, 60ms)) == 66740ms
  expect time_with(1333ms, 0, List.filled(4, 220ms)) == 129350ms
  expect (time_with(677ms, 0, List.filled(34, 60ms)) - 68800ms).abs() <= 100ms
  expect (time_with(1333ms, 0, List.filled(10, 220ms)) - 130400ms).abs() <= 100ms
}

// These are the exceptions that README.md gives.
test "on the slowest beats, two seconds of mashing can still gain time" {
  beat = 1m / 45
  burst = List.filled(9, 223ms)
  expect time_with(beat) - time_with(beat, 0, List.filled(10, 201ms)) == 40ms
  expect time_with(beat) - time_with(beat, 0, burst + [2 * beat - 9 * 223ms]) == 1460ms
}

type EasyTempo = Int where 45 <= it <= 80
type Stutters = Int where 2 <= it <= 4
type StutterGap = Int where 1 <= it <= 200

test "tapping more than once on each beat loses to easy drumming" (
  tempo: EasyTempo,
  taps: Stutters,
  gap: StutterGap,
) {
  set_time_limit(120s)
  expect run(:stuttering(tempo, taps, 1ms * gap)).now > 100s
}

type KeyDelay = Int where 150 <= it <= 660

// A key that repeats only once is just two taps, which is a stutter or a limp.
type Repeats = Int where 2 <= it <= 12

test "holding the key for a moment on each beat loses to easy drumming" (
  delay: KeyDelay,
  repeats: Repeats,
  pause: Pause,
) {
  set_time_limit(120s)
  expect run(:lingering(1ms * delay, repeats, 1ms * pause)).now > 100s
}

// These once took 77 to 100 seconds, as each burst was over before it had alarmed the stern.
test "a hold loses even if the key starts to repeat on the offbeat" {
  drummer = each(
    Drummer.lingering(489ms, 6, 679ms),
    :lingering(600ms, 3, 667ms),
    :lingering(640ms, 2, 660ms),
    :lingering(660ms, 4, 741ms),
  )
  expect run(drummer).now > 100s
}

// How together the crew was, on average over the whole race.
fn Race.mean_togetherness(self) -> Int {
  var ghost = Ghost.new(self), total = 0, samples = 0
  while not ghost.replay.is_finished() {
    samples += 1
    ghost.run_until(330ms * samples)
    total += ghost.replay.crew.togetherness()
  }

  total / samples
}

type LimpGap = Int where 300 <= it <= 1400

test "a limping beat only beats a steady 80 if the crew holds together" (a: LimpGap, b: LimpGap) {
  set_time_limit(120s)
  race = run(:repeating([1ms * a, 1ms * b]))
  expect race.now > 74s or race.mean_togetherness() >= 70
}

expect run(:even(1m / 80)).now < 74s

// These keep the crew near 96 strokes a minute, and ragged, without ever quite scattering it.
test "a fast, lurching beat loses to a crew that's together at 80" {
  race = run(
    each(
      Drummer.repeating([546ms, 658ms]),
      :repeating([661ms, 608ms, 501ms]),
      :repeating([638ms, 518ms, 659ms, 641ms, 513ms]),
    )
  )
  expect race.mean_togetherness() < 70
  expect race.now > run(:even(1m / 80)).now
}

// A gap between beats, as a percentage of the one that the crew is ready for.
type Lurch = Int where 70 <= it <= 125

test "whatever the rhythm, a crew that stays ragged is slower than one that's together at 80" (
  from: Meters,
  lurches: [Lurch; 3],
) {
  set_time_limit(120s)
  var race = coaxed(from), together_at = race.now, distances = List<Int>()
  usual = 1m * per_minute / race.crew.ready_tempo
  race.watch(:repeating(lurches.map(lurch => usual * lurch / 100)), until: :time(30s), seen => {
    distances.push(seen.boat.distance)
    if seen.crew.togetherness() >= 70 { together_at = seen.now }

    // The boat has a second and a half to lose its way, and is then timed for as long again.
    if seen.now - together_at > 3s {
      expect seen.boat.distance - distances[distances.size - 1 - 1500ms / tick] < 4 * meter
    }
  })
}

// That's two strokes at 80, and a crew that's together covers more than 2 meters with each.
expect run(:even(1m / 80)).drum.beats.size < course_length / (2 * meter)

test "a rush makes strokes late, then blades clash and speed drains, and easing off mends it" {
  var race = Race.new(), most_late = 0, has_clashed = false
  race.play(:even(1m / 80), :time(12s))
  cruising_speed = race.boat.speed

  race.watch(:even(540ms), until: :time(6s), seen => {
    has_clashed = has_clashed or blades_of(seen.crew).any(each => each.is_clashing)
    if not has_clashed {
      late = seen.crew.paddlers.count(each => each.timing(seen.drum.beats, seen.now) == :late)
      most_late = max(most_late, late)
    }
  })

  expect most_late >= 10 and has_clashed and race.boat.speed < cruising_speed * 6 / 10

  race.play(:even(1m / 75), :time(4800ms))
  expect race.crew.paddlers.all(each => each.timing(race.drum.beats, race.now) == :on_time)
  expect race.boat.speed > cruising_speed * 7 / 10
}

test "the frame rate doesn't change the race" {
  whole = run(:rising(Rise { from: 80, tenths: 15, top: 140 }), wobbly_hand(30))
  frame = each(7ms, 25ms, 400ms)
  var race = Race.new()
  for beat in whole.drum.beats {
    while race.now < beat { race.run_until(min(race.now + frame, beat)) }
    race.beat()
  }

  race.run_until(10m)
  expect race == whole
}

test "nothing moves after the finish" {
  finished = run(:even(1m / 80))
  var race = copy finished
  race.beat()
  race.run_until(1h)
  expect race == finished
}

test "as the tempo climbs too fast, late marks begin at the bow and spread to the stern" {
  var race = Race.new(), first_late: List<Duration?> = List.filled(20, none)
  race.play(:even(1m / 80), :time(7500ms))
  for tempo in 82..=130 by 2 {
    race.watch(:even((1m / tempo).round_down(tick)), until: :taps(1), seen => {
      for n, edit time in first_late {
        if time is none and seen.timing(n) == :late { time = seen.now }
      }
    })
  }

  times = first_late.map(time => time else panic("someone was never late"))
  expect times[0] + 1s < times[10] and times[10] + 1s < times[18]
  expect times[1] + 1s < times[11] and times[11] + 1s < times[19]
}

// Races the rise with this hand, and calls `look` after every tick from five seconds in.
fn watch_rise(rise: Rise, hand: [Int], look: fn(Race)) -> Race {
  var race = Race.new()
  race.watch(:rising(rise), hand: hand, seen => if seen.now >= 5s { look(seen) })
  race
}

// Expects the crew to stay together with no clash, the hand to cost under half a second, and the
// race to take less than `under`.
fn expect_crew_to_follow(rise: Rise, hand: [Int], under: Duration = forever) {
  race = watch_rise(rise, hand, seen => {
    expect seen.crew.togetherness() >= 80
    expect not blades_of(seen.crew).any(each => each.is_clashing)
  })

  expect race.now < run(:rising(rise)).now + 500ms and race.now < under
}

test "with even taps, the rise and a steady 60 or 80 keep their times" {
  expect 57730ms <= run(:rising(gentle_rise)).now <= 58130ms
  expect (run(:even(1m / 60)).now - 97900ms).abs() <= 200ms
  expect (run(:even(1m / 80)).now - 73490ms).abs() <= 200ms
}

test "the crew follows the rise when every second tap is 50 ms late" {
  expect_crew_to_follow(gentle_rise, [0, 50], under: 60s)
}

test "the crew follows the rise when taps are on time, 30 ms late and 30 ms early" {
  expect_crew_to_follow(gentle_rise, [0, 30, -30], under: 60s)
}

test "the rise takes under a minute when two taps in four are 40 ms off" {
  expect run(:rising(gentle_rise), [0, 0, 40, -40]).now < 60s
}

test "the crew follows the rise with any steady hand" (hand: SteadyHand) {
  set_time_limit(120s)
  expect_crew_to_follow(gentle_rise, hand, under: 60s)
}

// A drawn hand seldom stays at its limits, which is where the gaps swing the most.
test "the crew follows the rise with every short pattern of taps that are 30 ms off" {
  set_time_limit(120s)
  size = each(2..=5)
  late_bits = each(0..1 << size)
  hand = List.filled_by(size, n => (late_bits >> n) % 2 * 60 - 30)
  expect_crew_to_follow(gentle_rise, hand, under: 60s)
}

test "a steady hand with no pattern is never taken for a rush on the rise" (seed: u8) {
  set_time_limit(120s)
  var rng = random.new(seed)
  hand = List.filled_by(120, _ => 30 * rng.between(-1, 1))
  race = watch_rise(gentle_rise, hand, seen => { expect seen.crew.rush(seen.cue()) == 0 })
  expect race.now < 60s
}

const swinging_hand = [-30, 30, -30, 30, 30, 30]

type GentleStart = Int where 75 <= it <= 80
type GentleTenths = Int where 0 <= it <= 15
type GentleTop = Int where 80 <= it <= 130

test "a steady hand keeps the crew on a gentle rise, and costs under half a second" (
  from: GentleStart,
  tenths: GentleTenths,
  top: GentleTop,
  hand: SteadyHand,
) {
  set_time_limit(120s)
  expect_crew_to_follow(Rise { from, tenths, top }, hand)
}

test "the crew follows the steepest gentle rises with every pattern of six taps that are 30 ms off" {
  set_time_limit(120s)
  late_bits = each(0..1 << 6)
  hand = List.filled_by(6, n => (late_bits >> n) % 2 * 60 - 30)
  expect_crew_to_follow(Rise { ..sprint, from: each(75, 80) }, hand)
}

test "a rise to 140 is too much for a hand that the crew follows up to 130" {
  expect_crew_to_follow(sprint, swinging_hand)
  expect (run(:rising(sprint), swinging_hand).now - 52190ms).abs() < 500ms

  too_high = Rise { from: 75, tenths: 15, top: 140 }
  expect run(:rising(too_high)).now == 52670ms
  expect run(:rising(too_high), swinging_hand).now == 58280ms
}

// This is the exception that README.md gives.
test "a rare steady hand does shake the crew on the steepest gentle rise" {
  hand = List.filled(35, -30) + [-5, 30, 25, -30, -20, -5, 10, 30] + List.filled(100, -30)
  var least_together = 100, has_clashed = false
  race = watch_rise(sprint, hand, seen => {
    least_together = min(least_together, seen.crew.togetherness())
    has_clashed = has_clashed or blades_of(seen.crew).any(each => each.is_clashing)
  })

  expect race.now == 53490ms and least_together == 56 and has_clashed
}

test "going straight from 80 to 120 makes strokes late, blades clash and the boat slow" {
  var race = Race.new(), most_late = 0, has_clashed = false
  race.play(:even(1m / 80), :time(10500ms))
  cruising_speed = race.boat.speed

  race.watch(:even(1m / 120), until: :time(1500ms), seen => {
    has_clashed = has_clashed or blades_of(seen.crew).any(each => each.is_clashing)
    late = seen.crew.paddlers.count(each => each.timing(seen.drum.beats, seen.now) == :late)
    most_late = max(most_late, late)
  })

  expect most_late >= 10 and has_clashed

  race.play(:even(1m / 120), :time(4500ms))
  expect race.boat.speed < cruising_speed / 2
}
