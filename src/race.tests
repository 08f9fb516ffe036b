import random
import ./drummers { Drummer, SteadyHand, drum_on, run }
import ./ghost { Ghost }
import ./units { per_minute }

test "a fair race takes about a minute, even with an unsteady hand" {
  race = run(:building(10, 130), each(0ms, 20ms, 40ms))
  expect race.is_finished() and 50s < race.now < 60s
  expect race.crew.togetherness() >= 90
}

test "coaxing the tempo up beats holding it, and holding it beats rushing" {
  expect run(:building(20, 130)).now < run(:building(10, 130)).now < run(:steady(80)).now
  expect run(:steady(80)).now < run(each(Drummer.building(40, 130), :pushing(16))).now
}

test "a crew that's together beats one that's drummed faster and ragged" {
  together = run(:steady(60))
  ragged = run(:steady(each(100, 120, 160, 240)))
  expect together.crew.togetherness() >= 90 and ragged.crew.togetherness() < 30
  expect together.now < ragged.now
}

test "holding the key, or mashing it, is worse than not drumming at all" {
  drummer = each(
    Drummer.holding(250ms, 33ms),
    :holding(660ms, 40ms),
    :holding(500ms, 100ms),
    :holding(1ms, 1ms),
    :mashing(60ms, 250ms),
  )
  race = run(drummer)
  expect race.is_finished() and race.now > run(:silent).now > run(:steady(45)).now
}

type MashGap = Int where 20 <= it <= 350
type Taps = Int where 3 <= it <= 12
type Pause = Int where 200 <= it <= 2500

test "any mashing loses to easy drumming" (a: MashGap, b: MashGap, seed: u8) {
  set_time_limit(120s)
  expect run(:mashing(1ms * min(a, b), 1ms * max(a, b)), seed: seed).now > 100s
}

test "mashing in bursts loses to easy drumming" (taps: Taps, pause: Pause) {
  set_time_limit(120s)
  expect run(:bursts(taps, 1ms * pause)).now > 100s
}

expect run(:steady(60)).now < 100s

// A race that has gone as well as it can for the first `meters`.
fn coaxed(meters: Int) -> Race { drum_on(Race.new(), :pushing(4), meters * meter) }

test "a crew that has been coaxed to a sprint is still wrecked by mashing or holding" {
  race = coaxed(each(50, 100, 150, 180))
  expect race.crew.ready_tempo > 110 * per_minute and race.crew.togetherness() >= 80
  drummer = each(
    Drummer.holding(250ms, 33ms),
    :holding(430ms, 40ms),
    :holding(660ms, 100ms),
    :mashing(60ms, 250ms),
    :mashing(300ms, 300ms),
    :bursts(3, 430ms),
    :stuttering(race.crew.ready_tempo / per_minute, 2, 10ms),
    :stuttering(race.crew.ready_tempo / per_minute, 2, 120ms),
    :lingering(250ms, 3, 120ms),
  )
  expect drum_on(race, drummer).now > drum_on(race, :pushing(4)).now + 1s
}

type Meters = Int where 0 <= it <= 170
type Stretch = Int where 10 <= it <= 30

test "a stretch of mashing anywhere on the course loses time that isn't won back" (
  from: Meters,
  stretch: Stretch,
  a: MashGap,
  b: MashGap,
  seed: u8,
) {
  set_time_limit(120s)
  mashing = Drummer.mashing(1ms * min(a, b), 1ms * max(a, b))
  race = coaxed(from)
  mashed =
    drum_on(race, mashing, min(race.boat.distance + stretch * meter, course_length), seed: seed)
  expect drum_on(mashed, :pushing(4)).now > drum_on(race, :pushing(4)).now
}

// So near the line, the boat gets there before the crew can fall apart.
test "mashing the last few meters gains no more than a tick or two" {
  race = coaxed(each(188, 190, 192, 194, 196, 198))
  gap = each(1ms, 33ms, 100ms, 200ms, 300ms)
  expect drum_on(race, :mashing(gap, gap)).now >= drum_on(race, :pushing(4)).now - 2 * tick
}

// The time of a race with a tap every `beat`, except for these gaps after the first `before` beats.
fn time_with(beat: Duration, before: Int = 0, gaps: [Duration] = []) -> Duration {
  var race = Race.new()
  for gap in List.filled(before, beat) + gaps {
    race.beat()
    race.run_until(race.now + gap)
  }

  drum_on(race, :repeating([beat])).now
}

type BurstGap = Int where 1 <= it <= 240
type Burst = List<BurstGap> where 1 <= it.size <= 12

// These gaps, over and over, until they've lasted `length`.
fn mash_for(length: Duration, burst: Burst) -> List<Duration> {
  var gaps = List<Duration>(), total = 0s
  while total < length {
    gap = 1ms * burst[gaps.size % burst.size]
    gaps.push(gap)
    total += gap
  }

  gaps
}

type EvenTempo = Int where 45 <= it <= 90
type BriskTempo = Int where 60 <= it <= 90
type LongMash = Int where 2000 <= it <= 6000
type ShortMash = Int where 1 <= it < 2000
type OddGap = Int where 1 <= it <= 666

test "two seconds of mashing lose to an even beat, anywhere before the last two seconds" (
  tempo: EvenTempo,
  place: u8,
  length_ms: LongMash,
  burst: Burst,
) {
  set_time_limit(120s)
  (beat, gaps) = (1m / tempo, mash_for(1ms * length_ms, burst))
  even = time_with(beat)
  before = place % ((even - 2s - 1ms * length_ms - 240ms) / beat + 1)

  // The exception is pinned below.
  most_gain = if tempo <= 46 and before == 0 { 200ms } else { 0s }
  expect even - time_with(beat, before, gaps) < most_gain
}

test "on a beat of 60 to 90 they lose, even with an odd gap before and after" (
  tempo: BriskTempo,
  place: u8,
  burst: Burst,
  odd_gaps: [OddGap; 2],
) {
  set_time_limit(120s)
  beat = 1m / tempo
  gaps = [1ms * odd_gaps[0]] + mash_for(2s, burst) + [1ms * odd_gaps[1]]
  expect time_with(beat, place % 90, gaps) > time_with(beat)
}

test "a shorter burst gains under half a second on a beat of 60 to 90" (
  tempo: BriskTempo,
  place: u8,
  length_ms: ShortMash,
  burst: Burst,
) {
  set_time_limit(120s)
  beat = 1m / tempo
  expect time_with(beat) - time_with(beat, place % 100, mash_for(1ms * length_ms, burst)) < 500ms
}

test "a short burst at the start line may gain time, but one of two seconds loses it" {
  expect time_with(677ms) == 66820ms and time_with(1333ms) == 130090ms
  expect time_with(677ms, 0, List.filled(2, 60ms)) == 66740ms
  expect time_with(1333ms, 0, List.filled(4, 220ms)) == 129350ms
  expect (time_with(677ms, 0, List.filled(34, 60ms)) - 68800ms).abs() <= 100ms
  expect (time_with(1333ms, 0, List.filled(10, 220ms)) - 130400ms).abs() <= 100ms
}

// These are the exceptions that README.md gives.
test "on the slowest beats, two seconds of mashing can still gain time" {
  beat = 1m / 45
  burst = List.filled(9, 223ms)
  expect time_with(beat) - time_with(beat, 0, List.filled(10, 201ms)) == 40ms
  expect time_with(beat) - time_with(beat, 0, burst + [2 * beat - 9 * 223ms]) == 1460ms
}

type EasyTempo = Int where 45 <= it <= 80
type Stutters = Int where 2 <= it <= 4
type StutterGap = Int where 1 <= it <= 200

test "tapping more than once on each beat loses to easy drumming" (
  tempo: EasyTempo,
  taps: Stutters,
  gap: StutterGap,
) {
  set_time_limit(120s)
  expect run(:stuttering(tempo, taps, 1ms * gap)).now > 100s
}

type KeyDelay = Int where 150 <= it <= 660

// A key that repeats only once is just two taps, which is a stutter or a limp.
type Repeats = Int where 2 <= it <= 12

test "holding the key for a moment on each beat loses to easy drumming" (
  delay: KeyDelay,
  repeats: Repeats,
  pause: Pause,
) {
  set_time_limit(120s)
  expect run(:lingering(1ms * delay, repeats, 1ms * pause)).now > 100s
}

// These once took 77 to 100 seconds, as each burst was over before it had alarmed the stern.
test "a hold loses even if the key starts to repeat on the offbeat" {
  drummer = each(
    Drummer.lingering(489ms, 6, 679ms),
    :lingering(600ms, 3, 667ms),
    :lingering(640ms, 2, 660ms),
    :lingering(660ms, 4, 741ms),
  )
  expect run(drummer).now > 100s
}

// How together the crew was, on average over the whole race.
fn Race.mean_togetherness(self) -> Int {
  var ghost = Ghost.new(self), total = 0, samples = 0
  while not ghost.replay.is_finished() {
    samples += 1
    ghost.run_until(330ms * samples)
    total += ghost.replay.crew.togetherness()
  }

  total / samples
}

type LimpGap = Int where 300 <= it <= 1400

test "a limping beat only beats a steady 80 if the crew holds together" (a: LimpGap, b: LimpGap) {
  set_time_limit(120s)
  race = run(:limping(1ms * a, 1ms * b))
  expect race.now > 74s or race.mean_togetherness() >= 70
}

expect run(:steady(80)).now < 74s

// These keep the crew near 96 strokes a minute, and ragged, without ever quite scattering it.
test "a fast, lurching beat loses to a crew that's together at 80" {
  race = run(
    each(
      Drummer.limping(546ms, 658ms),
      :repeating([661ms, 608ms, 501ms]),
      :repeating([638ms, 518ms, 659ms, 641ms, 513ms]),
    )
  )
  expect race.mean_togetherness() < 70
  expect race.now > run(:steady(80)).now
}

// A gap between beats, as a percentage of the one that the crew is ready for.
type Lurch = Int where 70 <= it <= 125

test "whatever the rhythm, a crew that stays ragged is slower than one that's together at 80" (
  from: Meters,
  lurches: [Lurch; 3],
) {
  set_time_limit(120s)
  var race = coaxed(from), together_at = race.now, next_beat = race.now, count = 0
  usual = 1m * per_minute / race.crew.ready_tempo
  var distances = List<Int>()
  while not race.is_finished() and distances.size < 30s / tick {
    if race.now >= next_beat {
      race.beat()
      next_beat += usual * lurches[count % lurches.size] / 100
      count += 1
    }

    race.run_until(race.now + tick)
    distances.push(race.boat.distance)
    if race.crew.togetherness() >= 70 { together_at = race.now }

    // The boat has a second and a half to lose its way, and is then timed for as long again.
    if race.now - together_at > 3s {
      expect race.boat.distance - distances[distances.size - 1 - 1500ms / tick] < 4 * meter
    }
  }
}

// That's two strokes at 80, and a crew that's together covers more than 2 meters with each.
expect run(:steady(80)).drum.beats.size < course_length / (2 * meter)

// Drums steadily for `time`, and calls `watch` after every tick.
fn Race.play(edit self, tempo: Int, time: Duration, watch: fn(Race)) {
  interval = 1m / tempo / tick
  for count in 0..time / tick {
    if count % interval == 0 { @beat() }
    @run_until(@now + tick)
    watch(self)
  }
}

test "a rush makes strokes late, then blades clash and speed drains, and easing off mends it" {
  var race = Race.new(), most_late = 0, has_clashed = false
  race.play(80, 12s, _ => {})
  cruising_speed = race.boat.speed

  race.play(110, 6s, seen => {
    has_clashed = has_clashed or blades_of(seen.crew).any(each => each.is_clashing)
    if not has_clashed {
      late = seen.crew.paddlers.count(each => each.timing(seen.drum.beats, seen.now) == :late)
      most_late = max(most_late, late)
    }
  })

  expect most_late >= 10 and has_clashed and race.boat.speed < cruising_speed * 6 / 10

  race.play(75, 4800ms, _ => {})
  expect race.crew.paddlers.all(each => each.timing(race.drum.beats, race.now) == :on_time)
  expect race.boat.speed > cruising_speed * 7 / 10
}

test "the frame rate doesn't change the race" {
  whole = run(:building(15, 140), 30ms)
  frame = each(7ms, 25ms, 400ms)
  var race = Race.new()
  for beat in whole.drum.beats {
    while race.now < beat { race.run_until(min(race.now + frame, beat)) }
    race.beat()
  }

  race.run_until(10m)
  expect race == whole
}

test "nothing moves after the finish" {
  finished = run(:steady(80))
  var race = copy finished
  race.beat()
  race.run_until(1h)
  expect race == finished
}

test "as the tempo climbs too fast, late marks begin at the bow and spread to the stern" {
  var race = Race.new(), first_late: List<Duration?> = List.filled(20, none)
  race.play(80, 7500ms, _ => {})
  for tempo in 82..=130 by 2 {
    race.play(tempo, 1m / tempo, seen => {
      for n, edit time in first_late {
        if time is none and seen.timing(n) == :late { time = seen.now }
      }
    })
  }

  times = first_late.map(time => time else panic("someone was never late"))
  expect times[0] + 1s < times[10] and times[10] + 1s < times[18]
  expect times[1] + 1s < times[11] and times[11] + 1s < times[19]
}

// A tempo that adds `tenths` of a beat a minute in each second. The default is the README's advice.
data Rise { from: Int = 75, tenths: Int = 10, top: Int = 120 }

// The taps miss by `offs_ms`, over and over, and one that's off doesn't move the ones after it.
// Calls `watch` after every tick from five seconds in.
fn Rise.race(self, offs_ms: [Int], watch: fn(Race)) -> Race {
  var race = Race.new(), due = 0s, count = 0
  while not race.is_finished() {
    race.beat()
    count += 1
    tempo_millionths = min(1s * @from + due * @tenths / 10, 1s * @top).micros()
    due += 1us * (1m.micros() * 1s.micros() / tempo_millionths)

    // The race's clock starts at the first tap, even if that was off.
    tap = due + 1ms * (offs_ms[count % offs_ms.size] - offs_ms[0])
    while not race.is_finished() and race.stepped_to + tick <= tap {
      race.run_until(race.stepped_to + tick)
      if race.now >= 5s { watch(race) }
    }

    race.run_until(tap)
  }

  race
}

fn rise(offs_ms: [Int], watch: fn(Race)) -> Race { Rise {}.race(offs_ms, watch) }

// Returns the race's time.
fn Rise.expect_crew_to_follow(self, offs_ms: [Int]) -> Duration {
  race = @race(offs_ms, seen => {
    expect seen.crew.togetherness() >= 80
    expect not blades_of(seen.crew).any(each => each.is_clashing)
  })

  expect race.now < @race([0], _ => {}).now + 500ms
  race.now
}

fn expect_crew_to_follow_rise(offs_ms: [Int]) {
  expect Rise {}.expect_crew_to_follow(offs_ms) < 60s
}

test "with even taps, the rise and a steady 60 or 80 keep their times" {
  expect 57730ms <= rise([0], _ => {}).now <= 58130ms
  expect (run(:steady(60)).now - 97900ms).abs() <= 200ms
  expect (run(:steady(80)).now - 73490ms).abs() <= 200ms
}

test "the crew follows the rise when every second tap is 50 ms late" {
  expect_crew_to_follow_rise([0, 50])
}

test "the crew follows the rise when taps are on time, 30 ms late and 30 ms early" {
  expect_crew_to_follow_rise([0, 30, -30])
}

test "the rise takes under a minute when two taps in four are 40 ms off" {
  expect rise([0, 0, 40, -40], _ => {}).now < 60s
}

test "the crew follows the rise with any steady hand" (hand: SteadyHand) {
  set_time_limit(120s)
  expect_crew_to_follow_rise(hand)
}

// A drawn hand seldom stays at its limits, which is where the gaps swing the most.
test "the crew follows the rise with every short pattern of taps that are 30 ms off" {
  set_time_limit(120s)
  size = each(2..=5)
  late_bits = each(0..1 << size)
  expect_crew_to_follow_rise(List.filled_by(size, n => (late_bits >> n) % 2 * 60 - 30))
}

test "a steady hand with no pattern is never taken for a rush on the rise" (seed: u8) {
  set_time_limit(120s)
  var rng = random.new(seed)
  hand = List.filled_by(120, _ => 30 * rng.between(-1, 1))
  expect rise(hand, seen => { expect seen.crew.rush(seen.cue()) == 0 }).now < 60s
}

const steepest_gentle_rise = Rise { from: 80, tenths: 15, top: 130 }
const swinging_hand = [-30, 30, -30, 30, 30, 30]

type GentleStart = Int where 75 <= it <= 80
type GentleTenths = Int where 0 <= it <= 15
type GentleTop = Int where 80 <= it <= 130

test "a steady hand keeps the crew on a gentle rise, and costs under half a second" (
  from: GentleStart,
  tenths: GentleTenths,
  top: GentleTop,
  hand: SteadyHand,
) {
  set_time_limit(120s)
  _ = Rise { from, tenths, top }.expect_crew_to_follow(hand)
}

test "the crew follows the steepest gentle rises with every pattern of six taps that are 30 ms off" {
  set_time_limit(120s)
  late_bits = each(0..1 << 6)
  hand = List.filled_by(6, n => (late_bits >> n) % 2 * 60 - 30)
  _ = Rise { ..steepest_gentle_rise, from: each(75, 80) }.expect_crew_to_follow(hand)
}

test "a rise to 140 is too much for a hand that the crew follows up to 130" {
  expect (steepest_gentle_rise.expect_crew_to_follow(swinging_hand) - 52190ms).abs() < 500ms

  too_high = Rise { from: 75, tenths: 15, top: 140 }
  expect too_high.race([0], _ => {}).now == 52670ms
  expect too_high.race(swinging_hand, _ => {}).now == 58280ms
}

// This is the exception that README.md gives.
test "a rare steady hand does shake the crew on the steepest gentle rise" {
  hand = List.filled(35, -30) + [-5, 30, 25, -30, -20, -5, 10, 30] + List.filled(100, -30)
  var least_together = 100, has_clashed = false
  race = steepest_gentle_rise.race(hand, seen => {
    least_together = min(least_together, seen.crew.togetherness())
    has_clashed = has_clashed or blades_of(seen.crew).any(each => each.is_clashing)
  })

  expect race.now == 53490ms and least_together == 56 and has_clashed
}

test "going straight from 80 to 120 makes strokes late, blades clash and the boat slow" {
  var race = Race.new(), most_late = 0, has_clashed = false
  race.play(80, 10500ms, _ => {})
  cruising_speed = race.boat.speed

  race.play(120, 1500ms, seen => {
    has_clashed = has_clashed or blades_of(seen.crew).any(each => each.is_clashing)
    late = seen.crew.paddlers.count(each => each.timing(seen.drum.beats, seen.now) == :late)
    most_late = max(most_late, late)
  })

  expect most_late >= 10 and has_clashed

  race.play(120, 4500ms, _ => {})
  expect race.boat.speed < cruising_speed / 2
}
