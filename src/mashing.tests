// Mashing or holding the key loses, within the limits that README.md gives.
import ./boat { meter }
import ./drummers { Drummable, Drummer, Meters, coaxed, coaxing, run, run_on }
import ./race { Race }
import ./units { per_minute, tick }

type MashGap = Int where 20 <= it <= 350
type Taps = Int where 3 <= it <= 12
type Pause = Int where 200 <= it <= 2500

type EasyTempo = Int where 45 <= it <= 80
type Stutters = Int where 2 <= it <= 4
type StutterGap = Int where 1 <= it <= 200

type KeyDelay = Int where 150 <= it <= 660

// A key that repeats only once is just two taps, which is a stutter or a limp.
type Repeats = Int where 2 <= it <= 12

type Stretch = Int where 10 <= it <= 30

type BurstGap = Int where 1 <= it <= 240
type Burst = List<BurstGap> where 1 <= it.size <= 12

type EvenTempo = Int where 45 <= it <= 90
type BriskTempo = Int where 60 <= it <= 90
type LongMash = Int where 2000 <= it <= 6000
type ShortMash = Int where 1 <= it < 2000
type OddGap = Int where 1 <= it <= 666

// The time of a race with a tap every `beat`, except for these gaps after the first `before` beats.
fn time_with(beat: Duration, before: Int = 0, gaps: [Duration] = []) -> Duration {
  var race = Race.new()
  race.play(:even(beat), :taps(before))
  race.play(:repeating(gaps), :taps(gaps.size))
  race.play(:even(beat))
  race.now
}

// These gaps, over and over, until they've lasted `length`.
fn mash_for(length: Duration, burst: Burst) -> List<Duration> {
  var gaps = List<Duration>(), total = 0s
  while total < length {
    gap = 1ms * burst[gaps.size % burst.size]
    gaps.push(gap)
    total += gap
  }

  gaps
}

// The tests here go by 100 s, since an easy 60 beats that.
expect run(:even(1m / 60)).now < 100s

test "holding the key, or mashing it, is worse than not drumming at all" {
  drummer = each(
    Drummer.holding(250ms, 33ms),
    :holding(660ms, 40ms),
    :holding(500ms, 100ms),
    :holding(1ms, 1ms),
    :mashing(60ms, 250ms, seed: 1),
  )
  race = run(drummer)
  expect race.is_finished() and race.now > run(:silent).now > run(:even(1m / 45)).now
}

test "any mashing loses to easy drumming" (a: MashGap, b: MashGap, seed: u8) {
  set_time_limit(120s)
  expect run(:mashing(1ms * min(a, b), 1ms * max(a, b), seed)).now > 100s
}

test "mashing in bursts loses to easy drumming" (taps: Taps, pause: Pause) {
  set_time_limit(120s)
  expect run(:bursts(taps, 1ms * pause)).now > 100s
}

test "tapping more than once on each beat loses to easy drumming" (
  tempo: EasyTempo,
  taps: Stutters,
  gap: StutterGap,
) {
  set_time_limit(120s)
  expect run(:stuttering(tempo, taps, 1ms * gap)).now > 100s
}

test "holding the key for a moment on each beat loses to easy drumming" (
  delay: KeyDelay,
  repeats: Repeats,
  pause: Pause,
) {
  set_time_limit(120s)
  expect run(:lingering(1ms * delay, repeats, 1ms * pause)).now > 100s
}

// Each burst is over before a rush could reach the stern, so it has to alarm everyone at once.
test "a hold loses even if the key starts to repeat on the offbeat" {
  drummer = each(
    Drummer.lingering(489ms, 6, 679ms),
    :lingering(600ms, 3, 667ms),
    :lingering(640ms, 2, 660ms),
    :lingering(660ms, 4, 741ms),
  )
  expect run(drummer).now > 100s
}

test "a crew that has been coaxed to a sprint is still wrecked by mashing or holding" {
  race = coaxed(each(50, 100, 150, 180))
  expect race.crew.ready_tempo > 110 * per_minute and race.crew.togetherness() >= 80
  drummer = each(
    Drummer.holding(250ms, 33ms),
    :holding(430ms, 40ms),
    :holding(660ms, 100ms),
    :mashing(60ms, 250ms, seed: 1),
    :even(300ms),
    :bursts(3, 430ms),
    :stuttering(race.crew.ready_tempo / per_minute, 2, 10ms),
    :stuttering(race.crew.ready_tempo / per_minute, 2, 120ms),
    :lingering(250ms, 3, 120ms),
  )
  expect run_on(race, drummer).now > run_on(race, coaxing).now + 1s
}

test "a stretch of mashing anywhere on the course loses time that isn't won back" (
  from: Meters,
  stretch: Stretch,
  a: MashGap,
  b: MashGap,
  seed: u8,
) {
  set_time_limit(120s)
  mashing = Drummer.mashing(1ms * min(a, b), 1ms * max(a, b), seed)
  race = coaxed(from)
  mashed = run_on(race, mashing, :meters(race.boat.distance / meter + stretch))
  expect run_on(mashed, coaxing).now > run_on(race, coaxing).now
}

// So near the line, the boat gets there before the crew can fall apart.
test "mashing the last few meters gains no more than a tick or two" {
  race = coaxed(each(188, 190, 192, 194, 196, 198))
  gap = each(1ms, 33ms, 100ms, 200ms, 300ms)
  expect run_on(race, :even(gap)).now >= run_on(race, coaxing).now - 2 * tick
}

test "two seconds of mashing lose to an even beat, anywhere before the last two seconds" (
  tempo: EvenTempo,
  place: u8,
  length_ms: LongMash,
  burst: Burst,
) {
  set_time_limit(120s)
  (beat, gaps) = (1m / tempo, mash_for(1ms * length_ms, burst))
  even = time_with(beat)
  before = place % ((even - 2s - 1ms * length_ms - 240ms) / beat + 1)

  // The exception is pinned below.
  most_gain = if tempo <= 46 and before == 0 { 200ms } else { 0s }
  expect even - time_with(beat, before, gaps) < most_gain
}

test "on a beat of 60 to 90 they lose, even with an odd gap before and after" (
  tempo: BriskTempo,
  place: u8,
  burst: Burst,
  odd_gaps: [OddGap; 2],
) {
  set_time_limit(120s)
  beat = 1m / tempo
  gaps = [1ms * odd_gaps[0]] + mash_for(2s, burst) + [1ms * odd_gaps[1]]
  expect time_with(beat, place % 90, gaps) > time_with(beat)
}

test "a shorter burst gains under half a second on a beat of 60 to 90" (
  tempo: BriskTempo,
  place: u8,
  length_ms: ShortMash,
  burst: Burst,
) {
  set_time_limit(120s)
  beat = 1m / tempo
  expect time_with(beat) - time_with(beat, place % 100, mash_for(1ms * length_ms, burst)) < 500ms
}

test "a short burst at the start line may gain time, but one of two seconds loses it" {
  expect time_with(677ms) == 66820ms and time_with(1333ms) == 130090ms
  expect time_with(677ms, 0, List.filled(2, 60ms)) == 66740ms
  expect time_with(1333ms, 0, List.filled(4, 220ms)) == 129350ms
  expect (time_with(677ms, 0, List.filled(34, 60ms)) - 68800ms).abs() <= 100ms
  expect (time_with(1333ms, 0, List.filled(10, 220ms)) - 130400ms).abs() <= 100ms
}

// These are the exceptions that README.md gives.
test "on the slowest beats, two seconds of mashing can still gain time" {
  beat = 1m / 45
  burst = List.filled(9, 223ms)
  expect time_with(beat) - time_with(beat, 0, List.filled(10, 201ms)) == 40ms
  expect time_with(beat) - time_with(beat, 0, burst + [2 * beat - 9 * 223ms]) == 1460ms
}
