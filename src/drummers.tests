// How the tests drum. A `Drummer` says when each beat is due, a hand says how far off each tap is,
// and `play` or `watch` taps them out. Times are exact, and never rounded to ticks.
import random
import ./boat { meter }
import ./game { Game }
import ./race { Race }
import ./units { per_minute, tick }

pub type Drummer =
  | silent
  // At 80 beats a minute, the gap is `1m / 80`.
  | even(gap: Duration)
  // Plays these gaps over and over.
  | repeating(gaps: List<Duration>)
  | rising(Rise)
  // Always plays `extra` more beats a minute than the crew is ready for.
  | pushing(extra: Int)
  | mashing(shortest: Duration, longest: Duration, seed: Int)
  | holding(delay: Duration, repeat: Duration)
  // Mashes `taps` times, and then pauses.
  | bursts(taps: Int, pause: Duration)
  // Keeps a steady tempo, but each beat is `taps` taps that are `gap` apart.
  | stuttering(tempo: Int, taps: Int, gap: Duration)
  // Holds the key down until it has repeated `repeats` times, and lets go for `pause`.
  | lingering(delay: Duration, repeats: Int, pause: Duration)

// A tempo that adds `tenths` of a beat a minute in each second, until it reaches `top`.
pub data Rise { from: Int, tenths: Int, top: Int }

// This is README.md's advice, and also how the Herons drum.
pub const gentle_rise = Rise { from: 75, tenths: 10, top: 120 }

// This is the steepest rise that README.md calls gentle.
pub const sprint = Rise { from: 80, tenths: 15, top: 130 }

// A race can hardly go better than this. It beats every rival.
pub const coaxing = Drummer.pushing(4)

// How many ms each tap is from when it was due, over and over.
pub type SteadyHand = List<Miss> where 1 <= it.size <= 12
pub type Miss = Int where -30 <= it <= 30

// A hand with no pattern, whose taps after the first are up to `most_ms` off.
pub fn wobbly_hand(most_ms: Int) -> List<Int> {
  var rng = random.new(1)
  [0] + List.filled_by(200, _ => rng.between(-most_ms, most_ms))
}

// A held key repeats this often.
const key_repeat = 33ms

// The gap after this drummer's tap number `count`, which was due at `time` since the first.
fn Drummer.next_gap(self, count: Int, time: Duration, ready_tempo: Int) -> Duration {
  match self {
    :silent => 1h
    :even(gap) => gap
    :repeating(gaps) => gaps[(count - 1) % gaps.size]
    :rising(rise) => {
      tempo_millionths = min(1s * rise.from + time * rise.tenths / 10, 1s * rise.top).micros()
      1m * 1_000_000 / tempo_millionths
    }
    :pushing(extra) => 1m / (ready_tempo / per_minute + extra)
    :mashing(shortest, longest, seed) => {
      var rng = random.new(seed * 1_000_000 + count)
      1ms * rng.between(shortest.ms(), longest.ms())
    }
    :holding(delay, repeat) => if count == 1 { delay } else { repeat }
    :bursts(taps, pause) => if count % taps == 0 { pause } else { 120ms }
    :stuttering(tempo, taps, gap) => if count % taps == 0 {
      1m / tempo - gap * (taps - 1)
    } else {
      gap
    }
    :lingering(delay, repeats, pause) => match count % (repeats + 1) {
      0 => pause
      1 => delay
      else => key_repeat
    }
  }
}

// When to stop drumming, if the race doesn't end first.
pub type Until =
  | finish
  // After this many taps, and the gap that follows the last.
  | taps(Int)
  // After exactly this long, even if that's partway through a gap.
  | time(Duration)
  // When the first tap is due that's this far down the course.
  | meters(Int)

// No drummer goes on for longer than this.
const longest_spell = 10m

pub data Progress { clock: Duration, meters: Int, ready_tempo: Int, is_over: Bool }

// Anything that has a drum to tap and a clock to move on.
pub trait Drummable {
  tap(edit self)
  wait_until(edit self, clock: Duration)
  progress(self) -> Progress
}

pub Race is Drummable {
  fn tap(edit self) { @beat() }
  fn wait_until(edit self, clock: Duration) { @run_until(clock) }

  fn progress(self) -> Progress {
    Progress {
      clock: @now,
      meters: @boat.distance / meter,
      ready_tempo: @crew.ready_tempo,
      is_over: @is_finished(),
    }
  }
}

// A game takes a wait of over a second for a pause, so `watch` a drummer who leaves longer gaps.
pub Game is Drummable {
  fn tap(edit self) { @beat() }
  fn wait_until(edit self, clock: Duration) { @catch_up(clock) }

  fn progress(self) -> Progress {
    Progress { ..@race.progress(), clock: @clock, is_over: @stage() is :finished }
  }
}

// The first tap is at once. The taps miss by `hand`'s ms, over and over, and one that's off doesn't
// move the ones after it.
pub fn Drummable.play(edit self, drummer: Drummer, until: Until = :finish, hand: [Int] = [0]) {
  @watch(drummer, _ => {}, until, hand, frame: forever)
}

// The same, but it stops the clock after every `frame` to call `look`.
pub fn Drummable.watch(
  edit self,
  drummer: Drummer,
  look: fn(Self),
  until: Until = :finish,
  hand: [Int] = [0],
  frame: Duration = tick,
) {
  start = @progress().clock
  end = start + if until is :time(time) { time } else { longest_spell }
  var count = 0, due = 0s, next_frame = frame
  while @progress().clock < end and not until.is_reached(@progress(), count) {
    @tap()
    count += 1
    due += drummer.next_gap(count, due, @progress().ready_tempo)
    next_tap = min(start + due + 1ms * (hand[count % hand.size] - hand[0]), end)
    while next_frame <= next_tap - start and not @progress().is_over {
      @wait_until(start + next_frame)
      look(self)
      next_frame += frame
    }

    @wait_until(next_tap)
  }
}

fn Until.is_reached(self, progress: Progress, taps_made: Int) -> Bool {
  progress.is_over or match self {
    :finish | :time(_) => false
    :taps(taps) => taps_made >= taps
    :meters(meters) => progress.meters >= meters
  }
}

// A whole race, from the start line.
pub fn run(drummer: Drummer, hand: [Int] = [0]) -> Race { run_on(Race.new(), drummer, hand: hand) }

// The race as it is once this drummer has taken it over.
pub fn run_on(
  take race: Race,
  drummer: Drummer,
  until: Until = :finish,
  hand: [Int] = [0],
) -> Race {
  race.play(drummer, until, hand)
  race
}

pub type Meters = Int where 0 <= it <= 170

// A race that has gone as well as it can for the first `meters`.
pub fn coaxed(meters: Int) -> Race { run_on(Race.new(), coaxing, :meters(meters)) }
