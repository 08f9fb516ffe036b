// Ways of drumming, for the tests to race.
import random
import ./race { Race, course_length }
import ./units { per_minute }

// Tempos are in beats a minute.
pub type Drummer =
  | silent
  | steady(tempo: Int)
  // Starts at 80, and adds `rise` every ten seconds until it reaches `top`.
  | building(rise: Int, top: Int)
  // Always plays `extra` more than the crew is ready for.
  | pushing(extra: Int)
  | mashing(shortest: Duration, longest: Duration)
  | holding(delay: Duration, repeat: Duration)
  // Mashes `taps` times, and then pauses.
  | bursts(taps: Int, pause: Duration)
  // Keeps a steady beat, but each beat is `taps` taps that are `gap` apart.
  | stuttering(tempo: Int, taps: Int, gap: Duration)
  // Holds the key down until it has repeated `repeats` times, and lets go for `pause`.
  | lingering(delay: Duration, repeats: Int, pause: Duration)
  | limping(first: Duration, second: Duration)
  // Plays these gaps over and over.
  | repeating(gaps: List<Duration>)

// How many ms each tap is from when it was due, over and over.
pub type SteadyHand = List<Miss> where 1 <= it.size <= 12
pub type Miss = Int where -30 <= it <= 30

// A held key repeats this often.
const key_repeat = 33ms

// The time to the next tap, once this drummer has made `count` of them.
fn Drummer.next_gap(self, race: Race, count: Int, edit rng: random.Rng) -> Duration {
  match self {
    :silent => 1h
    :steady(tempo) => 1m / tempo
    :building(rise, top) => 1m / min(80 + race.now * rise / 10s, top)
    :pushing(extra) => 1m / (race.crew.ready_tempo / per_minute + extra)
    :mashing(shortest, longest) => 1ms * rng.between(shortest.ms(), longest.ms())
    :holding(delay, repeat) => if count == 1 { delay } else { repeat }
    :bursts(taps, pause) => if count % taps == 0 { pause } else { 120ms }
    :stuttering(tempo, taps, gap) => if count % taps == 0 {
      1m / tempo - gap * (taps - 1)
    } else {
      gap
    }
    :lingering(delay, repeats, pause) => match count % (repeats + 1) {
      0 => pause
      1 => delay
      else => key_repeat
    }
    :limping(first, second) => if count % 2 == 1 { first } else { second }
    :repeating(gaps) => gaps[(count - 1) % gaps.size]
  }
}

// Races to the finish, or for ten minutes. Each beat misses by up to `wobble`, as a hand does.
pub fn run(drummer: Drummer, wobble: Duration = 0s, seed: Int = 1) -> Race {
  drum_on(Race.new(), drummer, course_length, wobble, seed)
}

// Takes over `race`, and stops when the first tap past `distance` is due.
pub fn drum_on(
  take race: Race,
  drummer: Drummer,
  distance: Int = course_length,
  wobble: Duration = 0s,
  seed: Int = 1,
) -> Race {
  var rng = random.new(seed), due = race.now, count = 0
  while race.boat.distance < distance and race.now < 10m {
    race.beat()
    count += 1
    due += drummer.next_gap(race, count, edit rng)
    race.run_until(min(due + 1ms * rng.between(-wobble.ms(), wobble.ms()), 10m))
  }

  race
}
