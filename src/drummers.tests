// Ways of drumming, for the tests to race.
import random
import ./race { Race }
import ./units { per_minute }

// Tempos are in beats a minute.
pub type Drummer =
  | silent
  | steady(tempo: Int)
  // Starts at 80, and adds `rise` every ten seconds until it reaches `top`.
  | building(rise: Int, top: Int)
  // Always plays `extra` more than the crew is ready for.
  | pushing(extra: Int)
  | mashing(shortest: Duration, longest: Duration)
  | holding(delay: Duration, repeat: Duration)
  // Mashes `taps` times, and then pauses.
  | bursts(taps: Int, pause: Duration)

fn Drummer.next_gap(self, race: Race, edit rng: random.Rng) -> Duration {
  match self {
    :silent => 1h
    :steady(tempo) => 1m / tempo
    :building(rise, top) => 1m / min(80 + race.now * rise / 10s, top)
    :pushing(extra) => 1m / (race.crew.ready_tempo / per_minute + extra)
    :mashing(shortest, longest) => 1ms * rng.between(shortest.ms(), longest.ms())
    :holding(delay, repeat) => if race.drum.beats.size == 1 { delay } else { repeat }
    :bursts(taps, pause) => if race.drum.beats.size % taps == 0 { pause } else { 120ms }
  }
}

// Races to the finish, or for ten minutes. Each beat misses by up to `wobble`, as a hand does.
pub fn run(drummer: Drummer, wobble: Duration = 0s, seed: Int = 1) -> Race {
  var race = Race.new(), rng = random.new(seed), due = 0s
  while not race.is_finished() and race.now < 10m {
    race.beat()
    due += drummer.next_gap(race, edit rng)
    race.run_until(min(due + 1ms * rng.between(-wobble.ms(), wobble.ms()), 10m))
  }

  race
}
