// Twenty paddlers, each tugged toward the drum and toward the paddles next to them.
//
// They're numbered from the bow, with the even numbers on the left. So `n / 2` is a paddler's
// bench, and `n - 2` sits in front of them.
import ./drum { Cue, cue_after, ends_steadily, hears_a_steady_hand }
import ./paddler { Fluster, Paddler, Temperament, full_fluster }
import ./units { cycle, lag, per_minute }

pub const benches = 10
pub const crew_size = 2 * benches

// Each paddler's natural pace, in strokes a minute, and hesitation. They're the same in every race,
// so that the ghost had the same crew. Neighbors hesitate by different amounts, which is what makes
// their blades clash. The slowest sit in the bow, so that's where late strokes begin.
const roster: [(Int, Int); crew_size] = [
  (53, 30),
  (55, 12),
  (54, 8),
  (57, 38),
  (58, 42),
  (55, 20),
  (57, 16),
  (60, 46),
  (61, 36),
  (58, 6),
  (59, 10),
  (63, 28),
  (64, 48),
  (61, 14),
  (62, 22),
  (66, 40),
  (67, 4),
  (64, 32),
  (65, 44),
  (68, 18),
]

const average_pace = 60 * per_minute

// The most that each pull can add to a paddler's rate, or take from it. The drum has to outweigh
// the three neighbors together, or a wave could stay in the crew for good.
const pull_from_drum = 19 * per_minute
const pull_from_ahead = 6 * per_minute
const pull_from_beside = 3 * per_minute
const pull_from_behind = 3 * per_minute / 2

// The crew is always ready for an easy tempo. It can be coaxed toward the sprint tempo, but more
// and more slowly as it gets near.
pub const easy_tempo = 80 * per_minute
const sprint_tempo = 150 * per_minute
const ticks_to_warm_up = 2200
const cooling_per_tick = 15

// A calm crew gets ready for this much more than the drum is asking.
const headroom = 4 * per_minute

// A drum that's this far past what the crew is ready for begins to alarm it, and then panics it.
pub const alarming_rush = 8 * per_minute
const panicking_rush = 22 * per_minute

// Taps that come this fast are a mashed or held key.
const mashing_tempo = 2 * sprint_tempo

// `ready_tempo` is the fastest tempo that the crew can keep up with just now.
pub type Crew {
  pub readonly paddlers: [Paddler; crew_size],
  pub readonly ready_tempo: Int = easy_tempo,
}
  claim easy_tempo <= @ready_tempo <= sprint_tempo

  // Fluster spreads from the bow, so nobody has more of it than the paddler ahead.
  claim every n in 2..crew_size { @paddlers[n].fluster <= @paddlers[n - 2].fluster }

pub fn Crew.new() -> Crew {
  var paddlers = [recruit(0); crew_size]
  for n in 1..crew_size { paddlers[n] = recruit(n) }
  Crew { paddlers }
}

fn recruit(n: Size) -> Paddler {
  (pace, hesitation) = roster[n]
  Paddler.new(Temperament { natural_pace: pace * per_minute, hesitation })
}

// Moves on by the tick that ends `now`. `cue` is from its start, and is none if the drum is silent.
pub fn Crew.step(edit self, cue: Cue?, now: Duration) {
  // However flustered they are, a tempo that they're ready for calms everyone in every tick.
  // Fluster comes and goes over 20 ticks, so a tick leaves 95% of it.
  claim if cue is some(heard) and heard.tempo <= old @ready_tempo {
    every n in 0..crew_size {
      @paddlers[n].fluster * 100 <= (old @paddlers)[n].fluster * 95
    }
  }

  // A mashed key flusters everyone at once, however well the race was going. Mashing is 300 a
  // minute, twice the sprint tempo, and a tick of it adds 500, which is a 20th of a full fluster.
  claim if cue is some(heard) and heard.tempo >= 300 * per_minute {
    every n in 0..crew_size {
      @paddlers[n].fluster >= (old @paddlers)[n].fluster * 95 / 100 + 500
    }
  }

  rush = @rush(cue)
  is_mashed = is_mashing(cue)

  // Everyone reacts to where the others were, so that the order of the loop doesn't matter.
  before = @paddlers
  for n in 0..crew_size {
    invariant every m in n..crew_size { @paddlers[m] == before[m] }
    invariant every m in 0..n {
      @paddlers[m].fluster == (before[m].fluster * 19 + alarm_for(before, m, rush, is_mashed)) / 20
    }

    pace = wanted_pace(before[n], cue, @ready_tempo)
    @paddlers[n].step(pace, tug_on(before, n, cue), alarm_for(before, n, rush, is_mashed), now)
  }

  @ready_tempo = next_ready_tempo(@ready_tempo, cue, rush)
}

// A paddler follows the drum as far as the crew is ready to, and keeps their own pace without it.
fn wanted_pace(me: Paddler, cue: Cue?, ready_tempo: Int) -> Int {
  heard = cue else return me.temperament.natural_pace

  // Even to a drum, the eager push a little and the slow drag.
  leaning = (me.temperament.natural_pace - average_pace) * 2 / 5
  min(heard.tempo, ready_tempo) + leaning
}

fn is_mashing(cue: Cue?) -> Bool { cue is some(heard) and heard.tempo >= mashing_tempo }

// A rush reaches the bow first and is passed back bench by bench. Calm reaches all at once, and so
// does mashing, or the stern would row on through short bursts of it.
fn alarm_for(paddlers: [Paddler; crew_size], n: Size, rush: Fluster, is_mashed: Bool) -> Fluster {
  if not is_mashed and paddlers.get(n - 2) is some(ahead) { min(rush, ahead.fluster) } else { rush }
}

// The crew warms up while it's calm and drummed near what it's ready for, and otherwise cools.
fn next_ready_tempo(ready_tempo: Int, cue: Cue?, rush: Fluster) -> Int {
  is_coaxed =
    cue is some(heard) and heard.tempo + headroom > ready_tempo and rush < full_fluster / 4
  if is_coaxed {
    ready_tempo + (sprint_tempo - ready_tempo) / ticks_to_warm_up
  } else {
    max(ready_tempo - cooling_per_tick, easy_tempo)
  }
}

// How much the drum alarms the crew. `alarm_for` says who that reaches.
pub fn Crew.rush(self, cue: Cue?) -> Fluster {
  // Easy drumming never alarms the crew, whatever has gone before.
  claim if cue is some(heard) and heard.tempo <= easy_tempo { result == 0 }

  // No amount of coaxing gets it ready for a mashed key, since 175 is more than a panicking rush
  // past the sprint tempo.
  claim if cue is some(heard) and heard.tempo >= 175 * per_minute { result == full_fluster }

  heard = cue else return 0
  excess = (heard.tempo - @ready_tempo).clamp(alarming_rush, panicking_rush)
  (excess - alarming_rush) * full_fluster / (panicking_rush - alarming_rush)
}

// Whatever was played before, one beat at 80 a minute or slower ends the alarm.
pub proof fn an_easy_beat_never_alarms(crew: Crew, beats: [Duration], now: Duration) {
  require beats.size >= 2 and beats[beats.size - 1] - beats[beats.size - 2] >= 750ms

  claim crew.rush(cue_after(beats, now)) == 0
}

// Whatever was played before, nine taps of a steady hand are never taken for a rush, at any tempo
// from 45 to 120 that the crew is ready for.
pub proof fn a_steady_hand_never_alarms(
  crew: Crew,
  beats: [Duration],
  period: Duration,
  misses: [Duration],
  now: Duration,
) {
  require 500ms <= period <= 1m / 45 and 1m * per_minute / period <= crew.ready_tempo
  require ends_steadily(beats, 9, period, misses)

  claim crew.rush(cue_after(beats, now)) == 0

  hears_a_steady_hand(beats, period, misses, now)
}

fn tug_on(paddlers: [Paddler; crew_size], n: Size, cue: Cue?) -> Int {
  var tug = neighbors_tug(paddlers, n)
  if cue is some(heard) { tug += drum_tug(lag(paddlers[n].phase, heard.phase)) }
  tug
}

// The drum pulls at full strength on anyone who's a sixth of a stroke out or more, so nobody can
// hang on the offbeat.
fn drum_tug(behind: Int) -> Int {
  (pull_from_drum * behind * 6 / cycle).clamp(-pull_from_drum, pull_from_drum)
}

fn neighbors_tug(paddlers: [Paddler; crew_size], n: Size) -> Int {
  me = paddlers[n]
  var tug = paddle_tug(me, paddlers[n ^ 1], pull_from_beside)
  if paddlers.get(n - 2) is some(ahead) { tug += paddle_tug(me, ahead, pull_from_ahead) }
  if paddlers.get(n + 2) is some(behind) { tug += paddle_tug(me, behind, pull_from_behind) }
  tug
}

// A paddle pulls hardest from a quarter of a stroke away, and not at all from half a stroke.
fn paddle_tug(me: Paddler, neighbor: Paddler, strength: Int) -> Int {
  behind = lag(me.phase, neighbor.phase)
  behind.sign() * min(behind.abs(), cycle / 2 - behind.abs()) * strength * 4 / cycle
}

// Returns 100 if all the paddles move as one, and about 0 if they're all over the place.
pub fn Crew.togetherness(self) -> Int {
  // A race asks for this in every tick, so each pair is measured once, and counted both ways.
  var total_gap = 0
  for n, a in @paddlers {
    for b in @paddlers[..n] {
      apart = (a.phase - b.phase).abs()
      total_gap += 2 * min(apart, cycle - apart)
    }
  }

  // Paddles that are placed at random are a quarter of a stroke apart on average.
  100 - total_gap * 100 / (crew_size * crew_size * cycle / 4)
}
