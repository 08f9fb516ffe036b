// The beats that the player has played, and the rhythm that the crew hears in them.
import ./units { Phase, cycle, per_minute }

// Beats that are further apart than this don't make a rhythm.
const longest_interval = 2s

// A fast rhythm still rings for this long, so that the gaps in a mashed key don't count as rests.
const shortest_echo = 600ms

// However slow the beat is, no more of a change than this is smoothed away. A larger one would take
// many long beats, and leave the crew out of time meanwhile.
const widest_wobble = 80ms

// A steady hand's taps are up to 30 ms off, so its gaps can be 120 ms apart, or a little more while
// the tempo is changing.
const widest_swing = 130ms

// No steady hand leaves a shorter gap, even at a sprint.
const shortest_swing_gap = 340ms

// The crew has this many beats in mind as it hears one, counting that one.
const remembered_beats = 6

// What the drum asks for at one moment: this tempo, and to be this far through the stroke.
pub data Cue { tempo: Size, phase: Phase }

type Interval = Duration where 0s < it <= longest_interval

// `beats` has the time of each beat since the start of the race.
pub type Drum { pub readonly beats: List<Duration> = [], interval: Interval? = none }
  claim every later in 0..@beats.size {
    every earlier in 0..later { @beats[earlier] < @beats[later] }
  }

  // The rhythm comes from those beats alone.
  claim @interval == interval_after(@beats)

spec fn interval_after(beats: [Duration]) -> Interval? {
  if beats.size < 2 { return none }
  earlier = beats[..beats.size - 1]
  heard_interval(interval_after(earlier), beats.last_items(remembered_beats))
}

// What a drum that has played `beats` asks for.
pub spec fn cue_after(beats: [Duration], now: Duration) -> Cue? {
  cue_since(try beats.last(), try interval_after(beats), now)
}

// The last `taps` beats are each within 30 ms of an even beat, and `misses` says by how much.
pub spec fn ends_steadily(
  beats: [Duration],
  taps: Int,
  period: Duration,
  misses: [Duration],
) -> Bool {
  taps <= beats.size
    and misses.size == beats.size
    and (every n in beats.size - taps..beats.size { -30ms <= misses[n] <= 30ms })
    and every n in beats.size - taps + 1..beats.size {
      beats[n] - beats[n - 1] == period + misses[n] - misses[n - 1]
    }
}

pub fn Drum.new() -> Drum { Drum {} }

// Two taps at the same instant are one beat.
pub fn Drum.strike(edit self, now: Duration) {
  require if @beats.last() is some(last) { last <= now }

  // Every tap is kept as it was played, and no beat is made up.
  claim @beats == old @beats + [now] or (@beats == old @beats and @beats.last() == now)

  if @beats.last() == now { return }

  @beats.push(now)
  if @beats.size >= 2 {
    @interval = heard_interval(@interval, @beats.last_items(remembered_beats))
  }
}

// The crew hears through the wobble of a human hand, but takes a large change at its word.
// `recent` ends with the beat that it's hearing.
fn heard_interval(before: Interval?, recent: [Duration]) -> Interval? {
  gap = recent[recent.size - 1] - recent[recent.size - 2]
  if before is some(usual) and is_wobble(gap, usual, recent) {
    Interval.of((usual.clamp(gap - widest_wobble, gap + widest_wobble) * 2 + gap) / 3)
  } else {
    Interval.of(gap)
  }
}

// A tap that's off makes one gap long and the next one short, so an uneven hand can swing a long
// way from the usual gap. But it swings back to gaps that it has played lately, and a new tempo
// doesn't.
fn is_wobble(gap: Duration, usual: Interval, recent: [Duration]) -> Bool {
  change = (gap - usual).abs()
  if change < min(usual / 5, widest_wobble) { return true }
  if change > widest_swing or gap < shortest_swing_gap { return false }

  any n in 1..recent.size - 1 { (gap - (recent[n] - recent[n - 1])).abs() < widest_wobble }
}

// Returns none until two beats have set a rhythm, and again once the drum has fallen silent.
pub fn Drum.cue(self, now: Duration) -> Cue? {
  claim result == cue_after(@beats, now)

  cue_since(try @beats.last(), try @interval, now)
}

fn cue_since(beat: Duration, interval: Interval, now: Duration) -> Cue? {
  since_beat = now - beat
  if since_beat >= max(interval * 2, shortest_echo) { return none }

  Cue { tempo: 1m * per_minute / interval, phase: (since_beat * cycle / interval).floor_mod(cycle) }
}

// Whatever was played before, nine taps of a steady hand are heard as nearly the beat that it
// meant.
pub proof fn hears_a_steady_hand(
  beats: [Duration],
  period: Duration,
  misses: [Duration],
  now: Duration,
) {
  require 500ms <= period <= 1m / 45 and ends_steadily(beats, 9, period, misses)

  claim if cue_after(beats, now) is some(cue) {
    cue.tempo <= 1m * per_minute / period + 8 * per_minute
  }

  closes_in(beats, 9, period, misses)
}

// The heard gap is out by a third of the last tap's miss, and by a rest that shrinks with each tap.
// This is the most that three times that rest can be. It shrinks little at the fifth tap, which is
// the last that can be taken at its word.
spec fn most_drift(taps: Int) -> Duration {
  match taps {
    2 => 311ms
    3 => 218ms
    4 => 156ms
    5 => 151ms
    6 => 111ms
    7 => 85ms
    8 => 67ms
    else => 55ms
  }
}

proof fn closes_in(beats: [Duration], taps: Int, period: Duration, misses: [Duration]) {
  require 500ms <= period <= 1m / 45 and 2 <= taps <= 9
  require ends_steadily(beats, taps, period, misses)

  claim interval_after(beats) is some(heard)
    and ((heard - period) * 3 - misses[beats.size - 1]).abs() <= most_drift(taps)

  if taps > 2 {
    closes_in(beats[..beats.size - 1], taps - 1, period, misses[..beats.size - 1])
  }
}
